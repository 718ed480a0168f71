import big { Integer }
import random
import ./exact { Rate, Turns, Widths, any_star, any_time, any_widths, integer, seconds_of }
import ./fold { Fold }
import ./model { Model }

// A doubt is either as accurate as it has to be, or is refused and is over 2^40 turns.
fn has_right_doubt(model: Model, widths: Widths, time: Integer) -> Bool {
  expected = widths.doubt(time)
  doubt = model.doubt_at(seconds_of(time)) catch _ { return not expected.is_under(1 << 40) }
  expected.is_just_below(doubt)
}

test "the doubt agrees with exact arithmetic, for uncertainties of any sizes" (seed: u64) {
  var rng = random.new(seed)
  star = any_star(edit rng)
  widths = any_widths(edit rng, star)
  model = widths.given_to(star.model())
  expect model.reach() == star.model().reach()
  for _ in 0..5 {
    time = any_time(edit rng, model.reach())
    expect has_right_doubt(model, widths, time)
    expect model.phase_at(seconds_of(time)) == star.model().phase_at(seconds_of(time))
  }

  expect has_right_doubt(model, widths, integer(model.reach()).shl(128).sub_int(1))
}

test "a doubt that grows 2^70 times as the time doubles is still given up to 2^40 turns" {
  // These reach that after about 40 s, 1e10 s and 3e18 s.
  (places, seconds) = each((0, 40), (588, 10_000_000_000), (1181, 3_000_000_000_000_000_000))
  exact = Rate { digits: 0, places: 0 }
  widths = Widths { phase: exact, rates: List.filled(69, exact) + [Rate { digits: 1, places }] }
  rates = List.filled_by(70, i => if i == 0 { "0.001" } else { "0" })
  model = widths.given_to(Model.new(seconds_of(integer(0)), rates.map(rate => rate[..])))

  times = List.filled_by(20, i => integer(seconds).mul_int(56 + i).shl(128 - 6))
  expect widths.doubt(times[0]).is_under(1 << 40) and not widths.doubt(times[19]).is_under(1 << 41)
  for time in times { expect has_right_doubt(model, widths, time) }
}

test "the count is kept until the last second whose exact doubt is below the limit" (seed: u64) {
  var rng = random.new(seed)
  star = any_star(edit rng)
  widths = any_widths(edit rng, star)
  model = widths.given_to(star.model())
  thousandths = rng.between(1, 500)
  lost = if model.count_kept_for("{thousandths}e-3") is some(kept) {
    expect 0 <= kept < model.reach() and is_below(widths, kept, thousandths)
    kept + 1
  } else {
    0
  }

  expect lost == model.reach() or not is_below(widths, lost, thousandths)
}

fn is_below(widths: Widths, seconds: Int, thousandths: Int) -> Bool {
  doubt = widths.doubt(integer(seconds).shl(128))
  Turns { ..doubt, above: doubt.above.mul_int(1000) }.is_under(thousandths)
}

test "the smear agrees with exact arithmetic, on either side of the epoch or across it" (
  seed: u64,
) {
  var rng = random.new(seed)
  star = any_star(edit rng)
  widths = any_widths(edit rng, star)
  model = widths.given_to(star.model())
  (a, b) = (any_time(edit rng, model.reach()), any_time(edit rng, model.reach()))
  (first, last) = if a.compare(b) < 0 { (a, b) } else { (b, a) }

  var fold = Fold.new(model, seconds_of(first), seconds_of(last.sub(first)), 1)
  fold.add([u8(1), u8(2)])
  if [first, last].all(time => widths.doubt(time).is_under(1 << 41)) {
    expect widths.smear(first, last).is_just_below(fold.smear())
  } else {
    expect fold.smear() fails :too_much_doubt
  }
}
