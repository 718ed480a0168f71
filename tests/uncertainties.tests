// Uncertain rates, as a user of the package sees them.

import pulsar { Arrival, Fixed, Model, Problem, Seconds }
import ./helpers { all_uncertain, exact_star, fold_from, is_just_above }

fn star(rates: [Str], uncertainties: [Str], phase: Str = "0") -> Model {
  exact_star(rates).with_uncertainties(uncertainties, phase)
}

fn crab() -> Model {
  Model.new(Seconds.parse_days("50000"), ["29.946923", "-3.77535e-10"])
    .with_uncertainties(["1e-6", "2e-15"])
}

// Its doubt outgrows fixed point long before its reach ends.
fn uncertain_f4() -> Model {
  star(["1", "0", "0", "0", "0"], ["0", "0", "0", "0", "1.2e-48"])
}

const zero = Fixed { whole: 0 }

test "the doubt grows alike before the epoch and after it" {
  expect is_just_above(crab().doubt_at(Seconds.parse_days(each("50030", "49970"))), "2.598718464")
  expect is_just_above(all_uncertain().doubt_at(Seconds.parse("0")), "0.05")
  expect is_just_above(all_uncertain().doubt_at(Seconds.parse(each("10", "-10"))), "0.07")
}

test "without uncertainties the doubt is exactly 0" {
  time = Seconds.parse("1000")
  expect exact_star(["10"]).doubt_at(time) == zero
  expect star(["10", "0"], ["0", "-0e5"]).doubt_at(time) == zero
  expect all_uncertain().with_uncertainties(["0", "0"], phase: "0").doubt_at(time) == zero
}

test "the smallest uncertainty leaves some doubt" {
  expect star(["10"], ["1e-999999999"]).doubt_at(Seconds.parse("1e-30")) > zero
  expect star(["10"], [], phase: "1e-999999999").doubt_at(Seconds.parse("0")) > zero
}

test "a doubt that outgrows fixed point is refused, and doesn't shorten the reach" {
  expect uncertain_f4().reach() == 1 << 61
  expect is_just_above(uncertain_f4().doubt_at(Seconds.parse("1e9")), "0.00001")
  expect uncertain_f4().doubt_at(Seconds.parse("1e18")) fails :too_much_doubt
}

test "a doubt is given up to 2^41 turns" {
  expect star(["1"], ["1024"]).doubt_at(Seconds.parse("2147483647.999999")) succeeds
  expect star(["1"], ["1024"]).doubt_at(Seconds.parse("2147483648")) fails :too_much_doubt
}

test "a doubt out of reach is refused" {
  expect star(["10"], [each("0", "1e-30")]).doubt_at(Seconds.parse("1e18")) fails :out_of_reach
}

test "a bad uncertainty is refused" {
  expect star(["10"], ["-1e-60"]) fails :negative_uncertainty
  expect star(["10"], ["abc"]) fails :not_a_number("abc")
  expect star(["10"], ["1e30"]) fails :too_large("1e30")
  expect star(["10"], [], phase: "-1e-60") fails :negative_uncertainty
  expect star(["10"], [], phase: "abc") fails :not_a_number("abc")
  expect star(["10"], [], phase: "1e30") fails :too_large("1e30")
  expect star(["10"], ["0.001", each("0", "0.001")]) fails :too_many_uncertainties
}

test "the count is kept until the doubt reaches the limit" {
  expect crab().count_kept_for() == 499_750 and crab().count_kept_for(limit: "0.1") == 99_990
  expect star(["10"], ["0.001"]).count_kept_for() == 499
  expect star(["10"], ["0.001"]).count_kept_for(limit: "0.1") == 99
  expect all_uncertain().count_kept_for() == 62
  expect all_uncertain().count_kept_for(limit: "0.05") is none
  expect uncertain_f4().count_kept_for() == 8_705_505_632
}

test "without uncertain rates the count is kept to the end of the reach" {
  model = star([each("10", "0.001", "2e18")], [], phase: each("0", "0.49"))
  expect model.count_kept_for() == model.reach() - 1
}

test "a limit can be too small for fixed point" {
  limit = each("1e-60", "1e-999999999")
  expect star(["10"], []).count_kept_for(limit) == (1 << 58) - 1
  expect star(["10"], ["0.001"]).count_kept_for(limit) == 0
}

test "a limit that isn't above 0, or is above 0.5, is refused" {
  limit =
    each("0", "-0.1", "-1e-60", "0.6", "0.5000000000000000000000000000000000000000001", "1e30")
  expect star(["10"], []).count_kept_for(limit) fails :bad_limit(_)
  expect star(["10"], []).count_kept_for("abc") fails :not_a_number("abc")
}

fn describe(arrival: Arrival) -> Text {
  turns = arrival.possible_turns().map(range => "{range.lowest} to {range.highest}") else "no range"
  "{arrival.turn}: {turns}{if arrival.is_ambiguous { ", flagged" } else { "" }}"
}

fn turns_at(model: Model, time: Str, uncertainty: Str) -> Text {
  describe(model.arrival(Seconds.parse(time), Seconds.parse(uncertainty)))
}

test "an exact star's arrival has a range of turns too" {
  model = exact_star(["10"])
  expect turns_at(model, "1", "0.01") == "10: 10 to 10"
  expect turns_at(model, "1", "0.26") == "10: 7 to 13, flagged"
  expect turns_at(model, "0.05", "0").ends_with(": 0 to 1, flagged")
  expect turns_at(model, "1", "1e18") == "10: no range, flagged"
}

test "the Crab's count is sure after a day, and lost after a month" {
  uncertainty = Seconds.parse("1e-5")
  expect describe(crab().arrival(Seconds.parse_days("50001"), uncertainty))
    == "2587413: 2587413 to 2587413"
  expect describe(crab().arrival(Seconds.parse_days("50030"), uncertainty))
    == "77621156: 77621154 to 77621159, flagged"
}

test "the range takes in the doubt at each end of the uncertainty" {
  model = star(["10"], ["0.001"])
  expect turns_at(model, "100", "0.039996") == "1000: 1000 to 1000"
  expect turns_at(model, "100", "0.039997") == "1000: 1000 to 1001, flagged"
  expect turns_at(model, "499", "0") == "4990: 4990 to 4990"
  expect turns_at(model, "500", "0") == "5000: 4999 to 5001, flagged"
  expect turns_at(model, "-500", "0") == "-5000: -5001 to -4999, flagged"
}

test "the phase's uncertainty alone can make an arrival ambiguous" {
  expect turns_at(star(["10"], [], phase: "0.3"), "1.03", "0") == "10: 10 to 11, flagged"
}

test "there's no range if the doubt at either end is refused" {
  expect turns_at(uncertain_f4(), "1e18", "0") == "1000000000000000000: no range, flagged"

  // No allowed star stops here, and the doubt is refused from 2147483648 s on.
  model = star(["4096"], ["1024"])
  time = each("2147483647", "-2147483647")
  expect turns_at(model, time, "1").contains("no range")
  expect not turns_at(model, time, "0.9").contains("no range")
}

test "there's no range if an allowed star might stop" {
  model = star(["1", "0"], ["0", "0.01"])
  expect turns_at(model, "20", "0.1") == "20: 18 to 22, flagged"
  expect turns_at(model, "200", "0.1") == "200: no range, flagged"
  expect turns_at(model, "-100", "0") == "-100: no range, flagged"

  // The slowest speed at 20 s is 0.8 Hz, and half of that can be lost in 40 s.
  expect turns_at(model, "20", "39.99") == "20: -22 to 78, flagged"
  expect turns_at(model, "20", "40") == "20: no range, flagged"
}

test "there's no range if an allowed star doesn't turn, or too slowly to tell" {
  model = star(["1"], [each("1", "0.99999999999999999999999999999999999999")])
  expect turns_at(model, "0", "0") == "0: no range, flagged"
}

fn samples(count: Size) -> List<i16> { List.filled_by(count, i => i16.wrap(i * i)) }

test "the smear runs from the first sample to the last" {
  var fold = fold_from(all_uncertain(), "-10")
  expect fold.smear() == zero
  fold.add(samples(1))
  expect fold.smear() == zero
  fold.add(samples(10))
  expect is_just_above(fold.smear(), "0.02")
  fold.add(samples(20))
  expect is_just_above(fold.smear(), "0.07")
}

test "batches don't change the smear, and uncertainties don't change the profile" {
  // The second is long enough to be folded in rows.
  (interval, count) = each(("1", 31), ("0.0009765625", 30 * 1024 + 1))
  var whole = fold_from(all_uncertain(), "-10", interval), batched = copy whole
  var certain = fold_from(exact_star(["10", "0"]), "-10", interval)
  recording = samples(count)
  whole.add(recording)
  certain.add(recording)
  for batch in recording.chunks(each(1, 2, 11, 30, 5000)) { batched.add(batch) }

  expect is_just_above(whole.smear(), "0.07") and batched.smear() == whole.smear()
  expect certain.smear() == zero and batched.profile() == certain.profile()
}

test "a gap only counts toward the smear if it's between samples" {
  var fold = fold_from(all_uncertain(), "-10"), late = copy fold
  fold.add(samples(1))
  fold.skip(29)
  fold.add(samples(1))
  expect is_just_above(fold.smear(), "0.07") and fold.profile().counts == [2, 0, 0, 0]

  late.add(samples(0))
  late.skip(20)
  late.add(samples(11))
  late.skip(5)
  late.add(samples(0))
  expect is_just_above(late.smear(), "0.04") and late.profile().counts == [11, 0, 0, 0]
}

test "the parts' smears fall short of the whole's, which its two end samples give" {
  var first = fold_from(star(["1"], ["0.001"]), "0", interval: "0.25")
  var second = copy first, whole = copy first, ends = copy first
  first.add(samples(400))
  second.skip(400)
  second.add(samples(400))
  expect is_just_above(first.smear(), "0.09975") and is_just_above(second.smear(), "0.09975")

  whole.add(samples(800))
  ends.add(samples(1))
  ends.skip(798)
  ends.add(samples(1))
  expect is_just_above(whole.smear(), "0.19975") and ends.smear() == whole.smear()
}

test "the phase's uncertainty leaves no smear" {
  var fold = fold_from(star(["10"], [], phase: "0.3"), each("-10", "10"))
  fold.add(samples(31))
  expect fold.smear() == zero
}

test "a refused batch leaves the smear as it was" {
  model = star(["10"], ["1e-9"])
  var fold = fold_from(model, "{model.reach() - 5}")
  fold.add(samples(3))
  expect fold.add(samples(3)) fails :out_of_reach
  expect is_just_above(fold.smear(), "0.000000002")
}

test "where the doubt is refused, samples are still folded, and one alone has no smear" {
  var fold = fold_from(uncertain_f4(), each("-1e18", "0", "1e18"), interval: "1e18")
  fold.add(samples(1))
  expect fold.smear() == zero
  fold.add(samples(1))
  expect fold.smear() fails :too_much_doubt
  expect fold.profile().counts.sum() == 2
}

// This stops compiling if Problem gains a case, as a user's `match` would.
fn is_about_text(problem: Problem) -> Bool {
  match problem {
    :not_a_number(_) | :too_large(_) => true
    :no_spin | :out_of_reach | :stopped | :negative_uncertainty => false
    :bad_interval | :bad_bin_count(_) | :too_many_samples | :already_folded => false
  }
}

test "a bad model's failure can be matched by the cases of Problem alone" {
  expect exact_star(["abc"]) fails problem and is_about_text(problem)
}

test "an unflagged arrival equals one that's built from its first four fields" {
  expect exact_star(["10"]).arrival(Seconds.parse("1"), Seconds.parse("0.01"))
    == Arrival { turn: 10, offset: 0.0, phase_offset: 0.0, is_ambiguous: false }
}

test "an uncertainty that's left out keeps its value, and its flags" {
  (day, uncertainty) = (Seconds.parse_days("50030"), Seconds.parse("1e-5"))
  model = crab().with_uncertainties([], phase: "0.01")
  for same in [model, model.with_uncertainties([])] {
    expect is_just_above(same.doubt_at(day), "2.608718464")
    expect describe(same.arrival(day, uncertainty)) == "77621156: 77621154 to 77621159, flagged"
  }

  exact_f0 = model.with_uncertainties(["0"])
  expect is_just_above(exact_f0.doubt_at(day), "0.016718464")
  expect describe(exact_f0.arrival(day, uncertainty)) == "77621156: 77621156 to 77621156"
  expect exact_f0.with_uncertainties(["0", "0"], phase: "0").doubt_at(day) == zero
  expect is_just_above(model.doubt_at(day), "2.608718464")
}

test "a kept uncertainty counts toward what fits, and a refusal can name it" {
  model = star(["10", "0"], ["0", "1.0e18"])
  expect model.with_uncertainties([], phase: "1e18") fails :too_large("1.0e18")
  expect star(["10", "0"], ["0", "1.0e18"], phase: "1e18") fails :too_large("1.0e18")
  expect model.with_uncertainties(["0", "0"], phase: "1e18") succeeds
}

// Two are bad. The huge one fits anywhere alone, but some mixes of it don't.
table Width  | text: Str {
  zero       | "0"
  tiny       | "1e-60"
  small      | "2e-15"
  fair       | " 0.001"
  large      | "0.3"
  huge       | "1e18"
  negative   | "-1e-9"
  unreadable | "abc"
}

type Widths = List<Width> where it.size <= 4
data Call { phase: Width?, rates: Widths }

fn Call.apply(self, model: Model) -> Model {
  rates = @rates.map(width => width.text)
  if @phase is some(phase) {
    model.with_uncertainties(rates, phase: phase.text)
  } else {
    model.with_uncertainties(rates)
  }
}

// Returns every kind of answer that uncertainties can change.
fn answers_of(model: Model) -> Text {
  var answers = "kept for {model.count_kept_for() else -1}"
  for time in ["0", "1e-15", "-7", "1e6"] {
    doubt = model.doubt_at(Seconds.parse(time)).to_decimal(128) catch problem { "{problem}" }
    answers.add("; {doubt}, {turns_at(model, time, "1e-5")}")
  }

  answers
}

test "uncertainties that are given bit by bit do just what they would all at once" (
  calls: List<Call>,
) {
  fresh = exact_star(["10", "0", "0"])
  var model = copy fresh, phase = Width.zero, rates = List.filled(3, Width.zero)
  for call in calls {
    all = Call {
      phase: call.phase else phase,
      rates: call.rates + rates[min(call.rates.size, rates.size)..],
    }

    expected = all.apply(fresh) catch refusal {
      expect call.apply(model) fails problem and "{problem}" == "{refusal}"
      continue
    }

    before = answers_of(model)
    changed = call.apply(model)
    expect answers_of(changed) == answers_of(expected) and answers_of(model) == before

    model = changed
    phase = call.phase else phase
    rates = all.rates
  }
}
