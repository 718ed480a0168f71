import random
import /tests/helpers { empty_profile }
import ./exact { any_span, any_star, any_time, seconds_of }
import ./setup { stepper_for }
import ./stepper { block_size }

// Folds rows of any width until `count` samples are done or the margin is half a bin, and expects
// the profile that stepping gives. Returns how many samples were borderline.
fn check_rows(stepper: Stepper, width: Width, count: Size) -> Int {
  layout = Layout {
    width,
    step: stepper.step_after(0) | 1,
    second: stepper.max_difference(2, 0, count + width) else return 0,
    fourth: stepper.max_difference(4, 0, count + width, stride: width) else return 0,
    restart_cost: Int.max_value(),
  }

  var rows = Rows.new(stepper, 0, layout) else return 0

  var bins = List.filled(count.round_up(block_size), u32(0))
  for block in 0..bins.size / block_size {
    stepper.write_bins(block, edit bins.chunk(block, block_size))
  }

  // What's expected is stepping's bin for each sample, unless the rows say that they're borderline.
  var expected = empty_profile(stepper.bins)
  var profile = copy expected, rng = random.new(1), done: Size = 0, checks = 0
  samples = List.filled_by(count, _ => i16.wrap(rng.next()))
  while done < count {
    added = rows.add(samples[done..].first_items(rng.between(1, 300)), stepper)
    while rows.pop_borderline(stepper, proof_only(done)) is some(borderline) {
      expect done <= borderline.sample < done + added
      bins[borderline.sample] = u32(borderline.bin)
      checks += 1
    }

    done += added
    if not rows.go_on(stepper) { break }
  }

  for i in 0..done {
    expected.sums[bins[i]] += samples[i]
    expected.counts[bins[i]] += 1
  }

  rows.add_to(edit profile)
  expect profile == expected
  checks
}

test "a sample that isn't borderline is in the bin that stepping gives, for any star" (seed: u64) {
  var rng = random.new(seed)
  model = any_star(edit rng).model()
  start = seconds_of(any_time(edit rng, model.reach() / 2))
  interval = seconds_of(any_span(edit rng, rng.between(-20, -4)).add_int(1))
  stepper = Stepper.new(model, start, interval, rng.between(1, 1 << rng.between(0, 9)))
  _ = check_rows(stepper, rng.between(1, 200), min(block_size, stepper.samples_in_reach))
}

test "the margin covers a star that speeds up or slows down, or is far from a cubic" {
  rates = each(
    ["300.1", "1e-3"][..],
    ["300.1", "-1e-3"][..],
    ["300.1", "0", "0", "2e-5"][..],
    ["300.1", "0", "0", "0", "-1e-5"][..],
  )
  expect check_rows(stepper_for(rates, "0", "1e-3", 100), each(1, 10, 97), 12_000) > 0
}

test "samples that are exactly on edges are only borderline if the bins are few" {
  expect check_rows(stepper_for(["10"], "-1e9", "0.001", 100), 200, 5000) == 0
  expect check_rows(stepper_for(["10"], "-1e9", "0.001", 2), 200, 5000) == 100
}

test "a row spans nearly a whole number of turns" {
  stepper = stepper_for(["641.92822458211", "-4.330987e-14"], "1e9", "64e-6", 128)
  layout = Layout.best(stepper, 0) else panic("rows pay for a real star")
  turns = F64(layout.width) * 641.9281812722 * 64e-6
  expect layout.width > 500 and 128.0 * (turns - turns.round()).abs() < 0.05
}

test "rows aren't used where they wouldn't pay, or would run out of reach" {
  expect Layout.best(stepper_for(["641.9"], "0", "64e-6", max_column_bins + 1), 0) is none
  expect Layout.best(stepper_for(["300", "1e3"], "0", "1e-3", 64), 0) is none
  expect Layout.best(stepper_for(["716"], "{(1 << 52) - each(1, 4, 100)}", "1", 64), 0) is none
}

// With its lead, each sample is just past an edge, and the Stepper's rounding takes some back over.
test "the margin covers the Stepper's own rounding" {
  start = each("-1.16e-11", "-1.163e-11", "-1.1639e-11")
  expect check_rows(stepper_for(["10"], start, "0.001", 50_000), 200, block_size) == block_size
}
