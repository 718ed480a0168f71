import random
import ./exact { any_span, any_star, any_time, seconds_of, units_of }
import ./problem { max_bins }
import ./setup { stepper_for }

// Compares every `stride`th stepped phase, counting back from the last, with direct evaluation.
fn Stepper.is_within_bound(self, first: Int, count: Size, stride: Int = 1) -> Bool {
  phases = @phases(first, count)
  for back in 0..count by stride {
    index = count - 1 - back
    time = units_of(@start).add(units_of(@interval).mul_int(first + index))
    ahead = phases[index] - @model.phase_at(seconds_of(time)).fraction().to_float()
    if not (0.0 <= phases[index] < 1.0 and 0.0 < ahead - ahead.floor() < 0.5.powi(32)) {
      return false
    }
  }

  phases.size == count
}

test "a millisecond pulsar's phases stay within the bound, across restarts" {
  stepper = stepper_for(
    ["641.92822458211", "-4.330987e-14", "1.5e-26"],
    "1.5e9",
    "64e-6",
    each(1, 1000, max_bins),
  )
  expect stepper.run_size(0) == block_size
  expect stepper.is_within_bound(each(0, 10_000_000_000_123), 9000, stride: 7)
}

test "runs get shorter as a model gets further from a cubic" {
  (snap, size) = each(("1e-9", 512), ("1.3e-6", 128), ("2e-5", 64), ("3e-4", 32), ("1e3", 4))
  stepper = stepper_for(["300", "0.01", "-1e-4", snap], "-2", "1.4e-3", 100)
  expect stepper.run_size(0) == size
  expect stepper.is_within_bound(0, 5000, stride: 3)
}

test "runs allow for a fourth derivative that starts at 0 and grows within the block" {
  stepper = stepper_for(["300", "0", "0", "0", "1e-5"], "0", "1e-3", 100)
  expect stepper.is_within_bound(0, block_size, stride: 3)
}

test "any star's phases stay within the bound" (seed: u64) {
  var rng = random.new(seed)
  model = any_star(edit rng).model()
  start = seconds_of(any_time(edit rng, model.reach()))
  interval = seconds_of(any_span(edit rng, rng.between(-20, 8)).add_int(1))
  stepper = Stepper.new(model, start, interval, rng.between(1, 1 << rng.between(0, 24)))

  // Up to the end of a block, where the error is largest, or of the reach.
  end = min(stepper.samples_in_reach, block_size << rng.between(0, 50))
  count = min(end, block_size)
  expect stepper.is_within_bound(end - count, count, stride: 61)
}

test "a sample's phase doesn't depend on where the request starts" (first: u16, before: u8) {
  stepper = stepper_for(["300", "0.01", "-1e-4", "1e-9"], "0", "1e-3", 100)
  expect stepper.phases(Int(first) + before, 50)
    == stepper.phases(first, Int(before) + 50)[before..]
}

test "a sample on the edge of a bin is in the bin that starts there" {
  var bins = List.filled(block_size, u32(0))
  stepper_for(["10"], "-1e9", "0.001", 100).write_bins(each(0, 123_456_775), edit bins)
  expect bins == List.filled_by(block_size, i => u32(i % 100))
}

test "samples are stepped right up to the end of the reach" {
  left = each(1, 2, 3, 4, 5, 65, 4096, 4097, 4099)
  stepper = stepper_for(["716.1", "1e-3", "1e-6"], "{(1 << 27) - left}", "1", 64)
  expect stepper.samples_in_reach == left
  expect stepper.is_within_bound(0, left, stride: 1 + left / 100)
  expect stepper.phases(0, left + 1) fails :out_of_reach
}

test "the last sample that can be numbered is stepped" {
  stepper = stepper_for(["716.1"], "0", "1e-9", 64)
  expect stepper.is_within_bound(Int.max_value() - 10, 10)
  expect stepper.phases(Int.max_value() - 10, 11) fails :too_many_samples
}

test "samples can cross the whole of the longest reach" {
  stepper = stepper_for(["0.3"], "-4611686018427387903.9", "3074457345618258602.6", 64)
  expect stepper.samples_in_reach == 4 and stepper.is_within_bound(0, 4)
}

test "bad sampling is refused" {
  expect stepper_for(["1"], "0", each("0", "-1", "1e-50"), 8) fails :bad_interval
  expect stepper_for(["1"], "0", "1", each(0, -1, max_bins + 1)) fails :bad_bin_count(_)
  expect stepper_for(["1000"], "1e18", "1", 8) fails :out_of_reach
}

// Returns the most that a block's stepped phases are from the direct ones with their lead.
fn Stepper.worst_error(self) -> F64 {
  var worst = 0.0
  for sample, phase in @phases(0, block_size) {
    error = phase - @model.phase_after(@elapsed_at(sample)).fraction().to_float() - 0.5.powi(33)
    worst = max(worst, (error - error.round()).abs())
  }

  worst
}

// Random stars are seldom this near the limit. Rows rely on `max_error` having 2^-36 to spare.
test "a run is within its error for the wildest star that gets one so long" {
  size = 1 << each(3..13)
  sign = each("", "-")
  var tame = 1e-30, wild = 1e10
  for _ in 0..30 {
    snap = (tame * wild).sqrt()
    stepper = stepper_for(["300.1", "0.01", "-1e-4", "{sign}{snap}"], "-2", "1e-3", 1000)
    if stepper.run_size(0) >= size { tame = snap } else { wild = snap }
  }

  stepper = stepper_for(["300.1", "0.01", "-1e-4", "{sign}{tame}"], "-2", "1e-3", 1000)
  expect stepper.run_size(0) == size
  expect 0.5.powi(37) < stepper.worst_error() <= max_error.to_float() - 0.5.powi(36)
}

test "a bound on differences covers the exact phase's" (seed: u64) {
  var rng = random.new(seed)
  star = any_star(edit rng)
  model = star.model()
  start = any_time(edit rng, model.reach() / 2)
  interval = any_span(edit rng, rng.between(-20, -4)).add_int(1)
  stepper = Stepper.new(model, seconds_of(start), seconds_of(interval), 1)
  count = min(1 << rng.between(3, 25), stepper.samples_in_reach)
  for order in [2, 4] {
    // There's no bound if the differences might come to a whole turn.
    most = stepper.max_difference(order, 0, count) else continue
    for first in [0, count - 1 - order] {
      var phases =
        List.filled_by(order + 1, i => star.phase(start.add(interval.mul_int(first + i))))
      for _ in 0..order {
        phases = List.filled_by(phases.size - 1, i => phases[i + 1].sub(phases[i]))
      }

      // Each of up to 16 exact phases can be 18 units from the direct one.
      expect phases[0].abs().sub_int(16 * 18).compare(units_of(most)) <= 0
    }
  }
}

test "a certain bin is the one that stepping gives" (seed: u64) {
  var rng = random.new(seed)
  model = any_star(edit rng).model()
  start = seconds_of(any_time(edit rng, model.reach()))
  interval = seconds_of(any_span(edit rng, rng.between(-20, 8)).add_int(1))
  stepper = Stepper.new(model, start, interval, rng.between(1, 1 << rng.between(0, 24)))
  var bins = List.filled(block_size, u32(0))
  stepper.write_bins(0, edit bins)
  for sample in 0..min(block_size, stepper.samples_in_reach) by 13 {
    expect (stepper.certain_bin(sample) else bins[sample]) == bins[sample]
  }
}

// The bound is 2.3283e-10 turns.
test "a bin is uncertain just when the phase is within the bound of its end" {
  (phase, bin) = each(
    ("0.25", some(1)),
    ("0.24999999999999999999999", none),
    ("0.24999999976718", none),
    ("0.24999999976716", some(0)),
    ("-2.3282e-10", none),
    ("-2.3284e-10", some(3)),
  )
  expect stepper_for(["1"], phase, "1", 4).certain_bin(0) == bin
  expect stepper_for(["1"], phase, "1", 1).certain_bin(0) == 0
}
