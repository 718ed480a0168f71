import random
import ./exact { any_span, any_time, integer, seconds_of, units_of }
import ./model { Model }
import ./seconds { Seconds }
import ./setup { stepper_for }
import ./stepper { Stepper }

test "a time names the sample that's within a quarter of an interval, to the last unit" (
  seed: u64,
) {
  var rng = random.new(seed)
  model = Model.new(seconds_of(any_time(edit rng, 1 << 40)), ["716"])
  start = units_of(model.epoch.value).add(any_time(edit rng, model.reach()))
  interval = any_span(edit rng, rng.between(-128, 40)).add_int(1)
  stepper = Stepper.new(model, seconds_of(start), seconds_of(interval), 4)
  last = stepper.samples_in_reach - 1
  quarter = interval.shr(2)
  for sample in [0, rng.between(0, last), last] {
    exact = start.add(interval.mul_int(sample))
    for time in [exact.sub(quarter), exact, exact.add(quarter)] {
      expect stepper.sample_at(seconds_of(time)) == sample
    }

    // With an interval of one unit, every time is a sample's.
    if interval == integer(1) { continue }
    early = seconds_of(exact.sub(quarter).sub_int(1))
    late = seconds_of(exact.add(quarter).add_int(1))
    expect stepper.sample_at(late) fails :between_samples
    if sample == 0 {
      expect stepper.sample_at(early) fails :before_start
    } else {
      expect stepper.sample_at(early) fails :between_samples
    }
  }
}

// The reach is 2305843009213693952 s.
test "it's the named sample that has to be in reach, and not the time" {
  from_the_edge = stepper_for(["1"], "-2305843009213693951.9", "1", 4)
  expect from_the_edge.sample_at(Seconds.parse("-2305843009213693952.1")) == 0

  to_the_edge = stepper_for(["1"], "0.9", "1", 4)
  expect to_the_edge.sample_at(Seconds.parse("2305843009213693952.1")) == (1 << 61) - 1

  past_the_edge = stepper_for(["1"], "0", "1", 4)
  expect past_the_edge.sample_at(Seconds.parse("2305843009213693951.9")) fails :out_of_reach
}

test "a time names no sample past the last that can be numbered" {
  stepper = stepper_for(["1"], "0", "0.125", 4)
  expect stepper.sample_at(Seconds.parse("1152921504606846975.75")) == Int.max_value() - 1
  time = each("1152921504606846975.875", "1152921504606846976", "2305843009213693951")
  expect stepper.sample_at(Seconds.parse(time)) fails :too_many_samples
  expect stepper.sample_at(Seconds.parse("2305843009213693952")) fails :out_of_reach
}

test "a time that's further from the epoch than fixed point holds is refused" {
  (early, late) = (Seconds.parse("-9e18"), Seconds.parse("9e18"))
  interval = Seconds.parse("1")
  expect Stepper.new(Model.new(early, ["1"]), early, interval, 4)
    .sample_at(late) fails :out_of_reach
  expect Stepper.new(Model.new(late, ["1"]), late, interval, 4).sample_at(early) fails :before_start
}
