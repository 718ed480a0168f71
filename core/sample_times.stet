// The times of a Stepper's samples: when each one is, which are in reach, which one a time names,
// and the smear between two of them. Nothing here steps.

part of stepper

// A sample's time from the epoch, in units of 2^-128 s.
spec fn Stepper.time_of(self, sample: Int) -> Int { @start.units() + sample * @interval.units() }

fn Stepper.elapsed_at(self, sample: Int) -> Fixed {
  require 0 <= sample < @samples_in_reach
  claim never panics
  claim result.units() == @time_of(sample)
    and @model.covers(result.units())
    and result.units() >= @start.units()

  proof @times_rise(0, sample)
  proof @times_rise(sample, @samples_in_reach - 1)
  @start.add(@interval.times_count(sample))
}

// Fails unless the `count` samples from number `first` on can all be stepped.
pub fn Stepper.check_range(self, first: Int, count: Int) fails Problem {
  require first >= 0, count >= 0

  end = first.checked_add(count) else fail :too_many_samples
  if end > @samples_in_reach { fail :out_of_reach }
}

// Says that a time is within a quarter of an interval of a sample's, ends included.
pub spec fn Stepper.names(self, time: Seconds, sample: Int) -> Bool {
  4 * magnitude(@model.since_epoch(time) - @time_of(sample)) <= @interval.units()
}

// Returns the number of the sample that's within a quarter of an interval of `time`, and fails
// unless that sample can be stepped. The time itself may be anywhere, so this uses big integers.
pub fn Stepper.sample_at(self, time: Seconds) -> Int fails Problem | TimeProblem {
  claim terminates
  claim if succeeds { 0 <= result < @samples_in_reach and @names(time, result) }
  claim every sample in 0..@samples_in_reach {
    if @names(time, sample) { succeeds and result == sample }
  }

  since_start = time.value.to_units().sub(@model.epoch.value.to_units()).sub(@start.to_units())
  interval = @interval.to_units()

  // In quarters of a unit, sample n is named from 4n - 1 intervals after the start, to 4n + 1.
  named = since_start.mul_int(4).add(interval).div_rem_floor(interval.mul_int(4))
    else panic("the interval is above 0")
  prove every sample in 0..@samples_in_reach {
    @names(time, sample)
      == (sample == named.quotient.value() and named.remainder.value() <= 2 * interval.value())
  } by {
    @names_the_quotient(time, named.quotient.value(), named.remainder.value(), sample)
  }

  if named.quotient.compare(Integer.from_int(0)) < 0 { fail TimeProblem.before_start }
  if named.remainder.compare(interval.mul_int(2)) > 0 { fail TimeProblem.between_samples }
  if named.quotient.to_int() is some(sample) and sample < @samples_in_reach { return sample }

  elapsed = Fixed.from_units(@start.to_units().add(interval.mul(named.quotient)))
  if elapsed is some(seconds) and @model.reaches(seconds) { fail Problem.too_many_samples }
  fail Problem.out_of_reach
}

// Returns the smear between two samples, unless either's doubt is refused.
pub fn Stepper.smear(self, first: Int, last: Int) -> Fixed? {
  @model.smear(@elapsed_at(first), @elapsed_at(last))
}
