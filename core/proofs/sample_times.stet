// Why a time names the sample that it should. None of this is built.

part of stepper

proof fn Stepper.times_rise(self, earlier: Int, later: Int) {
  require earlier <= later
  claim @time_of(earlier) <= @time_of(later)
}

// A time can name no sample but the quotient, and the remainder says whether it does.
proof fn Stepper.names_the_quotient(
  self,
  time: Seconds,
  quotient: Int,
  remainder: Int,
  sample: Int,
) {
  spec interval = @interval.units()
  spec since_start = @model.since_epoch(time) - @start.units()

  require 0 <= remainder < 4 * interval
  require quotient * (4 * interval) + remainder == 4 * since_start + interval

  claim @names(time, sample) == (sample == quotient and remainder <= 2 * interval)
}

// The errors of the start, of a sample's time, and of the interval times its number add up. A total
// under a quarter of an interval names that sample, and one under three quarters names no other.
pub proof fn Stepper.errors_add_up(
  self,
  true_start: Int,
  true_interval: Int,
  sample: Int,
  time: Seconds,
) {
  require sample >= 0

  spec total = magnitude(@start.units() - true_start)
    + magnitude(@model.since_epoch(time) - (true_start + sample * true_interval))
    + sample * magnitude(@interval.units() - true_interval)

  claim if 4 * total < @interval.units() { @names(time, sample) }
  claim if 4 * total < 3 * @interval.units() {
    every other: Int { other == sample or not @names(time, other) }
  }
}
