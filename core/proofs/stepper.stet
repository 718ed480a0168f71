// Why a stepped phase is within its bound. None of this is built.

part of stepper

proof fn Stepper.times_rise(self, earlier: Int, later: Int) {
  require earlier <= later
  claim @time_of(earlier) <= @time_of(later)

  product_is_bounded(0, later - earlier, 0, @interval.units())
}

pub spec fn Stepper.difference(self, order: Int, sample: Int, stride: Int) -> Int {
  @model.difference(order, @time_of(sample), stride * @interval.units())
}

pub spec fn Stepper.has_differences(
  self,
  order: Int,
  first: Int,
  count: Int,
  stride: Int,
  most: Fixed,
) -> Bool {
  every sample in first..min(first + count, @samples_in_reach) - order * stride {
    magnitude(@difference(order, sample, stride)) <= most.units()
  }
}

pub spec fn fourth_power(number: Int) -> Int { number * number * number * number }

spec fn is_run_size(size: Int) -> Bool {
  size is 4 | 8 | 16 | 32 | 64 | 128 | 256 | 512 | 1024 | 2048 | 4096
}

spec fn is_short_enough(size: Int, fourth: Fixed) -> Bool {
  fourth.whole == 0 and fourth.units() * fourth_power(size) <= 24 * max_cubic_error.units()
}

spec fn Stepper.allows_runs(self, first: Int, size: Int) -> Bool {
  opaque

  any fourth: Fixed {
    is_short_enough(size, fourth) and @has_differences(4, first, block_size, 1, fourth)
  }
}

proof fn Stepper.bound_allows_runs(self, first: Int, size: Int, fourth: Fixed) {
  require is_short_enough(size, fourth), @has_differences(4, first, block_size, 1, fourth)
  claim @allows_runs(first, size)
}
