// Why a number is rounded to the nearest unit. None of this is built.

part of numeral

pub spec data Ratio { above: Int, below: Int }

// `big.power` is 1 for an exponent below 0, so only one side is scaled.
spec fn ratio_of(numerator: Int, divisor: Int, exponent: Int) -> Ratio {
  Ratio { above: numerator * big.power(10, exponent), below: divisor * big.power(10, -exponent) }
}

spec fn Ratio.rounds_to(self, units: Int, rounding: Round) -> Bool {
  big.is_rounded_quotient(units, @above, @below, rounding)
}

proof fn Ratio.rounds_one_way(self, units: Int, rounding: Round) {
  require @rounds_to(units, rounding)
  claim every other: Fixed {
    if @rounds_to(other.units(), rounding) { other.units() == units }
  }
}

proof fn ten_outgrows_two(bits: Int, places: Int) {
  require bits <= places
  decreases max(places, 0)
  claim big.power(2, bits) <= big.power(10, places)

  if places > 0 { ten_outgrows_two(bits - 1, places - 1) }
}

// A power of ten with 192 more places than a number has bits is 2^192 times as large.
proof fn power_is_far_larger(number: Int, places: Int) {
  require number >= 0, places >= big.bit_size(number) + 192
  claim big.power(10, places) >= number * (1 << 192)

  big.bit_size_upper_bound(number)
  ten_outgrows_two(big.bit_size(number) + 192, places)
}

proof fn exponent_decides(numerator: Int, divisor: Int, exponent: Int, rounding: Round) {
  require divisor > 0,
    rounding is :half_even | :ceiling,
    magnitude(exponent) >= big.bit_size(magnitude(numerator)) + big.bit_size(divisor) + 192

  spec ratio = ratio_of(numerator, divisor, exponent)

  claim if exponent < 0 or numerator == 0 {
    ratio.rounds_to(Int(rounding is :ceiling and numerator > 0), rounding)
  } else {
    every nearest: Fixed { not ratio.rounds_to(nearest.units(), rounding) }
  }

  if exponent < 0 {
    power_is_far_larger(magnitude(numerator), -exponent)
  } else if numerator != 0 {
    power_is_far_larger(divisor, exponent)
    prove every nearest: Fixed { not ratio.rounds_to(nearest.units(), rounding) } by {
      product_is_bounded(nearest.units(), 1 << 191, divisor, divisor)
    }
  }
}
