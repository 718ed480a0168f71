import big { Integer, Nat }
import ./exact { units_of }

const largest = Fixed { whole: Int.max_value(), high: u64.max_value(), low: u64.max_value() }
const smallest = Fixed { whole: Int.min_value() }
const unit = Fixed { whole: 0, low: 1 }

fn if_it_fits(units: Integer) -> Integer? {
  if units.shr(128).to_int() is none { none } else { units }
}

test "sums and differences agree with big integers" (a: Fixed, b: Fixed) {
  expect a.checked_add(b).map(units_of) == if_it_fits(units_of(a).add(units_of(b)))
  expect a.checked_sub(b).map(units_of) == if_it_fits(units_of(a).sub(units_of(b)))
  expect (a < b) == (units_of(a).compare(units_of(b)) < 0)
}

test "nothing wraps at the ends of the range" {
  expect largest.checked_add(unit) is none
  expect smallest.checked_sub(unit) is none
  expect largest.add(smallest).add(unit) == Fixed { whole: 0 }
}

test "products agree with big integers" (a: Fixed, factor: Fraction) {
  exact_factor = Nat.from_limbs([factor.low, factor.middle, factor.high]).to_integer()
  expect units_of(a.times(factor)) == units_of(a).mul(exact_factor).shr(192)
}

test "a product's carries cross every word" {
  almost_one = Fraction { high: u64.max_value(), middle: u64.max_value(), low: u64.max_value() }
  expect largest.times(almost_one) == largest.sub(unit)
  expect smallest.times(almost_one) == smallest
}

test "a half rounds up" {
  half = Fixed { whole: 0, high: 1 << 63 }
  expect half.nearest() == 1 and half.residual().to_float() == -0.5
  expect half.sub(unit).nearest() == 0
  expect Fixed { ..half, whole: -3 }.nearest() == -2
}

test "a float is right to 15 digits" (x: Fixed) {
  exact =
    units_of(x).divide_to_float(Integer.from_int(1).shl(128)) else panic("the divisor isn't 0")
  expect (x.to_float() - exact).abs() <= 1e-15 * exact.abs()
}

test "a float keeps a tiny number of either sign" {
  expect unit.to_float() == 0.5.powi(128)
  expect Fixed { whole: 0 }.sub(unit).to_float() == -(0.5.powi(128))
  expect Fixed { whole: -7, high: 3 << 62 }.to_float() == -6.25
  expect Fixed { whole: -7, high: 3 << 62 }.fraction().to_float() == 0.75
}

test "decimal text is rounded to the places asked for" {
  quarter_below = Fixed { whole: -7, high: 3 << 62 }
  expect quarter_below.to_decimal(3) == "-6.250"
  expect quarter_below.to_decimal(0) == "-6"
  expect Fixed { whole: 9, high: u64.max_value() }.to_decimal(2) == "10.00"
  expect Fixed { whole: 0 }.sub(unit).to_decimal(2) == "0.00"
  expect smallest.to_decimal(1) == "-9223372036854775808.0"
}
