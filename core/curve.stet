// How far a polynomial can stray from its tangent.
//
// The names and units are those of polynomial.stet. Each bound is for any x up to `far` from 0.

import ./fixed { Fixed, Fraction, multiply_add }
import ./polynomial { horner, horner_slope, magnitude, product_is_bounded, rounded_product }

// Returns the most that the slope can change over a distance of `spread`, or none if that doesn't
// fit.
pub fn slope_change(coefficients: [Fixed], far: Fraction, spread: Fraction) -> Fixed? {
  claim never panics
  claim if result is some(change) {
    bends_at_most(coefficients, far.units(), spread.units(), change.units())
  }

  zero = Fixed { whole: 0 }
  var value = zero, slope = zero, half = zero
  for power, coefficient in reverse coefficients {
    invariant half.units() * one()
      >= spread.units() * bounds(coefficients, power, far.units()).curve

    spec rest = bounds(coefficients, power + 1, far.units())
    proof product_up_rises(rest.value, value.units(), far.units())
    proof product_up_rises(rest.slope, slope.units(), far.units())
    proof spread_comes_first(rest.curve, half.units(), spread.units(), far.units())

    size = max(coefficient, try zero.checked_sub(coefficient))
    half = try multiply_add_up(half, far, try multiply_add_up(slope, spread, zero))
    slope = try multiply_add_up(slope, far, value)
    value = try multiply_add_up(value, far, size)
  }

  (high, low) = multiply_add(u64(coefficients.size), u64(coefficients.size), 0, 0)
  (try half.checked_add(half)).checked_add(Fixed { whole: 0, high, low })
}

// Returns a little more than `size * factor + term`.
pub inline fn multiply_add_up(size: Fixed, factor: Fraction, term: Fixed) -> Fixed? {
  claim never panics
  claim if result is some(sum) {
    sum.units() > product_up(size.units(), factor.units()) + term.units() or size.units() < 0
  }

  // Many sizes are only rounding errors, which aren't worth a multiplication.
  proof if size.units() >= 0 {
    product_is_bounded(size.units(), size.units(), factor.units(), one())
  }

  product = if size < (Fixed { whole: 0, low: 1 << 16 }) { size } else { size.times(factor) }
  (try product.checked_add(term)).checked_add(Fixed { whole: 0, low: 2 })
}

// The x at the end of the reach.
pub spec fn one() -> Int { 1 << 192 }

// Bounds on the value, the slope, and half of the second derivative.
pub spec data Bounds { value: Int, slope: Int, curve: Int }

pub spec fn bounds(coefficients: [Fixed], power: Int, far: Int) -> Bounds {
  decreases coefficients.size - power
  claim result.value >= 0 and result.slope >= 0 and result.curve >= 0

  if not (0 <= power < coefficients.size) { return Bounds { value: 0, slope: 0, curve: 0 } }
  rest = bounds(coefficients, power + 1, far)
  Bounds {
    value: magnitude(coefficients[power].units()) + product_up(rest.value, far),
    slope: rest.value + product_up(rest.slope, far),
    curve: rest.slope + product_up(rest.curve, far),
  }
}

pub spec fn product_up(size: Int, far: Int) -> Int {
  opaque

  claim result >= 0 and result * one() >= size * far
  claim if size >= 0 and far >= 0 { (result - 1) * one() < size * far }

  (max(size * far, 0) + one() - 1) / one()
}

proof fn product_up_rises(size: Int, larger: Int, far: Int) {
  require 0 <= size <= larger, far >= 0
  claim product_up(size, far) <= product_up(larger, far)
}

// The bound on the curve might not fit in a Fixed, so it's multiplied by the spread from the start.
proof fn spread_comes_first(curve: Int, half: Int, spread: Int, far: Int) {
  require curve >= 0, 0 <= spread <= one(), far >= 0, half * one() >= spread * curve
  claim half >= 0 and (product_up(half, far) + 1) * one() >= spread * product_up(curve, far)
}

// Says that the slope changes by at most `change` over a distance of `spread`, with some to spare
// for rounding.
pub spec fn bends_at_most(coefficients: [Fixed], far: Int, spread: Int, change: Int) -> Bool {
  2 * spread * bounds(coefficients, 0, far).curve
    <= (change - coefficients.size * coefficients.size) * one()
}

// Near x, the polynomial rises by its slope at x, to within its change and some rounding.
pub proof fn follows_tangent(coefficients: [Fixed], near: Near) {
  spec length = near.to - near.from

  require near.is_valid(), bends_at_most(coefficients, near.far, near.spread, near.change)

  claim magnitude(near.stray(coefficients, 0))
    <= near.change * length + 2 * coefficients.size * one()

  stray_is_bounded(coefficients, 0, near)
  product_is_bounded(near.bend(coefficients, 0), near.change * one(), length, length)
}

// A stretch that's within `spread` of x, and the most that the slope changes within that.
pub spec data Near { x: Int, spread: Int, from: Int, to: Int, far: Int, change: Int }

pub spec fn Near.is_valid(self) -> Bool {
  -one() <= -@far <= @x - @spread <= @from <= @to <= @x + @spread <= @far
}

// How much more the polynomial rises over the stretch than its tangent does, times 2^192.
pub spec fn Near.stray(self, coefficients: [Fixed], power: Int) -> Int {
  (horner(coefficients, power, @to) - horner(coefficients, power, @from)) * one()
    - horner_slope(coefficients, power, @x) * (@to - @from)
}

spec fn Near.bend(self, coefficients: [Fixed], power: Int) -> Int {
  terms = coefficients.size - power
  2 * @spread * bounds(coefficients, power, @far).curve + terms * terms * one()
}

proof fn bounds_hold(coefficients: [Fixed], power: Int, far: Int, x: Int) {
  require magnitude(x) <= far
  decreases coefficients.size - power
  claim magnitude(horner(coefficients, power, x)) <= bounds(coefficients, power, far).value
  claim magnitude(horner_slope(coefficients, power, x)) <= bounds(coefficients, power, far).slope

  if 0 <= power < coefficients.size {
    bounds_hold(coefficients, power + 1, far, x)
    spec rest = bounds(coefficients, power + 1, far)
    product_is_bounded(horner(coefficients, power + 1, x), rest.value, x, far)
    product_is_bounded(horner_slope(coefficients, power + 1, x), rest.slope, x, far)
  }
}

// What rounding adds in one step of Horner's rule, times 2^192.
spec fn rounded_off(coefficients: [Fixed], power: Int, x: Int) -> Int {
  opaque

  require 0 <= power < coefficients.size
  claim -one() < result < one()
  claim horner(coefficients, power, x) * one()
    == coefficients[power].units() * one() + horner(coefficients, power + 1, x) * x + result

  rest = horner(coefficients, power + 1, x)
  rounded_product(rest, x) * one() - rest * x
}

proof fn change_is_bounded(coefficients: [Fixed], power: Int, near: Near) {
  require near.is_valid(), 0 <= power <= coefficients.size
  decreases coefficients.size - power
  claim magnitude(horner(coefficients, power, near.to) - horner(coefficients, power, near.x))
      * one()
    <= bounds(coefficients, power, near.far).slope * near.spread
      + 2 * (coefficients.size - power) * one()

  if power < coefficients.size {
    change_is_bounded(coefficients, power + 1, near)
    bounds_hold(coefficients, power + 1, near.far, near.to)
    spec rest = bounds(coefficients, power + 1, near.far)
    spec there = horner(coefficients, power + 1, near.to)
    spec rounding = 2 * (coefficients.size - power - 1) * one()
    product_is_bounded(there, rest.value, near.to - near.x, near.spread)
    shrinks(
      (there - horner(coefficients, power + 1, near.x)) * one(),
      rest.slope,
      near.spread,
      rounding,
      near.x,
      near.far,
    )

    spec carried = (there - horner(coefficients, power + 1, near.x)) * near.x
    prove magnitude(carried) <= product_up(rest.slope, near.far) * near.spread + rounding
    prove (horner(coefficients, power, near.to) - horner(coefficients, power, near.x)) * one()
      == carried
        + there * (near.to - near.x)
        + rounded_off(coefficients, power, near.to)
        - rounded_off(coefficients, power, near.x)
    changes_add(
      horner(coefficients, power, near.to) - horner(coefficients, power, near.x),
      carried,
      product_up(rest.slope, near.far) * near.spread + rounding,
      there * (near.to - near.x),
      rest.value * near.spread,
    )
  }
}

proof fn changes_add(change: Int, carried: Int, most_carried: Int, added: Int, most_added: Int) {
  require magnitude(carried) <= most_carried, magnitude(added) <= most_added
  require magnitude(change * one() - (carried + added)) <= 2 * one()
  claim magnitude(change) * one() <= most_carried + most_added + 2 * one()
}

// Multiplying by x shrinks a bound's main part, and doesn't add to its rounding.
proof fn shrinks(number: Int, size: Int, scale: Int, rounding: Int, x: Int, far: Int) {
  require magnitude(number) <= size * scale + rounding,
    scale >= 0,
    rounding >= 0,
    magnitude(x) <= far <= one()
  claim magnitude(number * x) <= (product_up(size, far) * scale + rounding) * one()

  product_is_bounded(number, size * scale + rounding, x, far)
}

proof fn stray_is_bounded(coefficients: [Fixed], power: Int, near: Near) {
  require near.is_valid(), 0 <= power <= coefficients.size
  decreases coefficients.size - power
  claim magnitude(near.stray(coefficients, power)) * one()
    <= near.bend(coefficients, power) * (near.to - near.from)
      + 2 * (coefficients.size - power) * one() * one()

  if power < coefficients.size {
    stray_is_bounded(coefficients, power + 1, near)
    change_is_bounded(coefficients, power + 1, near)
    bounds_hold(coefficients, power + 1, near.far, near.x)
    stray_steps(coefficients, power, near)

    spec rest = bounds(coefficients, power + 1, near.far)
    spec terms = coefficients.size - power - 1
    spec length = near.to - near.from
    product_is_bounded(0, terms * terms, 0, length)
    product_is_bounded(
      horner_slope(coefficients, power + 1, near.x),
      rest.slope,
      near.from - near.x,
      near.spread,
    )
    product_is_bounded(
      near.new_bend(coefficients, power),
      2 * rest.slope * near.spread + (2 * terms + 1) * one(),
      length,
      length,
    )
    shrinks(
      near.stray(coefficients, power + 1) * one(),
      rest.curve,
      2 * near.spread * length,
      (terms * terms * length + 2 * terms * one()) * one(),
      near.from,
      near.far,
    )

    spec curve = product_up(rest.curve, near.far)
    prove near.bend(coefficients, power)
      == 2 * near.spread * (rest.slope + curve) + (terms + 1) * (terms + 1) * one()
    errors_add(
      near.stray(coefficients, power),
      near.stray(coefficients, power + 1) * near.from,
      curve * (2 * near.spread * length) + (terms * terms * length + 2 * terms * one()) * one(),
      near.new_bend(coefficients, power) * length,
      (2 * rest.slope * near.spread + (2 * terms + 1) * one()) * length,
    )
  }
}

// What one step of Horner's rule adds to the error in the slope.
spec fn Near.new_bend(self, coefficients: [Fixed], power: Int) -> Int {
  (horner(coefficients, power + 1, @to) - horner_slope(coefficients, power, @x)) * one()
    + horner_slope(coefficients, power + 1, @x) * @from
}

proof fn stray_steps(coefficients: [Fixed], power: Int, near: Near) {
  require 0 <= power < coefficients.size

  spec unrounded = near.stray(coefficients, power + 1) * near.from
    + near.new_bend(coefficients, power) * (near.to - near.from)

  claim magnitude(near.stray(coefficients, power) * one() - unrounded) <= 2 * one() * one()

  spec lost =
    rounded_off(coefficients, power, near.to) - rounded_off(coefficients, power, near.from)
  prove near.stray(coefficients, power) * one() - unrounded == lost * one()
}

proof fn errors_add(stray: Int, carried: Int, most_carried: Int, added: Int, most_added: Int) {
  require magnitude(carried * one()) <= most_carried * one(), magnitude(added) <= most_added
  require magnitude(stray * one() - (carried + added)) <= 2 * one() * one()
  claim magnitude(stray) * one() <= most_carried + most_added + 2 * one() * one()
}
