// Evaluates a polynomial by Horner's rule.
//
// The names and units are those of polynomial.stet.

import ./fixed { Fixed, Fraction }
import ./polynomial {
  horner, horner_slope, is_light, magnitude, rounded_product, weight_covers_step, weight_falls,
  weight_from,
}

// A polynomial's value and its slope stay below 2^62, which is half of what a Fixed holds. The
// other half is room for rounding.
const max_turns = 1 << 62

// The first term of a polynomial that there's no room for.
pub data TooLarge { power: Int }

// Returns `turns + weight * |coefficient|`, if that's below `max_turns`.
pub fn with_term(turns: Fixed, coefficient: Fixed, weight: Size) -> Fixed? {
  spec total = turns.units() + weight * magnitude(coefficient.units())

  claim if result is some(sum) { sum.units() == total and total < 1 << 190 }

  sum = try Fixed.from_units(turns.to_units().add(coefficient.to_units().abs().mul_int(weight)))
  if sum.whole < max_turns { sum } else { none }
}

// An x between -1 and 1, such as a time's distance from the epoch as a fraction of the reach.
pub data Place { is_before: Bool, distance: Fraction }

pub spec fn Place.units(self) -> Int {
  if @is_before { -@distance.units() } else { @distance.units() }
}

internal inline fn Place.value_of(self, coefficients: [Fixed]) -> Fixed {
  proved require coefficients.size >= 1, is_light(coefficients)
  claim never panics
  claim result.units() == horner(coefficients, 0, @units()) and magnitude(result.units()) < 1 << 190

  last = coefficients.size - 1
  var value = coefficients[last]
  for power in reverse 0..last {
    // The value is Horner's rule for the terms so far.
    invariant value.units() == horner(coefficients, power, @units())
    invariant magnitude(value.units()) <= weight_from(coefficients, power)

    proof weight_falls(coefficients, power)
    value = @horner_step(value, coefficients[power])
  }

  value
}

internal inline fn Place.value_and_slope_of(self, coefficients: [Fixed]) -> (Fixed, Fixed) {
  proved require coefficients.size >= 2, is_light(coefficients)
  claim never panics
  claim result.0.units() == horner(coefficients, 0, @units())
  claim result.1.units() == horner_slope(coefficients, 0, @units())
  claim magnitude(result.0.units()) < 1 << 190 and magnitude(result.1.units()) < 1 << 190

  last = coefficients.size - 1
  var slope = coefficients[last]
  prove weight_from(coefficients, last) == last * magnitude(slope.units())
  var value = @horner_step(slope, coefficients[last - 1])
  for power in reverse 0..last - 1 {
    invariant value.units() == horner(coefficients, power, @units())
    invariant magnitude(value.units()) <= weight_from(coefficients, power)

    // The slope is that of the terms so far too.
    invariant slope.units() == horner_slope(coefficients, power, @units())
    invariant magnitude(slope.units()) + power * magnitude(value.units())
      <= weight_from(coefficients, power)

    proof weight_falls(coefficients, power)
    spec slope_before = slope.units()
    spec value_before = value.units()
    slope = @horner_step(slope, value)
    value = @horner_step(value, coefficients[power])
    proof weight_covers_step(coefficients, power, slope_before, value_before, value.units())
  }

  (value, slope)
}

// Returns `self * factor + term`.
inline fn Place.horner_step(self, factor: Fixed, term: Fixed) -> Fixed {
  proved require magnitude(factor.units()) + magnitude(term.units()) < 1 << 191
  claim never panics
  claim result.units() == term.units() + rounded_product(factor.units(), @units())
  claim magnitude(result.units()) <= magnitude(factor.units()) + magnitude(term.units())

  product = factor.times(@distance)
  prove product.units() == rounded_product(factor.units(), @distance.units())
  if @is_before { term.sub(product) } else { term.add(product) }
}
