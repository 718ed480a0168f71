// What a model's polynomial comes to, for claims. None of this is built.
//
// The constant term is first, and `x` is a fraction of the reach, in units of 2^-192. A function
// that takes a `power` leaves out the terms below it, and divides the others by x^power.

import ./fixed { Fixed }

pub spec fn magnitude(number: Int) -> Int { max(number, -number) }

pub spec fn factorial_of(count: Int) -> Int {
  decreases count
  claim result > 0

  if count <= 0 { 1 } else { count * factorial_of(count - 1) }
}

// The `x` for a time from the epoch, in units of 2^-128 s, if the reach is 2^scale seconds.
pub spec fn of_reach(elapsed: Int, scale: Int) -> Int {
  require 0 <= scale <= 64

  elapsed * (1 << (64 - scale))
}

// The exact value times `denominator(terms.size - power)`, which makes it a whole number.
pub spec fn exact_value(terms: [Int], power: Int, x: Int) -> Int {
  decreases terms.size - power

  if not (0 <= power < terms.size) { return 0 }
  terms[power] * denominator(terms.size - power) + x * exact_value(terms, power + 1, x)
}

// 2^(192 * count)
pub spec fn denominator(count: Int) -> Int {
  decreases count
  claim result > 0

  if count <= 0 { 1 } else { (1 << 192) * denominator(count - 1) }
}

// The value by Horner's rule, in units of 2^-128, with each product rounded.
pub spec fn horner(coefficients: [Fixed], power: Int, x: Int) -> Int {
  decreases coefficients.size - power

  if not (0 <= power < coefficients.size) { return 0 }
  coefficients[power].units() + rounded_product(horner(coefficients, power + 1, x), x)
}

// The slope that Horner's rule finds along the way, in units of 2^-128 turns per reach.
pub spec fn horner_slope(coefficients: [Fixed], power: Int, x: Int) -> Int {
  decreases coefficients.size - power

  if not (0 <= power < coefficients.size) { return 0 }
  horner(coefficients, power + 1, x) + rounded_product(horner_slope(coefficients, power + 1, x), x)
}

pub spec fn rounded_product(value: Int, x: Int) -> Int {
  opaque

  claim magnitude(result * (1 << 192) - value * x) < 1 << 192
  claim if magnitude(x) <= 1 << 192 { magnitude(result) <= magnitude(value) }

  proof if magnitude(x) <= 1 << 192 { product_is_bounded(value, magnitude(value), x, 1 << 192) }

  if x < 0 { -(value * -x).floor_div(1 << 192) } else { (value * x).floor_div(1 << 192) }
}

// This bounds both the value and the slope, within the reach.
pub spec fn weight_from(coefficients: [Fixed], power: Int) -> Int {
  decreases coefficients.size - power
  claim result >= 0

  if not (0 <= power < coefficients.size) { return 0 }
  max(power, 1) * magnitude(coefficients[power].units()) + weight_from(coefficients, power + 1)
}

// The weight is below 2^62 turns.
pub spec fn is_light(coefficients: [Fixed]) -> Bool { weight_from(coefficients, 0) < 1 << 190 }

pub proof fn weight_falls(coefficients: [Fixed], power: Int) {
  require power >= 0
  decreases power
  claim weight_from(coefficients, power) <= weight_from(coefficients, 0)

  if power > 0 { weight_falls(coefficients, power - 1) }
}

pub proof fn weight_grows(coefficients: [Fixed], power: Int, next: Fixed) {
  require 0 <= power <= coefficients.size
  decreases coefficients.size - power
  claim weight_from(coefficients + [next], power)
    == weight_from(coefficients, power) + max(coefficients.size, 1) * magnitude(next.units())

  if power < coefficients.size { weight_grows(coefficients, power + 1, next) }
}

// One step of Horner's rule, which takes the value from `value` to `next`, keeps it and the slope
// within the weight.
pub proof fn weight_covers_step(
  coefficients: [Fixed],
  power: Int,
  slope: Int,
  value: Int,
  next: Int,
) {
  require 0 <= power < coefficients.size
  require magnitude(slope) + (power + 1) * magnitude(value) <= weight_from(coefficients, power + 1)
  require magnitude(next) <= magnitude(value) + magnitude(coefficients[power].units())
  claim magnitude(slope) + magnitude(value) + power * magnitude(next)
    <= weight_from(coefficients, power)
}

// The polynomial whose coefficients are `terms[n] / divisor` units, at one x.
pub spec data Exact { terms: List<Int>, divisor: Int, x: Int }

// It comes to `value() / unit()` units of 2^-128.
pub spec fn Exact.value(self) -> Int { exact_value(@terms, 0, @x) }

pub spec fn Exact.unit(self) -> Int { @divisor * denominator(@terms.size) }

pub spec fn Exact.is_near(self, coefficients: [Fixed]) -> Bool {
  @divisor > 0 and @terms.size == coefficients.size and every n, term in @terms {
    magnitude(coefficients[n].units() * @divisor - term) <= @divisor
  }
}

// If each coefficient is within a unit of the exact one, Horner's rule is within two units for
// each.
pub proof fn horner_is_close(coefficients: [Fixed], exact: Exact, power: Int) {
  spec terms = exact.terms
  spec divisor = exact.divisor
  spec x = exact.x

  require exact.is_near(coefficients), 0 <= power <= terms.size, magnitude(x) <= 1 << 192
  decreases terms.size - power

  spec unit = divisor * denominator(terms.size - power)

  claim magnitude(horner(coefficients, power, x) * unit - exact_value(terms, power, x))
    <= 2 * (terms.size - power) * unit

  if power < terms.size {
    horner_is_close(coefficients, exact, power + 1)
    spec scale = denominator(terms.size - power - 1)
    spec rest = horner(coefficients, power + 1, x)
    product_is_bounded(
      rest * divisor * scale - exact_value(terms, power + 1, x),
      2 * (terms.size - power - 1) * divisor * scale,
      x,
      1 << 192,
    )
    product_is_bounded(
      rounded_product(rest, x) * (1 << 192) - rest * x,
      1 << 192,
      divisor * scale,
      divisor * scale,
    )
    product_is_bounded(coefficients[power].units() * divisor - terms[power], divisor, scale, scale)
  }
}

pub proof fn product_is_bounded(a: Int, most_a: Int, b: Int, most_b: Int) {
  require -most_a <= a <= most_a, -most_b <= b <= most_b
  claim -(most_a * most_b) <= a * b <= most_a * most_b
}

pub proof fn factor_cancels(a: Int, b: Int, factor: Int) {
  require factor > 0
  claim (a * factor <= b * factor) == (a <= b)
}
