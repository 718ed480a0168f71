// How far the uncertainties of a star's phase and rates could move its phase.
//
// The doubt is a polynomial, like the phase, and a distance from the epoch is a fraction of the
// model's reach. But the doubt can outgrow fixed point long before the reach ends. So it has its
// own *horizon*, and each coefficient is the number of turns that its term comes to there. A power
// of two would be too coarse for that, since the nth term grows 2^n times from one to the next.

part proofs/allowed, proofs/doubt

import big { Integer, Nat }
import ./curve { Near, bends_at_most, follows_tangent, one, slope_change }
import ./fixed { Fixed, Fraction, multiply_add, shifted_product }
import ./numeral { Numeral, Ratio, Written, written }
import ./place { Place, TooLarge, with_term }
import ./polynomial {
  Exact, denominator, exact_value, factor_cancels, factorial_of, horner, horner_slope, is_light,
  magnitude, product_is_bounded, rounded_product, weight_falls, weight_from, weight_grows,
}
import ./problem { Problem }

// A doubt of this many turns is refused. One of 2^40 has to be given, even after it's rounded up.
const max_doubt = 1 << 41

// How many horizons make up the reach, in units of 2^-64.
type Stretch = i128 where 1 << 64 <= it <= 1 << 125

const no_stretch: Stretch = 1 << 64

pub type Doubt {
  stretch: Stretch,
  coefficients: List<Fixed>,  // From the phase's to that of the last rate that's uncertain
} where coefficients.size >= 1
  claim is_light(@coefficients) and are_sizes(@coefficients)
  claim @stretch == no_stretch or horner(@coefficients, 0, one() - 1) >= max_doubt * (1 << 128)

spec fn are_sizes(coefficients: [Fixed]) -> Bool {
  every coefficient in coefficients { coefficient.units() >= 0 }
}

// In claims, a distance is in units of 2^-192 of the reach, and this is in units of 2^-128 turns.
pub spec fn Doubt.turns(self, distance: Int) -> Int {
  opaque

  claim if @coefficients.size == 1 { result == @coefficients[0].units() }

  horner(@coefficients, 0, @x_of(distance))
    + if distance == 0 { 0 } else { 2 * (@coefficients.size - 1) }
}

pub spec fn Doubt.is_given(self, distance: Int) -> Bool {
  @sees(distance) and @turns(distance) < max_doubt * (1 << 128)
}

// Says that a distance is short of the horizon.
pub spec fn Doubt.sees(self, distance: Int) -> Bool { @x_of(distance) < one() }

spec fn Doubt.x_of(self, distance: Int) -> Int { (distance * Int(@stretch)).floor_div(1 << 64) }

pub fn Doubt.zero() -> Doubt {
  Doubt { stretch: no_stretch, coefficients: [Fixed { whole: 0 }] }
}

// Reads the uncertainties of the phase and then of the rates, for a reach of 2^scale seconds.
pub fn Doubt.new(texts: [Text], scale: Int) -> Doubt fails Problem {
  require texts.size >= 1, 1 <= scale <= 62
  claim if succeeds { result.is_for(texts, scale) }

  widths = read_widths(texts)
  var stretch: Stretch = i128(1) << (63 + scale)  // For a horizon of 2 s
  var coefficients = scaled_widths(widths, scale, stretch) catch TooLarge { power } {
    fail :too_large(texts[power])
  }

  // A binary search for a horizon where the terms fit, and beyond which they aren't needed.
  var next = no_stretch, too_far: i128 = no_stretch - 1
  while stretch != no_stretch and not ends_past_max(coefficients) {
    if next == too_far {
      panic("the furthest horizon that fits is far enough, up to 2^19 rates")
    }

    {
      coefficients = scaled_widths(widths, scale, next)
      stretch = next
    } catch _ {
      too_far = next
    }

    next = (too_far + stretch) / 2
  }

  Doubt { stretch, coefficients }
}

// Says that each coefficient is what its text comes to at the horizon.
pub spec fn Doubt.is_for(self, texts: [Text], scale: Int) -> Bool {
  @coefficients.size <= texts.size and every power in 0..texts.size {
    width_in(texts, power).digits >= 0
      and is_term(units_of(@coefficients, power), width_in(texts, power), power, Horizon {
        scale,
        stretch: Int(@stretch),
      })
  }
}

// An uncertainty that's left out is 0, and so is its coefficient.
spec fn width_in(texts: [Text], power: Int) -> Written {
  if 0 <= power < texts.size and written(texts[power].trim()) is some(width) {
    width
  } else {
    Written { digits: 0, exponent: 0 }
  }
}

spec fn units_of(coefficients: [Fixed], power: Int) -> Int {
  if 0 <= power < coefficients.size { coefficients[power].units() } else { 0 }
}

// It's 2^(scale + 64) / stretch seconds.
spec data Horizon { scale: Int, stretch: Int }

// Says that `width * horizon^power / power!` rounds up to this many units.
spec fn is_term(units: Int, width: Written, power: Int, horizon: Horizon) -> Bool {
  opaque

  claim if units == 0 and width.digits == 0 and horizon.stretch > 0 { result }

  width.rounds_up_to(
    units,
    big.power(2, horizon.scale * power) * big.power(1 << 64, power),
    factorial_of(power) * big.power(horizon.stretch, power),
  )
}

spec fn are_terms(coefficients: [Fixed], widths: [Numeral], horizon: Horizon) -> Bool {
  coefficients.size == widths.size and every power, width in widths {
    is_term(coefficients[power].units(), width.value(), power, horizon)
  }
}

// Leaves off the last rates' uncertainties if they're 0.
fn read_widths(texts: [Text]) -> List<Numeral> fails Problem {
  claim succeeds
    == every text in texts { written(text.trim()) is some(width) and width.digits >= 0 }
  claim if succeeds {
    min(1, texts.size) <= result.size <= texts.size
      and every i, width in result {
        width.value() == width_in(texts, i) and width.value().digits >= 0
      }
      and every i in result.size..texts.size { width_in(texts, i).digits == 0 }
  }

  var widths = List<Numeral>(), needed: Size = 1
  for count, text in texts {
    invariant widths.size == count and every i in needed..count { width_in(texts, i).digits == 0 }
    invariant every i, width in widths {
      written(texts[i].trim()) == width.value() and width.value().digits >= 0
    }

    width = Numeral.parse(text)
    if width.is_negative() { fail :negative_uncertainty }
    if width.is_positive() { needed = count + 1 }
    widths.push(width)
  }

  widths.truncate(needed)
  widths
}

fn scaled_widths(widths: [Numeral], scale: Int, stretch: Stretch) -> List<Fixed> fails TooLarge {
  proved require every width in widths { width.value().digits >= 0 }

  spec horizon = Horizon { scale, stretch: Int(stretch) }

  claim if succeeds {
    is_light(result) and are_sizes(result) and are_terms(result, widths, horizon)
  }

  var coefficients = List<Fixed>(), factorial = Nat.from_u64(1), turns = Fixed { whole: 0 }
  for power, width in widths {
    invariant turns.units() == weight_from(coefficients, 0)
      and factorial.value() == factorial_of(power - 1)

    weight = max(power, 1)
    factorial = factorial.mul(Nat.from_u64(u64(weight)))
    prove factorial.value() == factorial_of(power)
    multiplier = Integer.from_i128(no_stretch).magnitude.pow(power).shl(scale * power)
    divisor = Integer.from_i128(stretch).magnitude.pow(power).mul(factorial)
    coefficient = width.scaled_up(multiplier, divisor) else fail TooLarge { power }
    prove is_term(coefficient.units(), width.value(), power, horizon)
    turns = with_term(turns, coefficient, weight) else fail TooLarge { power }
    proof weight_grows(coefficients, 0, coefficient)
    coefficients.push(coefficient)
  }

  coefficients
}

// Says that the horizon is well past the last doubt that's given.
fn ends_past_max(coefficients: [Fixed]) -> Bool {
  proved require coefficients.size >= 1, is_light(coefficients)

  end = Fraction { high: u64.max_value(), middle: u64.max_value(), low: u64.max_value() }
  Place { is_before: false, distance: end }.value_of(coefficients).whole >= 2 * max_doubt
}

pub inline fn Doubt.is_zero(self) -> Bool {
  @stretch == no_stretch and @coefficients.size == 1 and @coefficients[0] == Fixed { whole: 0 }
}

// Returns the doubt in turns, rounded up, or none if it's too large.
pub fn Doubt.at(self, distance: Fraction) -> Fixed? {
  claim never panics
  claim (result is not none) == @is_given(distance.units())
  claim if result is some(given) {
    given.units() == @turns(distance.units()) and 0 <= given.whole < max_doubt
  }

  proof is_never_negative(@coefficients, 0, @x_of(distance.units()))
  value = @value_at(try @stretched(distance))
  is_at_epoch = distance == Fraction { high: 0, middle: 0, low: 0 }
  turns = if is_at_epoch { value } else { value.add(@units_per_rate(2)) }
  if turns.whole < max_doubt { turns } else { none }
}

// Adds up each rate's term's greatest value minus its least, from one place to the other, and
// rounds up. Returns none if the doubt at either is too large.
pub fn Doubt.smear(self, first: Place, last: Place) -> Fixed? {
  claim never panics
  claim (result is not none)
    == (@is_given(first.distance.units()) and @is_given(last.distance.units()))

  if @at(first.distance) is none or @at(last.distance) is none { return none }
  (a, b) = (try @stretched(first.distance), try @stretched(last.distance))
  (near, far) = (min(a, b), max(a, b))
  proof is_never_negative(@coefficients, 0, far.units())
  prove 0 <= @coefficients[0].units() < 1 << 190
  prove horner(@coefficients, 0, far.units()) < max_doubt * (1 << 128)
  proof is_never_negative(@coefficients, 0, near.units())

  // Across the epoch, an even term's least value is 0, and an odd term's is on the other side of 0.
  least = if first.is_before == last.is_before {
    @value_at(near)
  } else {
    @coefficients[0].sub(@odd_terms_at(near))
  }

  // Each of the two is within 3 units a rate of its exact value.
  @value_at(far).sub(least).add(@units_per_rate(6))
}

fn Doubt.odd_terms_at(self, x: Fraction) -> Fixed {
  claim never panics
  claim magnitude(result.units()) <= 1 << 190

  mirrored = Place { is_before: true, distance: x }.value_of(@coefficients)
  @value_at(x).sub(mirrored).times(Fraction { high: 1 << 63, middle: 0, low: 0 })
}

// How much slower than the stated star an allowed one can be at some time, and how much more of its
// speed it can lose nearby. Both are in turns per reach.
pub data Slowing { speed: Fixed, change: Fixed }

// Returns that for the times within `spread` of `center`, which go out to `far`. It's none if
// that's past the horizon, or doesn't fit.
internal fn Doubt.slowing(self, center: Fraction, spread: Fraction, far: Fraction) -> Slowing? {
  proved require far.units() == center.units() + spread.units()
  claim never panics
  claim if result is some(most) {
    most.change.units() >= 0
      and @grows_at_most(center.units(), spread.units(), most.speed.units() + most.change.units())
  }

  if @coefficients.size == 1 {
    return Slowing { speed: Fixed { whole: 0 }, change: Fixed { whole: 0 } }
  }

  x = Place { is_before: false, distance: try @stretched(center) }
  (_, slope) = x.value_and_slope_of(@coefficients)
  (end, width) = (try @stretched(far, plus: 1), try @stretched(spread, plus: 1))
  change = try slope_change(@coefficients, end, width)
  proof is_never_negative(@coefficients, 0, x.units())
  most = Slowing { speed: try @per_reach(slope), change: try @per_reach(change) }
  proof @bend_limits_growth(
    center.units(),
    spread.units(),
    most.speed.units() + most.change.units(),
    DoubtBend { far: end.units(), change: change.units() },
  )

  most
}

// Converts a speed from turns per horizon, and rounds up. Returns none if that doesn't fit.
fn Doubt.per_reach(self, speed: Fixed) -> Fixed? {
  require not speed.is_negative()
  claim never panics
  claim if result is some(converted) {
    converted.units() >= 0 and speed.units() * Int(@stretch) <= converted.units() * (1 << 64)
  }

  words =
    try @stretched(Fraction { high: u64(speed.whole), middle: speed.high, low: speed.low }, plus: 1)
  Fixed { whole: try Int.of(words.high), high: words.middle, low: words.low }
}

// Evaluates the polynomial at a fraction of the horizon. For each rate, that loses under a unit by
// rounding a product, and under another because `x` was rounded.
fn Doubt.value_at(self, x: Fraction) -> Fixed {
  Place { is_before: false, distance: x }.value_of(@coefficients)
}

fn Doubt.units_per_rate(self, units: u8) -> Fixed {
  Fixed { whole: 0, low: u64(Int(units) * (@coefficients.size - 1)) }
}

// Multiplies by the stretch, rounds down, and adds `plus` units. Returns none if that doesn't fit.
fn Doubt.stretched(self, number: Fraction, plus: u64 = 0) -> Fraction? {
  spec product = @x_of(number.units()) + Int(plus)

  claim never panics
  claim if result is some(words) { words.units() == product } else { product >= one() }

  whole = u64(@stretch >> 64)
  rest = shifted_product(u64.wrap(@stretch), number, Fraction { high: 0, middle: 0, low: 0 })
  prove @x_of(number.units()) == Int(whole) * number.units() + rest.units()
  (first_carry, low) = multiply_add(whole, number.low, rest.low, plus)
  (second_carry, middle) = multiply_add(whole, number.middle, rest.middle, first_carry)
  (overflow, high) = multiply_add(whole, number.high, rest.high, second_carry)
  if overflow == 0 { Fraction { high, middle, low } } else { none }
}
