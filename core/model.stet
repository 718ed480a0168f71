// A star's spin as a polynomial in time, and the direct evaluation of its phase.
//
// A rate such as 1e-50 Hz/s^4 is far below what fixed point can hold, yet over decades it adds up
// to a good part of a turn. So time is measured as a fraction of the model's *reach*, a power of
// two seconds, and each coefficient is the number of turns that its term comes to at that distance.
// Multiplying by a fraction never magnifies an error, so every coefficient needs the same
// precision.

part arrival, uncertainties, proofs/arrival

import big { Nat }
import ./curve { Near, bends_at_most, follows_tangent, slope_change }
import ./differences { Grid, Order, Point }
import ./doubt { Doubt, is_allowed, is_furthest }
import ./estimate { Estimator, Reading }
import ./fixed { Fixed, Fraction, word_splits, words_join }
import ./numeral { Numeral, Written, written }
import ./place { Place, TooLarge, with_term }
import ./polynomial {
  Exact, factor_cancels, factorial_of, horner, horner_slope, is_light, magnitude, of_reach,
  product_is_bounded, weight_from, weight_grows,
}
import ./problem { DoubtProblem, Problem }
import ./seconds { Seconds }

// The reach is 2^scale seconds.
type Scale = Int where 1 <= it <= 62

// 2^-64 of a turn. That's more than rounding can move a phase, even counting what a few times lose
// when they're read, since no frequency is above 2^61 Hz.
const rounding_margin = Fixed { whole: 0, high: 1 }

pub type Model {
  pub readonly epoch: Seconds,
  scale: Scale,
  coefficients: List<Fixed>,  // The constant term is first.
  estimator: Estimator?,
  // The most that the slope changes in a second, within reach. That's in turns per reach.
  max_acceleration: Int?,
  // The phase's and then the first rates', as they were written, since the doubt has rounded them.
  uncertainties: List<Text>,
  doubt: Doubt,
} where coefficients.size >= 2 and uncertainties.size >= 1
  claim is_light(@coefficients)
  claim @doubt.is_for(@uncertainties, @scale)
  claim if @estimator is some(estimator) { estimator.is_for(@coefficients, @scale) }
  claim if @max_acceleration is some(most) { accelerates_at_most(@coefficients, @scale, most) }

// `rates` are the spin frequency at `epoch` in Hz, and then as many of its derivatives as are
// known: a timing file's F0, F1, F2 and so on. `phase` is the count of turns at `epoch`.
pub fn Model.new(epoch: Seconds, rates: [Str], phase: Str = "0") -> Model fails Problem {
  claim if succeeds {
    result.epoch == epoch
      and result.coefficients.size == rates.size + 1
      and result.doubt.is_zero()
      and result.uncertainties == ["0"]
      and result.has_term(0, phase)
      and every i, rate in rates { result.has_term(i + 1, rate) }
  }

  var numerals: List<Numeral> = [Numeral.parse(phase)]
  for count, rate in rates {
    invariant numerals.size == count + 1 and written(phase.trim()) == numerals[0].value()
    invariant every i in 0..count { written(rates[i].trim()) == numerals[i + 1].value() }

    numerals.push(Numeral.parse(rate))
  }

  if rates.is_empty() or not numerals[1].is_positive() { fail :no_spin }

  var coefficients = scaled_terms(numerals, 1) catch TooLarge { power } {
    fail :too_large(if power == 0 { phase } else { rates[power - 1] })
  }

  // A binary search for the longest reach whose terms fit.
  var scale: Scale = 1, too_long = 63
  while too_long - scale > 1 {
    decreases too_long - scale

    middle = (scale + too_long) / 2
    coefficients = scaled_terms(numerals, middle) catch _ {
      too_long = middle
      continue
    }

    scale = middle
  }

  Model {
    epoch,
    scale,
    estimator: Estimator.new(coefficients, scale),
    max_acceleration: max_acceleration(coefficients, scale),
    coefficients,
    uncertainties: ["0"],
    doubt: Doubt.zero(),
  }
}

spec fn Model.has_term(self, power: Int, text: [u8]) -> Bool {
  written(text.trim()) is some(number)
    and @coefficients.get(power) is some(coefficient)
    and is_term(coefficient, number, power, @scale)
}

// Says that a coefficient is the nearest to `number * reach^power / power!`.
spec fn is_term(coefficient: Fixed, number: Written, power: Int, scale: Int) -> Bool {
  opaque

  number.rounds_to(coefficient.units(), big.power(2, scale * power), factorial_of(power))
}

spec fn are_terms(coefficients: [Fixed], numerals: [Numeral], scale: Int) -> Bool {
  coefficients.size == numerals.size
    and every power, term in numerals { is_term(coefficients[power], term.value(), power, scale) }
}

fn max_acceleration(coefficients: [Fixed], scale: Scale) -> Int? {
  claim if result is some(most) { accelerates_at_most(coefficients, scale, most) }

  end = Fraction { high: u64.max_value(), middle: u64.max_value(), low: u64.max_value() }
  second = Fraction { high: u64(1) << (64 - scale), middle: 0, low: 0 }
  (try slope_change(coefficients, end, second)).whole.checked_add(1)
}

// Returns the Taylor coefficients, where the one of x^n is `numerals[n] * reach^n / n!`.
fn scaled_terms(numerals: [Numeral], scale: Scale) -> List<Fixed> fails TooLarge {
  claim if succeeds { is_light(result) and are_terms(result, numerals, scale) }

  var coefficients = List<Fixed>(), factorial = Nat.from_u64(1), turns = Fixed { whole: 0 }
  for power, term in numerals {
    invariant coefficients.size == power and is_light(coefficients)
    invariant turns.units() == weight_from(coefficients, 0)

    weight = max(power, 1)
    factorial = factorial.mul(Nat.from_u64(u64(weight)))
    coefficient = term.scaled(Nat.from_u64(1).shl(scale * power), factorial)
      else fail TooLarge { power }
    prove factorial.value() == factorial_of(power)
    turns = with_term(turns, coefficient, weight) else fail TooLarge { power }
    proof weight_grows(coefficients, 0, coefficient)
    coefficients.push(coefficient)
  }

  coefficients
}

// The model covers the times that are less than this many seconds from its epoch. Further out, its
// count of turns might not fit.
pub fn Model.reach(self) -> Int { 1 << @scale }

// Returns the count of turns at `time`, with its fraction. For a model of n rates, it's within
// 2(n + 1) units of 2^-128 of the exact polynomial.
pub fn Model.phase_at(self, time: Seconds) -> Fixed fails Problem {
  spec elapsed = @since_epoch(time)

  claim never panics
  claim if @covers(elapsed) {
    succeeds and result.units() == @phase(elapsed)
  } else {
    fails :out_of_reach
  }

  @phase_after(@elapsed(time) else fail :out_of_reach)
}

// That accuracy holds for any polynomial whose terms are within a unit of the model's.
internal proof fn Model.phase_is_close(self, exact: Exact, time: Seconds) {
  require @covers(@since_epoch(time)),
    exact.is_near(@coefficients),
    exact.x == of_reach(@since_epoch(time), @scale)

  spec unit = exact.divisor * polynomial.denominator(@coefficients.size)

  claim magnitude(
    @phase(@since_epoch(time)) * unit - polynomial.exact_value(exact.terms, 0, exact.x)
  ) <= 2 * @coefficients.size * unit

  @is_short_of_one(@since_epoch(time))
  polynomial.horner_is_close(@coefficients, exact, 0)
}

// In claims, a time is in units of 2^-128 s from the epoch, and a phase in units of 2^-128 turns.
internal spec fn Model.since_epoch(self, time: Seconds) -> Int {
  time.value.units() - @epoch.value.units()
}

internal spec fn Model.covers(self, elapsed: Int) -> Bool {
  magnitude(elapsed) < (1 << @scale) * (1 << 128)
}

internal spec fn Model.phase(self, elapsed: Int) -> Int {
  horner(@coefficients, 0, of_reach(elapsed, @scale))
}

spec fn Model.slope(self, elapsed: Int) -> Int {
  horner_slope(@coefficients, 0, of_reach(elapsed, @scale))
}

// Returns the seconds from the epoch to `time`, or none if that's out of reach.
internal fn Model.elapsed(self, time: Seconds) -> Fixed? {
  claim never panics
  claim (result is not none) == @covers(@since_epoch(time))
  claim if result is some(elapsed) { elapsed.units() == @since_epoch(time) }

  elapsed = try time.value.checked_sub(@epoch.value)
  if @reaches(elapsed) { elapsed } else { none }
}

internal fn Model.reaches(self, elapsed: Fixed) -> Bool {
  claim result == @covers(elapsed.units())

  Fixed { whole: -@reach() } < elapsed and elapsed.whole < @reach()
}

// Evaluates the phase at this many seconds from the epoch, by Horner's rule.
internal fn Model.phase_after(self, elapsed: Fixed) -> Fixed {
  require @reaches(elapsed)
  claim never panics
  claim result.units() == @phase(elapsed.units()) and magnitude(result.units()) < 1 << 190

  @place(elapsed).value_of(@coefficients)
}

// Evaluates the phase and its slope, which is in turns per reach.
inline fn Model.phase_and_slope(self, elapsed: Fixed) -> (Fixed, Fixed) {
  require @reaches(elapsed)
  claim never panics
  claim result.0.units() == @phase(elapsed.units()) and magnitude(result.0.units()) < 1 << 190
  claim result.1.units() == @slope(elapsed.units()) and magnitude(result.1.units()) < 1 << 190

  @place(elapsed).value_and_slope_of(@coefficients)
}

// Returns none if the star isn't turning forward.
fn Model.read_in_full(self, elapsed: Fixed) -> Reading? {
  require @reaches(elapsed)
  claim never panics
  claim (result is not none) == (@slope(elapsed.units()) > 1 << 64)
  claim if result is some(reading) {
    reading.is_of(@phase(elapsed.units()), @slope(elapsed.units()))
  }

  (phase, slope) = @phase_and_slope(elapsed)

  // A slope that's within rounding of 0 may really be 0.
  if slope <= rounding_margin { return none }
  Reading {
    turn: phase.nearest(),
    residual: Int.wrap(phase.high),
    slope: slope.whole,
    phase_offset: phase.residual().to_float(),
    frequency: slope.to_float() / F64(@reach()),
  }
}

// Returns a bound on the phase's differences of this order, between times that are `step` apart,
// from `first` to `last`. It's none if the step or the bound is too large.
internal fn Model.max_difference(
  self,
  order: Order,
  first: Fixed,
  last: Fixed,
  step: Fixed,
) -> Fixed? {
  require @reaches(first), @reaches(last), not step.is_negative()
  claim never panics
  claim terminates
  claim if result is some(most) {
    most.units() >= 0
      and @bounds_differences(
        order,
        max(magnitude(first.units()), magnitude(last.units())),
        step.units(),
        most.units(),
      )
  }

  if not @reaches(step) { return none }
  far = @place(max(first.abs(), last.abs())).distance
  differences.max_difference(@coefficients, order, far, @place(step).distance)
}

internal spec fn Model.bounds_differences(
  self,
  order: Int,
  far: Int,
  step: Int,
  most: Int,
) -> Bool {
  differences.is_bound(@coefficients, 0, @grid(far, step), order, most)
}

spec fn Model.grid(self, far: Int, step: Int) -> Grid {
  Grid { far: of_reach(far, @scale), step: of_reach(step, @scale) }
}

internal spec fn Model.difference(self, order: Int, elapsed: Int, step: Int) -> Int {
  decreases order
  claim result == differences.difference(
    @coefficients,
    0,
    order,
    of_reach(elapsed, @scale),
    of_reach(step, @scale),
  )

  if order <= 0 { return @phase(elapsed) }
  @difference(order - 1, elapsed + step, step) - @difference(order - 1, elapsed, step)
}

internal proof fn Model.difference_is_bounded(
  self,
  order: Order,
  far: Int,
  step: Int,
  most: Int,
  elapsed: Int,
) {
  require @bounds_differences(order, far, step, most),
    -far <= elapsed,
    elapsed + order * step <= far
  claim magnitude(@difference(order, elapsed, step)) <= most
}

// The reach is a power of two, so this is a shift, and loses nothing.
inline fn Model.place(self, elapsed: Fixed) -> Place {
  require @reaches(elapsed)
  claim result.units() == of_reach(elapsed.units(), @scale)

  size = elapsed.abs()
  up = 64 - @scale
  proof word_splits(size.high, @scale)
  proof word_splits(size.low, @scale)
  proof words_join(u64(size.whole), size.high, @scale)
  proof words_join(size.high, size.low, @scale)
  distance = Fraction {
    high: (u64(size.whole) << up) | (size.high >> @scale),
    middle: (size.high <<% up) | (size.low >> @scale),
    low: size.low <<% up,
  }

  prove distance.units() == size.units() * (1 << up)
  Place { is_before: elapsed.is_negative(), distance }
}
