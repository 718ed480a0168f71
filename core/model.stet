// A star's spin as a polynomial in time, and the direct evaluation of its phase.
//
// A rate such as 1e-50 Hz/s^4 is far below what fixed point can hold, yet over decades it adds up
// to a good part of a turn. So time is measured as a fraction of the model's *reach*, a power of
// two seconds, and each coefficient is the number of turns that its term comes to at that distance.
// Multiplying by a fraction never magnifies an error, so every coefficient needs the same
// precision.

part arrival

import big { Nat }
import ./estimate { Estimator, Reading }
import ./fixed { Fixed, Fraction }
import ./numeral { Numeral }
import ./problem { Problem }
import ./seconds { Seconds }

// The reach is 2^scale seconds.
type Scale = Int where 1 <= it <= 62

// Within the reach, the phase and its slope stay below 2^62, which is half of what a Fixed holds.
// The other half is room for rounding.
const max_turns = 4_611_686_018_427_387_904.0

// 2^-64 of a turn. That's more than rounding can move a phase, even counting what a few times lose
// when they're read, since no frequency is above 2^61 Hz.
const rounding_margin = Fixed { whole: 0, high: 1 }

pub type Model {
  pub readonly epoch: Seconds,
  scale: Scale,
  coefficients: List<Fixed>,  // The constant term is first.
  estimator: Estimator?,
  // The most Hz that the star gains or loses in a second, within reach
  max_acceleration: F64 = 0.0,
} where coefficients.size >= 2

// A time's distance from the epoch, as a fraction of the reach.
data Place { is_before: Bool, distance: Fraction }

// `rates` are the spin frequency at `epoch` in Hz, and then as many of its derivatives as are
// known: a timing file's F0, F1, F2 and so on. `phase` is the count of turns at `epoch`.
pub fn Model.new(epoch: Seconds, rates: [Str], phase: Str = "0") -> Model fails Problem {
  var numerals: List<Numeral> = [Numeral.parse(phase)]
  for rate in rates { numerals.push(Numeral.parse(rate)) }
  if rates.is_empty() or not numerals[1].is_positive() { fail :no_spin }

  var coefficients = scaled_terms(numerals, 1) catch TooLarge { power } {
    fail :too_large(if power == 0 { phase } else { rates[power - 1] })
  }

  // A binary search for the longest reach whose terms fit.
  var scale: Scale = 1, too_long = 63
  while too_long - scale > 1 {
    decreases too_long - scale

    middle = (scale + too_long) / 2
    coefficients = scaled_terms(numerals, middle) catch _ {
      too_long = middle
      continue
    }

    scale = middle
  }

  var model = Model { epoch, scale, estimator: Estimator.new(coefficients, scale), coefficients }
  model.max_acceleration = model.derivative_bound(2, F64(model.reach()))
  model
}

type TooLarge { power: Int }

// Returns the Taylor coefficients, where the one of x^n is `numerals[n] * reach^n / n!`.
fn scaled_terms(numerals: [Numeral], scale: Scale) -> List<Fixed> fails TooLarge {
  var coefficients = List<Fixed>(), factorial = Nat.from_u64(1), turns = 0.0
  for power, term in numerals {
    weight = max(power, 1)
    factorial = factorial.mul(Nat.from_u64(u64(weight)))
    coefficient = term.scaled(Nat.from_u64(1).shl(scale * power), factorial)
      else fail TooLarge { power }
    turns += F64(weight) * coefficient.to_float().abs()
    if turns >= max_turns { fail TooLarge { power } }
    coefficients.push(coefficient)
  }

  coefficients
}

// The model covers the times that are less than this many seconds from its epoch. Further out, its
// count of turns might not fit.
pub fn Model.reach(self) -> Int { 1 << @scale }

// Returns the count of turns at `time`, with its fraction. For a model of n rates, it's within
// 2(n + 1) units of 2^-128 of the exact polynomial.
pub fn Model.phase_at(self, time: Seconds) -> Fixed fails Problem {
  @phase_after(@elapsed(time) else fail :out_of_reach)
}

// Returns the seconds from the epoch to `time`, or none if that's out of reach.
internal fn Model.elapsed(self, time: Seconds) -> Fixed? {
  elapsed = try time.value.checked_sub(@epoch.value)
  if @reaches(elapsed) { elapsed } else { none }
}

internal fn Model.reaches(self, elapsed: Fixed) -> Bool {
  Fixed { whole: -@reach() } < elapsed and elapsed.whole < @reach()
}

// Evaluates the phase at this many seconds from the epoch, by Horner's rule.
internal fn Model.phase_after(self, elapsed: Fixed) -> Fixed {
  place = @place(elapsed)
  last = @coefficients.size - 1
  var phase = @coefficients[last]
  for power in reverse 0..last { phase = place.multiply_add(phase, @coefficients[power]) }
  phase
}

// Evaluates the phase and its slope. Returns none if the star isn't turning forward.
fn Model.read_in_full(self, elapsed: Fixed) -> Reading? {
  place = @place(elapsed)
  last = @coefficients.size - 1
  var slope = @coefficients[last]
  var phase = place.multiply_add(slope, @coefficients[last - 1])
  for power in reverse 0..last - 1 {
    slope = place.multiply_add(slope, phase)
    phase = place.multiply_add(phase, @coefficients[power])
  }

  // A slope that's within rounding of 0 may really be 0.
  if slope <= rounding_margin { return none }
  Reading {
    turn: phase.nearest(),
    phase_offset: phase.residual().to_float(),
    frequency: slope.to_float() / F64(@reach()),
  }
}

// Returns an upper bound on the size of a derivative of the phase, in turns per second^order, at
// all times up to `distance` seconds from the epoch. It's in floats, so allow for their rounding.
internal fn Model.derivative_bound(self, order: Size, distance: F64) -> F64 {
  per_second = 1.0 / F64(@reach())
  var bound = 0.0
  for power in reverse order..@coefficients.size {
    var term = @coefficients[power].to_float().abs()
    for taken in 0..order { term *= F64(power - taken) * per_second }
    bound = bound * distance * per_second + term
  }

  bound
}

// The reach is a power of two, so this is a shift, and loses nothing.
inline fn Model.place(self, elapsed: Fixed) -> Place {
  require @reaches(elapsed)

  size = elapsed.abs()
  up = 64 - @scale
  distance = Fraction {
    high: (u64(size.whole) << up) | (size.high >> @scale),
    middle: (size.high <<% up) | (size.low >> @scale),
    low: size.low <<% up,
  }

  Place { is_before: elapsed.is_negative(), distance }
}

// Returns `self * factor + term`.
inline fn Place.multiply_add(self, factor: Fixed, term: Fixed) -> Fixed {
  product = factor.times(@distance)
  if @is_before { term.sub(product) } else { term.add(product) }
}
