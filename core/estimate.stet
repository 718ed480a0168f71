// Finds an arrival's turn, phase offset and frequency with two words in place of three.
//
// A model's reach is usually millions of years. Near its epoch, the count of turns needs far fewer
// than 64 bits, so 128 are enough for that and some 80 bits of fraction. An arrival only keeps a
// float's worth of the fraction, so the estimate nearly always settles what the full evaluation
// would give, to the last bit. Where it doesn't, it gives no answer.

part proofs/estimate

import big
import ./fixed { Fixed, word_splits }
import ./polynomial {
  horner, horner_slope, magnitude, of_reach, product_is_bounded, rounded_product,
}

// An estimate covers a *window* of 2^33 seconds, which is 136 years on each side of the epoch.
const window_bits = 33
const half_window = 1 << (window_bits - 1)

// How many of its own units an estimate can be from the full evaluation. Each step of Horner's rule
// adds under 4 to that, and at least halves what there was before.
const max_error = 8

// `settled` reads a word as a float between 0 and 1. That keeps this many of its top bits, so it
// moves in *notches* of 2^-53.
const float_bits = 53
const dropped_bits = 64 - float_bits
const notches_in_one = 1 << float_bits

// The fewest notches that a margin can have. With this many, over half of it is left however the
// floats round, as `is_clear_of_ends` proves. So a margin has to be twice its error.
const min_margin = 8

// A notch is 2^11 of the slope's units, so the smallest margin covers both its error and the bits
// that are dropped.
const slope_margin = F64(min_margin) / F64(notches_in_one)

// Returns twice the phase's error, in notches of the word that follows its residual.
inline fn phase_notches(extra_bits: ExtraBits) -> Int {
  (2 * max_error) << (float_bits - extra_bits)
}

// What an arrival needs to know of the phase.
pub data Reading {
  turn: Int,
  residual: Int,  // The phase less `turn`, in units of 2^-64 turns, rounded down
  slope: Int,     // In turns per reach, rounded down
  phase_offset: F64,
  frequency: F64,
}

// The phase and the slope are in units of 2^-128. This says nothing of the floats.
pub spec fn Reading.is_of(self, phase: Int, slope: Int) -> Bool {
  @turn * (1 << 64) + @residual == phase.floor_div(1 << 64) and @slope == slope.floor_div(1 << 128)
}

// The coefficients of one power of `elapsed / window`. The phase's is in units of
// 2^-(64 + extra_bits) turns, and its slope's in units of 2^-64 turns per reach.
data Term { phase: i128, slope: i128 }

// With fewer, an estimate would seldom settle anything. With more, its margin would be too small
// for `settled`.
type ExtraBits = Int where 8 <= it <= 48

pub type Estimator {
  terms: List<Term>,  // The highest power is first.
  extra_bits: ExtraBits,
  phase_margin: F64,  // In units of 2^-64 turns
  per_reach: F64,
  // The model's own
  coefficients: ProofOnly<List<Fixed>>,
  scale: ProofOnly<Int>,
} where terms.size >= 2
  claim window_bits <= @scale <= 64 and @terms.size == @coefficients.size and have_room(@terms)
  claim are_for(@terms, @coefficients, @scale - window_bits, @extra_bits)
  claim @phase_margin == F64(phase_notches(@extra_bits)) / F64(notches_in_one)

pub spec fn Estimator.is_for(self, coefficients: [Fixed], scale: Int) -> Bool {
  @coefficients == coefficients and @scale == scale
}

// Takes the coefficients of a model whose reach is 2^scale seconds. Returns none if the model's
// count of turns grows too large within the window.
pub fn Estimator.new(coefficients: [Fixed], scale: Int) -> Estimator? {
  require coefficients.size >= 2, scale <= 64
  claim if result is some(estimator) { estimator.is_for(coefficients, scale) }

  narrowing = scale - window_bits
  if narrowing < 0 { return none }

  // This bounds each partial sum of Horner's rule, and is kept below 2^126 units. The model keeps
  // those of the slope below that too.
  var turns = 0.0
  for power, coefficient in coefficients {
    turns += coefficient.to_float().abs() * 0.5.powi(narrowing * power)
  }

  extra_bits = try ExtraBits.of(min(62 - (try turns.ceil().to_int()).bit_width(), 48))

  var terms = List<Term>()
  for power in reverse 0..coefficients.size {
    invariant terms.size == coefficients.size - power
    invariant every i, term in terms {
      term.is_for(coefficients, coefficients.size - 1 - i, narrowing, extra_bits)
    }

    dropped = 64 + narrowing * power
    next = coefficients.get(power + 1) else Fixed { whole: 0 }
    terms.push(Term {
      phase: try shifted_down(coefficients[power], dropped - extra_bits),
      slope: try shifted_down(next.times_count(power + 1), dropped),
    })
  }

  if not leave_room(terms) { return none }
  Estimator {
    terms,
    extra_bits,
    phase_margin: F64(phase_notches(extra_bits)) / F64(notches_in_one),
    per_reach: 0.5.powi(scale),
    coefficients: proof_only(coefficients),
    scale: proof_only(scale),
  }
}

// Returns the number in units of 2^(bits - 128), rounded down, or none if that doesn't fit.
fn shifted_down(number: Fixed, bits: Size) -> i128? {
  claim if result is some(units) {
    is_rounded_down(Int(units), number.units(), big.power(2, bits))
  }

  number.to_units().shr(bits).to_i128()
}

// No sum of terms has a high word above this, so none overflows.
const max_high_word = 3 << 61

// Checks what the floats that chose `extra_bits` were meant to ensure.
fn leave_room(terms: [Term]) -> Bool {
  claim if result { have_room(terms) }

  var phases: i128 = 0, slopes: i128 = 0
  for term in terms {
    phases += words_in(term.phase)
    slopes += words_in(term.slope)
  }

  phases <= max_high_word and slopes <= max_high_word
}

// The most that adding a term, with some rounding, can move a high word.
fn words_in(term: i128) -> i128 { max(term >> 64, -(term >> 64)) + 2 }

// Returns what the full evaluation gives at this many seconds from the epoch, if the estimate
// settles that, and the star is turning forward.
pub inline fn Estimator.read(self, elapsed: Fixed) -> Reading? {
  spec phase_in_full = @phase_in_full(elapsed, 0)
  spec slope_in_full = @slope_in_full(elapsed, 0)

  claim never panics
  claim if result is some(reading) {
    reading.is_of(phase_in_full, slope_in_full) and slope_in_full > 1 << 64
  }

  if not (-half_window <= elapsed.whole < half_window - 1) { return none }
  (phase, slope) = @evaluate(elapsed)

  // The residual's words are complemented if it's negative, as `Fixed.to_float` does.
  (turn, residual, rest) = split(phase, @extra_bits)
  sign = residual >> 63
  size = try settled(residual ^ sign, rest ^ u64.wrap(sign), @phase_margin)
  proof is_clear_of_ends(rest ^ u64.wrap(sign), phase_notches(@extra_bits))
  proof flips_or_keeps(rest, sign)

  if slope < 0 { return none }
  turns_per_reach = try settled(high_word(slope), u64.wrap(slope), slope_margin)
  proof is_clear_of_ends(u64.wrap(slope), min_margin)
  Reading {
    turn,
    residual,
    slope: high_word(slope),
    phase_offset: size * (F64(sign | 1) / word),
    frequency: turns_per_reach * @per_reach,
  }
}

// Estimates the phase and its slope, at a time in the window.
inline fn Estimator.evaluate(self, elapsed: Fixed) -> (i128, i128) {
  proved require -half_window <= elapsed.whole < half_window - 1
  claim never panics
  claim is_close(Int(result.0), @phase_in_full(elapsed, 0), 1 << (64 - @extra_bits))
  claim is_close(Int(result.1), @slope_in_full(elapsed, 0), 1 << 64)

  place = place_in_window(elapsed)

  // The highest power has no term in the slope, so that starts a step later.
  proof @starts_close(elapsed)
  product = place.times(@terms[0].phase)
  proof @stays_close(elapsed, 1, Int(@terms[0].phase), 0, Int(product), 0)
  var phase = product + @terms[1].phase, slope = @terms[1].slope
  for i, term in @terms[2..] {
    // Both sums are close to the full evaluation's, after as many terms.
    invariant @has_followed(elapsed, i + 2, Int(phase), Int(slope))

    (phase_product, slope_product) = (place.times(phase), place.times(slope))
    proof @stays_close(
      elapsed,
      i + 2,
      Int(phase),
      Int(slope),
      Int(phase_product),
      Int(slope_product),
    )
    phase = phase_product + term.phase
    slope = slope_product + term.slope
  }

  proof @ends_close(elapsed, Int(phase), Int(slope))
  (phase, slope)
}

// Returns `elapsed / window`, in units of 2^-128.
inline fn place_in_window(elapsed: Fixed) -> Words {
  proved require -half_window <= elapsed.whole < half_window - 1
  claim never panics
  claim result.value() == elapsed.units().floor_div(1 << window_bits)

  up = 64 - window_bits
  Words.of(
    (elapsed.whole << up) | Int(elapsed.high >> window_bits),
    (elapsed.high <<% up) | (elapsed.low >> window_bits),
  )
}

// Splits a phase into the nearest turn, and the two words of its residual.
inline fn split(phase: i128, extra_bits: ExtraBits) -> (Int, Int, u64) {
  claim never panics
  claim (result.0 * (1 << 64) + result.1) * (1 << 64) + result.2
    == Int(phase) * (1 << (64 - extra_bits))

  (high, low) = (high_word(phase), u64.wrap(phase))
  residual = (high <<% (64 - extra_bits)) | Int(low >> extra_bits)
  proof word_splits(low, extra_bits)
  prove residual == (high <<% (64 - extra_bits)) + Int(low >> extra_bits)
  prove ((high >> extra_bits) - (residual >> 63)) * (1 << 64) + (high <<% (64 - extra_bits))
    == high * (1 << (64 - extra_bits))
  ((high >> extra_bits) - (residual >> 63), residual, low <<% (64 - extra_bits))
}

const word = 18_446_744_073_709_551_616.0

inline fn high_word(number: i128) -> Int { Int.wrap(number >> 64) }

// The number `high * 2^64 + low`. Both words are signed, so their products need no corrections.
data Words { high: Int, low: Int }

spec fn Words.value(self) -> Int { @high * (1 << 64) + @low }

inline fn Words.of(high: Int, low: u64) -> Words {
  claim result.value() == high * (1 << 64) + low

  Words { high: high + Int(low >> 63), low: Int.wrap(low) }
}

// Returns `self * number / 2^128`, to within 2.25, by leaving out the product of the low words.
inline fn Words.times(self, number: i128) -> i128 {
  proved require is_small(Int(number))
  claim never panics
  claim is_product(Int(result), @value(), Int(number))

  other = Words.of(high_word(number), u64.wrap(number))
  crossed = high_word(i128(@high) * other.low) + high_word(i128(@low) * other.high)
  prove 0 <= @high * other.low + @low * other.high - crossed * (1 << 64) < 1 << 65
  proof Parts {
    high: @high * other.high,
    middle: @high * other.low + @low * other.high,
    low: @low * other.low,
  }.lose_little(Int(crossed))

  i128(@high) * other.high + crossed
}

// Returns what `Fixed.to_float` gives for `whole + fraction / 2^64`, if it would give the same for
// each number within `margin` of that. It never falls as the fraction grows, so the two ends
// decide.
inline fn settled(whole: Int, fraction: u64, margin: F64) -> F64? {
  claim if result is not none { is_clear(fraction, margin) }

  middle = F64(Int(fraction >> dropped_bits)) / F64(notches_in_one)
  (least, most) = (middle - margin, middle + margin)
  float = F64(whole) + least
  if least > 0.0 and most < 1.0 and float == F64(whole) + most { float } else { none }
}
