// Finds an arrival's turn, phase offset and frequency with two words in place of three.
//
// A model's reach is usually millions of years. Near its epoch, the count of turns needs far fewer
// than 64 bits, so 128 are enough for that and some 80 bits of fraction. An arrival only keeps a
// float's worth of the fraction, so the estimate nearly always settles what the full evaluation
// would give, to the last bit. Where it doesn't, it gives no answer.

import ./fixed { Fixed }

// An estimate covers a *window* of 2^33 seconds, which is 136 years on each side of the epoch.
const window_bits = 33
const half_window = 1 << (window_bits - 1)

// How many units an estimate can be from the full evaluation. Each step of Horner's rule loses
// under 4, and at least halves what was lost before. The full evaluation loses under 1 in all.
const max_error = 16.0

// What an arrival needs to know of the phase.
pub data Reading { turn: Int, phase_offset: F64, frequency: F64 }

// The coefficients of one power of `elapsed / window`. The phase's is in units of
// 2^-(64 + extra_bits) turns, and its slope's in units of 2^-64 turns per reach.
data Term { phase: i128, slope: i128 }

// With fewer, an estimate would seldom settle anything. With more, its error would be too small for
// `settled`.
type ExtraBits = Int where 8 <= it <= 48

pub type Estimator {
  terms: List<Term>,  // The highest power is first.
  extra_bits: ExtraBits,
  phase_error: F64,  // In units of 2^-64 turns
  per_reach: F64,
} where terms.size >= 2

// Takes the coefficients of a model whose reach is 2^scale seconds. Returns none if the model's
// count of turns grows too large within the window.
pub fn Estimator.new(coefficients: [Fixed], scale: Int) -> Estimator? {
  require coefficients.size >= 2

  narrowing = scale - window_bits
  if narrowing < 0 { return none }

  // This bounds each partial sum of Horner's rule, and is kept below 2^126 units. The model keeps
  // those of the slope below that too.
  var turns = 0.0
  for power, coefficient in coefficients {
    turns += coefficient.to_float().abs() * 0.5.powi(narrowing * power)
  }

  extra_bits = try ExtraBits.of(min(62 - (try turns.ceil().to_int()).bit_width(), 48))

  var terms = List<Term>()
  for power in reverse 0..coefficients.size {
    dropped = 64 + narrowing * power
    next = coefficients.get(power + 1) else Fixed { whole: 0 }
    terms.push(Term {
      phase: shifted_down(coefficients[power], dropped - extra_bits),
      slope: shifted_down(next.times_count(power + 1), dropped),
    })
  }

  Estimator {
    terms,
    extra_bits,
    phase_error: max_error * 0.5.powi(extra_bits),
    per_reach: 0.5.powi(scale),
  }
}

// Returns the number in units of 2^(bits - 128), rounded down. That has to fit.
fn shifted_down(number: Fixed, bits: Int) -> i128 {
  top = (i128(number.whole) << 64) + i128(number.high)
  if bits >= 64 {
    top >> min(bits - 64, 127)
  } else {
    (top << (64 - bits)) + i128(number.low >> bits)
  }
}

// Returns what the full evaluation gives at this many seconds from the epoch, if the estimate
// settles that, and the star is turning forward.
pub inline fn Estimator.read(self, elapsed: Fixed) -> Reading? {
  if not (-half_window <= elapsed.whole < half_window - 1) { return none }
  up = 64 - window_bits
  place = Words.of(
    (elapsed.whole << up) | Int(elapsed.high >> window_bits),
    (elapsed.high <<% up) | (elapsed.low >> window_bits),
  )

  // The highest power has no term in the slope, so that starts a step later.
  var phase = place.times(@terms[0].phase) + @terms[1].phase, slope = @terms[1].slope
  for term in @terms[2..] {
    phase = place.times(phase) + term.phase
    slope = place.times(slope) + term.slope
  }

  // The residual is the phase with its whole turns shifted out. Its words are complemented if it's
  // negative, as `Fixed.to_float` does.
  (high, low) = (high_word(phase), u64.wrap(phase))
  residual = (high <<% (64 - @extra_bits)) | Int(low >> @extra_bits)
  sign = residual >> 63
  size = try settled(residual ^ sign, (low <<% (64 - @extra_bits)) ^ u64.wrap(sign), @phase_error)

  if slope < 0 { return none }
  Reading {
    turn: (high >> @extra_bits) - sign,
    phase_offset: size * (F64(sign | 1) / word),
    frequency: (try settled(high_word(slope), u64.wrap(slope), min_doubt)) * @per_reach,
  }
}

const word = 18_446_744_073_709_551_616.0

inline fn high_word(number: i128) -> Int { Int.wrap(number >> 64) }

// The number `high * 2^64 + low`. Both words are signed, so their products need no corrections.
data Words { high: Int, low: Int }

inline fn Words.of(high: Int, low: u64) -> Words {
  Words { high: high + Int(low >> 63), low: Int.wrap(low) }
}

// Returns `self * number / 2^128`, to within 2.25, by leaving out the product of the low words.
inline fn Words.times(self, number: i128) -> i128 {
  other = Words.of(high_word(number), u64.wrap(number))
  crossed = high_word(i128(@high) * other.low) + high_word(i128(@low) * other.high)
  i128(@high) * other.high + crossed
}

// `settled` drops the 11 bits of a fraction that `Fixed.to_float` would round. This covers that,
// and `max_error` in the same word.
const min_doubt = 1.0 / F64(1 << 50)

// Returns what `Fixed.to_float` gives for `whole + fraction / 2^64`, if it would give the same for
// each number within `doubt` of that. It never falls as the fraction grows, so the two ends decide.
inline fn settled(whole: Int, fraction: u64, doubt: F64) -> F64? {
  middle = F64(Int(fraction >> 11)) / F64(1 << 53)
  (least, most) = (middle - doubt, middle + doubt)
  float = F64(whole) + least
  if least > 0.0 and most < 1.0 and float == F64(whole) + most { float } else { none }
}
