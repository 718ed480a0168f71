// A *position* is a phase's fraction in units of 2^-shift of a bin. So its top bits are its bin,
// whatever the number of bins, with nothing to multiply.

import big
import ./fixed { Fixed }
import ./polynomial { factor_cancels, product_is_bounded }
import ./problem { max_bins }

pub type BinCount = Int where 1 <= it <= max_bins
pub type Shift = Int where 38 <= it <= 62

pub fn bin_shift(bins: BinCount) -> Shift { 63 - bins.bit_width() }

// The position of one whole turn. It's from 2^62 up to 2^63, so the sum of two positions fits.
pub fn whole_turn(bins: BinCount) -> u64 {
  claim 1 << 62 <= result < 1 << 63

  u64(bins) << bin_shift(bins)
}

// A *place* is a position in units of 2^-32 of a bin, rounded down.
pub spec fn place_of(position: u64, bins: BinCount) -> Int {
  Int(position >> (bin_shift(bins) - 32))
}

// No position is past the last bin.
pub proof fn is_in_a_bin(position: u64, bins: BinCount) {
  require position < whole_turn(bins)
  claim position >> bin_shift(bins) < bins
  claim position >> bin_shift(bins) == place_of(position, bins) / (1 << 32)
}

// Adds modulo a turn. Of the two candidates, the wrong one is always the larger.
pub inline fn add_positions(a: u64, b: u64, turn: u64) -> u64 {
  claim if a < turn and b < turn and turn <= 1 << 63 {
    result == if a + b < turn { a + b } else { a + b - turn }
  }

  sum = a +% b
  min(sum, sum -% turn)
}

pub inline fn sub_positions(a: u64, b: u64, turn: u64) -> u64 {
  claim if a < turn and b < turn and turn <= 1 << 63 {
    result == if a >= b { a - b } else { a + turn - b }
  }

  difference = a -% b
  min(difference, difference +% turn)
}

// In claims, an *unwrapped* position keeps its whole turns. This drops them.
pub spec fn wrapped(unwrapped: Int, turn: u64) -> u64 {
  opaque

  require turn > 0
  claim result < turn and unwrapped == result + unwrapped.floor_div(turn) * turn
  claim if 0 <= unwrapped < turn { result == unwrapped }

  u64(unwrapped.floor_mod(turn))
}

pub proof fn wrapped_sum(a: Int, b: Int, turn: u64) {
  require 0 < turn <= 1 << 63
  claim wrapped(a + b, turn) == add_positions(wrapped(a, turn), wrapped(b, turn), turn)
  claim wrapped(b, turn) == sub_positions(wrapped(a + b, turn), wrapped(a, turn), turn)
}

// The unwrapped position of a phase that's in units of 2^-128.
pub spec fn position_for(phase: Int, turn: u64) -> Int {
  opaque

  claim if turn <= 1 << 63 { 0 <= phase * turn - result * (1 << 128) <= 3 << 127 }

  proof product_is_bounded(phase.floor_mod(1 << 64), 1 << 64, turn, turn)

  (phase.floor_div(1 << 64) * turn).floor_div(1 << 64)
}

pub proof fn position_ignores_turns(phase: Int, fraction: Fixed, turn: u64) {
  require turn > 0, fraction.units() == phase.floor_mod(1 << 128)
  claim fraction.high.mul_high(turn) == wrapped(position_for(phase, turn), turn)

  spec turns = phase.floor_div(1 << 128)
  prove phase.floor_div(1 << 64) == turns * (1 << 64) + fraction.high
  product_is_bounded(fraction.high, (1 << 64) - 1, turn, turn)
  remainder_is_unique(fraction.high.mul_high(turn), turns, turn)
}

pub proof fn remainder_is_unique(remainder: Int, quotient: Int, divisor: Int) {
  require 0 <= remainder < divisor
  claim (remainder + quotient * divisor).floor_mod(divisor) == remainder
}

pub spec fn turns_in(unwrapped: Int, bins: BinCount) -> Int {
  unwrapped.floor_div(whole_turn(bins))
}

// The place of an unwrapped position, with its whole turns.
pub spec fn unwrapped_place(unwrapped: Int, bins: BinCount) -> Int {
  place_of(wrapped(unwrapped, whole_turn(bins)), bins)
    + turns_in(unwrapped, bins) * bins * (1 << 32)
}

// A position that's within `error` of a phase has a place that's as near, but for its rounding
// down.
pub proof fn place_is_near(unwrapped: Int, phase: Int, error: Int, bins: BinCount) {
  spec place = unwrapped_place(unwrapped, bins)
  spec turn = whole_turn(bins)

  require (phase - error) * turn <= unwrapped * (1 << 128) <= (phase + error) * turn

  claim place * (1 << 96) <= (phase + error) * bins
    and (phase - error) * bins < (place + 1) * (1 << 96)

  spec unit = 1 << (bin_shift(bins) - 32)
  place_rounds_down(wrapped(unwrapped, turn), bins)  // A place loses less than one `unit`.
  big.multiply_both_sides(turns_in(unwrapped, bins), Int(turn), bins * (1 << 32) * unit)
  factor_cancels(place * (1 << 96), (phase + error) * bins, unit)
}

proof fn place_rounds_down(position: u64, bins: BinCount) {
  spec unit = 1 << (bin_shift(bins) - 32)

  claim place_of(position, bins) * unit <= position < (place_of(position, bins) + 1) * unit
}
