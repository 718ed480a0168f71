// A *position* is a phase's fraction in units of 2^-shift of a bin. So its top bits are its bin,
// whatever the number of bins, with nothing to multiply.

import ./problem { max_bins }

pub type BinCount = Int where 1 <= it <= max_bins
pub type Shift = Int where 38 <= it <= 62

pub fn bin_shift(bins: BinCount) -> Shift { 63 - bins.bit_width() }

// The position of one whole turn. It's from 2^62 up to 2^63, so the sum of two positions fits.
pub fn whole_turn(bins: BinCount) -> u64 {
  claim 1 << 62 <= result < 1 << 63

  u64(bins) << bin_shift(bins)
}

// A *place* is a position in units of 2^-32 of a bin, rounded down.
pub spec fn place_of(position: u64, bins: BinCount) -> Int {
  Int(position >> (bin_shift(bins) - 32))
}

// No position is past the last bin.
pub proof fn is_in_a_bin(position: u64, bins: BinCount) {
  require position < whole_turn(bins)
  claim position >> bin_shift(bins) < bins
  claim position >> bin_shift(bins) == place_of(position, bins) / (1 << 32)
}

// Adds modulo a turn. Of the two candidates, the wrong one is always the larger.
pub inline fn add_positions(a: u64, b: u64, turn: u64) -> u64 {
  claim if a < turn and b < turn and turn <= 1 << 63 {
    result == if a + b < turn { a + b } else { a + b - turn }
  }

  sum = a +% b
  min(sum, sum -% turn)
}

pub inline fn sub_positions(a: u64, b: u64, turn: u64) -> u64 {
  claim if a < turn and b < turn and turn <= 1 << 63 {
    result == if a >= b { a - b } else { a + turn - b }
  }

  difference = a -% b
  min(difference, difference +% turn)
}
