// Adds samples into bins. The sums are exact integers, so their order can't change them.

import ./entries { Entry, Measure, one_more, total_of }

// The sum and the count of the samples in each bin. Of n bins, bin i has the phases from i / n up
// to (i + 1) / n.
pub data Profile { sums: List<i128>, counts: List<Int> } where sums.size == counts.size

internal spec fn Profile.total(self, bin: Int, measure: Measure) -> Int {
  require 0 <= bin < @counts.size

  if measure is :count { @counts[bin] } else { Int(@sums[bin]) }
}

// Returns the mean of the samples in a bin, or none if it has none.
pub fn Profile.mean(self, bin: Size) -> F64? {
  require bin < @counts.size

  if @counts[bin] == 0 { none } else { F64(@sums[bin]) / F64(@counts[bin]) }
}

// Adds the profile of other samples, which has the same number of bins.
pub fn Profile.merge(edit self, other: Profile) {
  require other.sums.size == @sums.size
  claim @sums.size == other.sums.size
  claim every bin in 0..@sums.size {
    @sums[bin] == (old @sums)[bin] + other.sums[bin]
      and @counts[bin] == (old @counts)[bin] + other.counts[bin]
  }

  for bin in 0..@sums.size {
    @sums[bin] += other.sums[bin]
    @counts[bin] += other.counts[bin]
  }
}

// A cell has a count in its top 16 bits and a sum below, so that one addition updates both. Each
// sample is raised by `bias` to keep that sum from going negative.
const count_shift = 48
const bias = 1 << 31
const full: u64 = 1 << 63

// Neighboring samples often share a bin. They take turns among its cells, so that one addition
// needn't wait for the last.
const cells_per_bin = 4

// A cell is emptied into `spilled` when it's full, long before its sum could reach its count.
pub type Tally { cells: List<[u64; cells_per_bin]>, spilled: Profile }
  claim are_sound(@cells)

spec fn are_sound(cells: [[u64; cells_per_bin]]) -> Bool {
  every bin in 0..cells.size {
    every k in 0..cells_per_bin { is_sound(cells[bin][k]) and cells[bin][k] < full }
  }
}

pub spec fn Tally.has_bins(self, bins: Int) -> Bool {
  @cells.size == bins and @spilled.counts.size == bins
}

pub spec fn Tally.total(self, bin: Int, measure: Measure) -> Int {
  require 0 <= bin < @cells.size, bin < @spilled.counts.size

  @spilled.total(bin, measure) + in_cells(@cells[bin], measure)
}

spec fn in_cells(cells: [u64; cells_per_bin], measure: Measure) -> Int {
  in_cell(cells[0], measure)
    + in_cell(cells[1], measure)
    + in_cell(cells[2], measure)
    + in_cell(cells[3], measure)
}

spec fn in_cell(cell: u64, measure: Measure) -> Int {
  if measure is :count { count_in(cell) } else { sum_in(cell) }
}

pub spec fn paired<T: Sample>(samples: [T], bins: [u32]) -> [Entry] {
  require samples.size == bins.size

  range_list(0, bins.size).map(i => Entry { sample: samples[i].widened(), bin: bins[i] })
}

pub fn Tally.new(bins: Size) -> Tally {
  claim result.has_bins(bins)
  claim every bin in 0..bins {
    every measure: Measure { result.total(bin, measure) == 0 }
  }

  Tally {
    cells: List.filled(bins, [u64(0); cells_per_bin]),
    spilled: Profile { sums: List.filled(bins, i128(0)), counts: List.filled(bins, 0) },
  }
}

// An integer of up to 32 bits.
pub trait Sample {
  const is_narrow: Bool = true  // It has up to 16 bits.
  widened(self) -> i32
    claim if Self.is_narrow { fits_16_bits(result) }
}

pub spec fn fits_16_bits(sample: Int) -> Bool { -32_768 <= sample <= 65_535 }

pub u8 is Sample {
  fn widened(self) -> i32 {
    claim result == self

    self
  }
}

pub i8 is Sample {
  fn widened(self) -> i32 {
    claim result == self

    self
  }
}

pub u16 is Sample {
  fn widened(self) -> i32 {
    claim result == self

    self
  }
}

pub i16 is Sample {
  fn widened(self) -> i32 {
    claim result == self

    self
  }
}

pub i32 is Sample {
  is_narrow = false
  fn widened(self) -> i32 {
    claim result == self

    self
  }
}

// Adds `samples[i]` to the bin `bins[i]`, for each i.
internal fn Tally.add<T: Sample>(edit self, samples: [T], bins: [u32]) {
  require samples.size == bins.size
  proved require @has_bins(@cells.size)
  claim @has_bins(old @cells.size)
  claim every bin in 0..@cells.size {
    every measure: Measure {
      @total(bin, measure)
        == (old self).total(bin, measure) + total_of(paired(samples, bins), bin, measure)
    }
  }

  scatter(samples, bins, edit @cells, edit @spilled)
}

fn scatter<T: Sample>(
  samples: [T],
  bins: [u32],
  edit cells: [[u64; cells_per_bin]],
  edit spilled: Profile,
) {
  require samples.size == bins.size
  proved require are_sound(cells), spilled.counts.size == cells.size

  spec entries = paired(samples, bins)

  claim are_sound(cells) and has_gained(cells, spilled, old cells, old spilled, entries)

  var at: Size = 0
  while at + cells_per_bin <= samples.size {
    invariant at <= samples.size and are_sound(cells)
    invariant has_gained(cells, spilled, old cells, old spilled, entries[..at])

    for k in 0..cells_per_bin {
      invariant are_sound(cells)
      invariant has_gained(cells, spilled, old cells, old spilled, entries[..at + k])

      bin = bins[at + k]
      record(samples[at + k].widened(), bin, edit cells[bin][k], edit spilled)
      proof one_more(entries, at + k)
    }

    at += cells_per_bin
  }

  for i in at..samples.size {
    invariant are_sound(cells)
    invariant has_gained(cells, spilled, old cells, old spilled, entries[..i])

    record(samples[i].widened(), bins[i], edit cells[bins[i]][0], edit spilled)
    proof one_more(entries, i)
  }
}

// Says that some cells and what they spilled hold `entries` more than they did before.
spec fn has_gained(
  cells: [[u64; cells_per_bin]],
  spilled: Profile,
  cells_before: [[u64; cells_per_bin]],
  spilled_before: Profile,
  entries: [Entry],
) -> Bool {
  cells_before.size == cells.size
    and spilled.counts.size == cells.size
    and spilled_before.counts.size == cells.size
    and every bin in 0..cells.size {
      every measure: Measure {
        spilled.total(bin, measure) + in_cells(cells[bin], measure)
          == spilled_before.total(bin, measure)
            + in_cells(cells_before[bin], measure)
            + total_of(entries, bin, measure)
      }
    }
}

inline fn record(sample: i32, bin: u32, edit cell: u64, edit spilled: Profile) {
  proved require is_sound(cell), cell < full
  claim is_sound(cell) and cell < full and spilled.counts.size == old spilled.counts.size
  claim every other in 0..spilled.counts.size {
    every measure: Measure {
      spilled.total(other, measure) - (old spilled).total(other, measure)
        == if other == bin {
          in_cell(old cell, measure) + measure.of(sample) - in_cell(cell, measure)
        } else {
          0
        }
    }
  }

  cell = with_sample(cell, sample)
  if cell >= full {
    spilled.add_cell(bin, cell)
    cell = 0
  }
}

inline fn with_sample(cell: u64, sample: i32) -> u64 {
  claim if is_sound(cell) and cell < full {
    is_sound(result)
      and count_in(result) == count_in(cell) + 1
      and sum_in(result) == sum_in(cell) + sample
  }

  cell +% u64(Int(sample) + bias + (1 << count_shift))
}

// A cell's sum is no more than its count of samples could come to.
spec fn is_sound(cell: u64) -> Bool { sum_in(cell) <= count_in(cell) * (bias - 1) }

fn count_in(cell: u64) -> Int { Int(cell >> count_shift) }

fn sum_in(cell: u64) -> Int { Int(cell & ((1 << count_shift) - 1)) - count_in(cell) * bias }

fn Profile.add_cell(edit self, bin: Size, cell: u64) {
  @sums[bin] += sum_in(cell)
  @counts[bin] += count_in(cell)
}

// Counts a sample in the bin `to`, in place of the bin `from`.
internal fn Tally.move(edit self, sample: i32, from: Size, to: Size) {
  proved require @has_bins(@cells.size)
  claim @has_bins(old @cells.size)
  claim every bin in 0..@cells.size {
    every measure: Measure {
      @total(bin, measure) - (old self).total(bin, measure)
        == Entry { sample, bin: to }.share(bin, measure)
          - Entry { sample, bin: from }.share(bin, measure)
    }
  }

  @spilled.sums[from] -= sample
  @spilled.counts[from] -= 1
  @spilled.sums[to] += sample
  @spilled.counts[to] += 1
}

// Lends the totals, to add samples that were counted elsewhere.
pub fn Tally.totals(self) -> edit Profile { @spilled }

internal fn Tally.profile(self) -> Profile {
  proved require @has_bins(@cells.size)
  claim result.counts.size == @cells.size
  claim every bin in 0..@cells.size {
    every measure: Measure { result.total(bin, measure) == @total(bin, measure) }
  }

  var profile = copy @spilled
  for bin, cells in @cells {
    for cell in cells { profile.add_cell(bin, cell) }
  }

  profile
}
