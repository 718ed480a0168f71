// Adds samples into bins. The sums are exact integers, so their order can't change them.

// The sum and the count of the samples in each bin. Of n bins, bin i has the phases from i / n up
// to (i + 1) / n.
pub data Profile { sums: List<i128>, counts: List<Int> } where sums.size == counts.size

// Returns the mean of the samples in a bin, or none if it has none.
pub fn Profile.mean(self, bin: Size) -> F64? {
  require bin < @counts.size

  if @counts[bin] == 0 { none } else { F64(@sums[bin]) / F64(@counts[bin]) }
}

// Adds the profile of other samples, which has the same number of bins.
pub fn Profile.merge(edit self, other: Profile) {
  require other.sums.size == @sums.size

  for bin in 0..@sums.size {
    @sums[bin] += other.sums[bin]
    @counts[bin] += other.counts[bin]
  }
}

// A cell has a count in its top 16 bits and a sum below, so that one addition updates both. Each
// sample is raised by `bias` to keep that sum from going negative.
const count_shift = 48
const bias = 1 << 31
const full: u64 = 1 << 63

// Neighboring samples often share a bin. They take turns among its cells, so that one addition
// needn't wait for the last.
const cells_per_bin = 4

// A cell is emptied into `spilled` when it's full, long before its sum could reach its count.
pub type Tally { cells: List<[u64; cells_per_bin]>, spilled: Profile }

pub fn Tally.new(bins: Size) -> Tally {
  Tally {
    cells: List.filled(bins, [u64(0); cells_per_bin]),
    spilled: Profile { sums: List.filled(bins, i128(0)), counts: List.filled(bins, 0) },
  }
}

// An integer of up to 32 bits.
pub trait Sample {
  const is_narrow: Bool = true  // It has up to 16 bits.
  widened(self) -> i32
}

pub u8 is Sample {
  fn widened(self) -> i32 { self }
}

pub i8 is Sample {
  fn widened(self) -> i32 { self }
}

pub u16 is Sample {
  fn widened(self) -> i32 { self }
}

pub i16 is Sample {
  fn widened(self) -> i32 { self }
}

pub i32 is Sample {
  is_narrow = false
  fn widened(self) -> i32 { self }
}

// Adds `samples[i]` to the bin `bins[i]`, for each i.
pub fn Tally.add<T: Sample>(edit self, samples: [T], bins: [u32]) {
  require samples.size == bins.size

  scatter(samples, bins, edit @cells, edit @spilled)
}

fn scatter<T: Sample>(
  samples: [T],
  bins: [u32],
  edit cells: [[u64; cells_per_bin]],
  edit spilled: Profile,
) {
  require samples.size == bins.size

  var at: Size = 0
  while at + cells_per_bin <= samples.size {
    for k in 0..cells_per_bin {
      bin = bins[at + k]
      record(samples[at + k].widened(), bin, edit cells[bin][k], edit spilled)
    }

    at += cells_per_bin
  }

  for i in at..samples.size {
    record(samples[i].widened(), bins[i], edit cells[bins[i]][0], edit spilled)
  }
}

inline fn record(sample: i32, bin: u32, edit cell: u64, edit spilled: Profile) {
  cell = with_sample(cell, sample)
  if cell >= full {
    spilled.add_cell(bin, cell)
    cell = 0
  }
}

inline fn with_sample(cell: u64, sample: i32) -> u64 {
  claim if is_sound(cell) and cell < full {
    is_sound(result)
      and count_in(result) == count_in(cell) + 1
      and sum_in(result) == sum_in(cell) + sample
  }

  cell +% u64(Int(sample) + bias + (1 << count_shift))
}

// A cell's sum is no more than its count of samples could come to.
spec fn is_sound(cell: u64) -> Bool { sum_in(cell) <= count_in(cell) * (bias - 1) }

fn count_in(cell: u64) -> Int { Int(cell >> count_shift) }

fn sum_in(cell: u64) -> Int { Int(cell & ((1 << count_shift) - 1)) - count_in(cell) * bias }

fn Profile.add_cell(edit self, bin: Size, cell: u64) {
  @sums[bin] += sum_in(cell)
  @counts[bin] += count_in(cell)
}

// Counts a sample in the bin `to`, in place of the bin `from`.
pub fn Tally.move(edit self, sample: i32, from: Size, to: Size) {
  @spilled.sums[from] -= sample
  @spilled.counts[from] -= 1
  @spilled.sums[to] += sample
  @spilled.counts[to] += 1
}

// Lends the totals, to add samples that were counted elsewhere.
pub fn Tally.totals(self) -> edit Profile { @spilled }

pub fn Tally.profile(self) -> Profile {
  var profile = copy @spilled
  for bin, cells in @cells {
    for cell in cells { profile.add_cell(bin, cell) }
  }

  profile
}
