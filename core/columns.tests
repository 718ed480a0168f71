import random { Rng }
import /tests/helpers { empty_profile }

fn Columns.profile(self) -> Profile {
  var profile = empty_profile(@bins)
  @add_to(edit profile)
  profile
}

// The plain version finds each sample's place by multiplying. It's in units of 2^-32 of a bin.
fn plain_place(bins: BinCount, step: u64, start: u64, column: Int) -> Int {
  unit = i128(1) << (bin_shift(bins) - 32)
  offset = (i128(step) * column) % i128(whole_turn(bins))
  Int(offset / unit + i128(start) / unit) % (bins << 32)
}

// Returns a position that's often on an edge, or very near one.
fn any_position(edit rng: Rng, bins: BinCount) -> u64 {
  edge = i128(rng.below(bins)) << bin_shift(bins)
  past = i128(Int.wrap(rng.next()) >> (if rng.chance(0.5) { 0 } else { rng.below(64) }))
  u64((edge + past).floor_mod(i128(whole_turn(bins))))
}

test "columns agree with the plain version, however the rows move" (seed: u64) {
  var rng = random.new(seed)
  bins = rng.between(1, 1 << rng.between(0, 6))
  width = rng.between(1, 100)
  step = any_position(edit rng, bins) | 1
  var start = any_position(edit rng, bins)
  var columns = Columns.new(bins, width, step, start), expected = empty_profile(bins)
  for _ in 0..6 {
    places = List.filled_by(width, column => plain_place(bins, step, start, column))
    margin = u32.wrap(rng.next()) >> rng.between(1, 31)
    var found = List<Placed>(), near = List<Placed>()
    columns.find_near_edges(margin, edit found)
    for column, place in places {
      if min(u32.wrap(place), ~u32.wrap(place)) <= margin {
        near.push(Placed { column, bin: place >> 32 })
      }
    }

    expect found.sorted_by(placed => placed.column) == near

    samples = List.filled_by(width, _ => i16.wrap(rng.next()))
    cut = rng.between(0, width)
    for (from, to) in [(0, cut), (cut, width)] {
      columns.add(samples[from..to])
      for column in from..to {
        expected.sums[places[column] >> 32] += samples[column]
        expected.counts[places[column] >> 32] += 1
      }

      expect columns.profile() == expected
    }

    drift = (Int.wrap(rng.next()) >> (64 - bin_shift(bins))) >> rng.below(4)
    start = if rng.chance(0.2) {
      any_position(edit rng, bins)
    } else {
      u64((i128(start) + drift).floor_mod(i128(whole_turn(bins))))
    }

    columns.next_row(start)
  }
}

test "the widest row, with the most bins, is sorted" {
  columns = sorted_columns(max_column_bins, max_width, 0x1234_5678_9abc_def1)
  expect columns.map(column => column.depth).is_sorted()
  expect Set.of(columns.map(column => column.index)).size == max_width
}

// Fills the columns to their limits with one sample, all in one bin.
fn is_exact_when_full<T: Sample + Plain>(sample: T, width: Width, count: Int) -> Bool {
  row = List.filled(width, sample)
  var columns = Columns.new(2, width, 1, 0)
  columns.add(row)
  while columns.has_room() {
    columns.next_row(0)
    columns.add(row)
  }

  columns.profile() == Profile { sums: [i128(sample.widened()) * count, 0], counts: [count, 0] }
}

test "sums stay exact up to the limits on rows and samples" {
  set_time_limit(120s)
  expect is_exact_when_full(u16.max_value(), 1, max_rows)
  expect is_exact_when_full(i16.min_value(), 1, max_rows)
  expect is_exact_when_full(u16.max_value(), 4096, max_count)
  expect is_exact_when_full(i16.min_value(), 4096, max_count)
}

test "the limit on rows allows for the fullest that a bin can get" (seed: u64) {
  var rng = random.new(seed)
  bins = rng.between(1, 1 << rng.between(0, 4))
  width = rng.between(257, 1000)
  step = any_position(edit rng, bins) | 1
  start = any_position(edit rng, bins)
  var counts = List.filled(bins, 0)
  for column in 0..width { counts[plain_place(bins, step, start, column) >> 32] += 1 }
  row_limit = Columns.new(bins, width, step, 0).row_limit
  expect counts.all(count => count * row_limit <= max_count)
}
