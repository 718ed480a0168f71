// Folds samples in rows that span nearly a whole number of turns, into just the bins that stepping
// through them one by one would give.
//
// Rows restart from direct evaluation. The phase at the start of each row is then stepped by the
// finite differences of a cubic, and the phase along a row by a fixed difference. That's less exact
// than the Stepper, but by a known *margin*. A sample that's further than that from any edge is in
// the right bin. The few others are *borderline*, and the caller has to check them.
//
// The margin, in turns, after n samples:
// - The Stepper's own error, whose spare part covers all the rounding here.
// - The cubic strays by at most r^4 / 24 times the fourth difference between rows, after r rows.
// - The true step changes by at most n times the second difference, for each of a row's steps.
//
// Once rows have begun, their methods take the Stepper only so that their claims can name it.

part proofs/rows

import big
import ./columns { Columns, Placed, Width, has_column, max_column_bins, max_rows, max_width }
import ./entries { Entry, Measure, total_of }
import ./fixed { Fixed }
import ./polynomial { factor_cancels, magnitude, product_is_bounded }
import ./positions {
  BinCount, bin_shift, place_is_near, position_for, turns_in, whole_turn, wrapped,
}
import ./stepper { Cubic, Stepper, cubic_error, max_error }
import ./tables { fourth_power, fourth_powers_rise }
import ./tally { Profile, Sample }

// Rows restart within this many samples, which is as far ahead as the differences are bounded.
const max_samples = 1 << 25

// What things cost, in units of folding one sample on its own. These only affect speed.
const sample_cost = 0.06
const wide_sample_cost = 0.085  // If the columns' sums don't fit in the nearest cache
const max_cached_width = 8192
const row_cost = 30.0
const crossing_cost = 0.8
const column_cost = 3  // To sort it at the start, and add it up at the end
const bin_cost = 3
const check_cost = 40           // To check one borderline sample
const likely_samples = 1 << 23  // How many are expected to share the cost of a restart

pub data Layout {
  width: Width,
  step: u64,      // From one sample's position to the next
  second: Fixed,  // A bound on the phase's second difference between samples
  fourth: Fixed,  // And on its fourth difference between rows
  restart_cost: Int,
}

// Returns the cheapest layout for rows that begin at sample `first`, or none if no rows would pay.
pub fn Layout.best(stepper: Stepper, first: Int) -> Layout? {
  claim if result is some(layout) { layout.is_for(stepper, first) }

  if stepper.bins > max_column_bins or stepper.samples_in_reach - first < 4 { return none }
  step = stepper.step_after(first) | 1
  second = try stepper.max_difference(2, first, max_samples)
  bin_size = F64(u64(1) << bin_shift(stepper.bins))

  // Euclid's algorithm finds each count of steps that comes nearer to a whole number of turns than
  // any smaller one does. It misses by `miss`. A row is one of those counts, or a multiple of one.
  var best: Width? = none, least_cost = 0.75
  var count = 1, miss = step, last_count = 0, last_miss = whole_turn(stepper.bins)
  while count <= max_width {
    var width = count
    while width <= max_width and 4 * width <= stepper.samples_in_reach - first {
      drift = F64(miss) / bin_size * F64(width / count)
      cost = cost_of_a_sample(width, drift, stepper.bins, second.to_float())
      if cost < least_cost { (best, least_cost) = (width, cost) }
      width *= 2
    }

    if miss == 0 or last_miss / miss > max_width { break }
    (count, last_count) = (last_count + count * Int(last_miss / miss), count)
    (miss, last_miss) = (last_miss % miss, miss)
  }

  width = try best
  fourth = try stepper.max_difference(4, first, max_samples, stride: width)
  Layout { width, step, second, fourth, restart_cost: restart_cost(width, stepper.bins) }
}

// `drift` is how many bins the columns move in each row.
fn cost_of_a_sample(width: Width, drift: F64, bins: Int, second: F64) -> F64 {
  // Rows last until their limits, or until their borderline samples have cost as much as a restart.
  restart = F64(restart_cost(width, bins))
  checks_over_n_squared = F64(bins) * F64(width) * second
  samples = min(
    F64(min(likely_samples, max_rows * width)),
    (restart / F64(check_cost) / checks_over_n_squared).sqrt(),
  )

  (if width <= max_cached_width { sample_cost } else { wide_sample_cost })
    + row_cost / F64(width)
    + crossing_cost * drift
    + restart / samples
    + F64(check_cost) * checks_over_n_squared * samples
}

fn restart_cost(width: Size, bins: Int) -> Int { column_cost * width + bin_cost * bins + 2000 }

pub type Rows {
  columns: Columns,
  layout: Layout,
  bins: BinCount,
  first: Int,
  row_start: Int,  // The number of this row's first sample
  cubic: Cubic,
  // The columns of this row that are still to be checked. The next is last.
  borderline: List<Placed> = [],
  checks_left: Int,
}
  claim @columns.is_valid(@bins) and @columns.width() == @layout.width

// Begins at sample `first`. Returns none if too many samples would be borderline.
internal fn Rows.new(stepper: Stepper, first: Int, layout: Layout) -> Rows? {
  proved require first >= 0, layout.is_for(stepper, first)
  claim if result is some(rows) {
    rows.entries().is_empty()
      and rows.next_sample() == first
      and rows.is_sure_from(stepper, first)
      and rows.has_room()
  }

  cubic = stepper.cubic(first, stride: layout.width)
  start = cubic.position(whole_turn(stepper.bins))
  var rows = Rows {
    columns: Columns.new(stepper.bins, layout.width, layout.step, start),
    layout,
    bins: stepper.bins,
    first,
    row_start: first,
    cubic,
    checks_left: layout.restart_cost / check_cost,
  }

  if rows.find_borderline(stepper) { rows } else { none }
}

// Returns false if the row has more borderline samples than are worth checking.
fn Rows.find_borderline(edit self, stepper: Stepper) -> Bool {
  proved require @follows(stepper), @borderline.is_empty()
  claim identical(self, Rows { ..old self, borderline: @borderline, checks_left: @checks_left })
  claim if result { @is_sure_from(stepper, @row_start) }

  margin = @margin() else return false
  prove every column in 0..@layout.width {
    @columns.is_near_an_edge(column, margin) or @is_right(stepper, column)
  } by {
    @clear_column_is_right(stepper, column, margin)
  }

  @columns.find_near_edges(margin, edit @borderline)
  @checks_left -= @borderline.size
  if @checks_left < 0 { return false }
  if @borderline.size > 1 { put_first_last(edit @borderline) }
  true
}

fn put_first_last(edit found: [Placed]) {
  proved require found.all_distinct(placed => placed.column)
  claim are_falling(found)
  claim every placed in found { (old found).has(placed) }
  claim every placed in old found { has_column(found, placed.column) }

  found.sort_by_int(placed => -placed.column)
}

// Returns this row's margin in units of 2^-32 of a bin, or none if it's half a bin or more.
inline fn Rows.margin(self) -> u32? {
  claim if result is some(margin) { @is_margin(margin) }

  rows = @columns.rows_done + 1
  along = @layout.second.times_count(rows * @layout.width * @layout.width)
  turns = along.add(cubic_error(@layout.fourth, rows)).add(max_error)
  if turns.whole != 0 { return none }

  // The 4 is for this rounding down, and that of the depths.
  units = turns.high.mul_high(u64(@bins) << 32) + 4
  if units >= 1 << 31 { return none }
  proof @margin_covers(turns, Int(units))
  u32(units)
}

// Folds samples of up to 16 bits until the row is full, and returns how many.
internal fn Rows.add<T: Sample>(edit self, samples: [T], stepper: Stepper) -> Size {
  spec first = (old self).next_sample()

  proved require T.is_narrow, @is_sure_from(stepper, first), @has_room()
  claim min(samples.size, 1) <= result <= samples.size and @next_sample() == first + result
  claim @is_sure_from(stepper, first)
  claim @entries() == (old self).entries() + @entries_for(samples[..result], first)

  count = min(samples.size, @layout.width - @columns.next_column)
  @columns.add(samples[..count])
  count
}

// A sample's number, and the bin that it was counted in.
pub data Borderline { sample: Int, bin: Size }

// Returns the next borderline sample of those that have been added. The caller has dealt with those
// before number `from`.
internal inline fn Rows.pop_borderline(
  edit self,
  stepper: Stepper,
  from: ProofOnly<Int>,
) -> Borderline? {
  proved require @is_sure_from(stepper, from), from <= @next_sample()
  claim @has_same_samples(old self)
  claim if result is some(borderline) {
    from <= borderline.sample < @next_sample()
      and borderline.bin == @bin_of(borderline.sample)
      and @are_right(stepper, from, borderline.sample)
      and @is_sure_from(stepper, borderline.sample + 1)
  } else {
    @are_right(stepper, from, @next_sample()) and @is_sure_from(stepper, @next_sample())
  }

  Placed { column, bin } = try @borderline.last()
  if column >= @columns.next_column { return none }
  _ = @borderline.pop()
  Borderline { sample: @row_start + column, bin }
}

// Begins another row if this one is full. Returns false if it's time to restart instead.
internal fn Rows.go_on(edit self, stepper: Stepper) -> Bool {
  proved require @is_sure_from(stepper, @next_sample())
  claim @entries() == (old self).entries()
  claim @next_sample() == (old self).next_sample()
  claim if result { @is_sure_from(stepper, @next_sample()) and @has_room() }

  if @columns.next_column < @layout.width { return true }
  if not @columns.has_room() or @row_start - @first + 2 * @layout.width > max_samples {
    return false
  }

  @next_row(stepper)
  @find_borderline(stepper)
}

inline fn Rows.next_row(edit self, stepper: Stepper) {
  proved require @follows(stepper), @row_start - @first + 2 * @layout.width <= max_samples
  claim identical(self, Rows {
    ..old self,
    row_start: old @row_start + @layout.width,
    cubic: @cubic,
    columns: @columns,
  })

  claim @entries() == (old self).entries() and @next_sample() == @row_start and @follows(stepper)

  @row_start += @layout.width
  @cubic.advance()
  @columns.next_row(@cubic.position(whole_turn(@bins)))
}

pub fn Rows.add_to(self, edit profile: Profile) {
  claim profile.counts.size == old profile.counts.size
  claim every bin in 0..profile.counts.size {
    every measure: Measure {
      profile.total(bin, measure)
        == (old profile).total(bin, measure) + total_of(@entries(), bin, measure)
    }
  }

  @columns.add_to(edit profile)
}

// Says whether these rows have saved well over what they cost to set up, and to check.
pub fn Rows.have_paid(self) -> Bool { @row_start - @first >= 3 * @layout.restart_cost }
