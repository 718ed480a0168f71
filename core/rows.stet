// Folds samples in rows that span nearly a whole number of turns, into just the bins that stepping
// through them one by one would give.
//
// Rows restart from direct evaluation. The phase at the start of each row is then stepped by the
// finite differences of a cubic, and the phase along a row by a fixed difference. That's less exact
// than the Stepper, but by a known *margin*. A sample that's further than that from any edge is in
// the right bin. The few others are *doubtful*, and the caller has to check them.
//
// The margin, in turns, after n samples:
// - The Stepper's own error, whose spare part covers all the rounding here.
// - The cubic strays by at most n^4 / 24 times the phase's fourth derivative.
// - The true difference changes by at most n times the second derivative, for each of a row's
//   steps.

import ./columns { Columns, Placed, Width, max_column_bins, max_rows, max_width }
import ./positions { BinCount, bin_shift, whole_turn }
import ./stepper { Cubic, Stepper, max_error }
import ./tally { Profile, Sample }

// Rows restart within this many samples, which is as far ahead as the derivatives are bounded.
const max_samples = 1 << 25

// What things cost, in units of folding one sample on its own. These only affect speed.
const sample_cost = 0.06
const wide_sample_cost = 0.085  // If the columns' sums don't fit in the nearest cache
const max_cached_width = 8192
const row_cost = 30.0
const crossing_cost = 0.8
const column_cost = 3  // To sort it at the start, and add it up at the end
const bin_cost = 3
const doubt_cost = 40
const likely_samples = 1 << 23  // How many are expected to share the cost of a restart

pub data Layout {
  width: Width,
  step: u64,  // From one sample's position to the next
  // Bounds on the phase's second and fourth derivatives, in turns and samples.
  second: F64,
  fourth: F64,
  restart_cost: Int,
}

// Returns the cheapest layout for rows that begin at sample `first`, or none if no rows would pay.
pub fn Layout.best(stepper: Stepper, first: Int) -> Layout? {
  if stepper.bins > max_column_bins or stepper.samples_in_reach - first < 4 { return none }
  step = stepper.step_after(first) | 1
  second = stepper.derivative_bound(2, first, max_samples)
  bin_size = F64(u64(1) << bin_shift(stepper.bins))

  // Euclid's algorithm finds each count of steps that comes nearer to a whole number of turns than
  // any smaller one does. It misses by `miss`. A row is one of those counts, or a multiple of one.
  var best: Width? = none, least_cost = 0.75
  var count = 1, miss = step, last_count = 0, last_miss = whole_turn(stepper.bins)
  while count <= max_width {
    var width = count
    while width <= max_width and 4 * width <= stepper.samples_in_reach - first {
      drift = F64(miss) / bin_size * F64(width / count)
      cost = cost_of_a_sample(width, drift, stepper.bins, second)
      if cost < least_cost { (best, least_cost) = (width, cost) }
      width *= 2
    }

    if miss == 0 or last_miss / miss > max_width { break }
    (count, last_count) = (last_count + count * Int(last_miss / miss), count)
    (miss, last_miss) = (last_miss % miss, miss)
  }

  width = try best
  fourth = stepper.derivative_bound(4, first, max_samples)
  Layout { width, step, second, fourth, restart_cost: restart_cost(width, stepper.bins) }
}

// `drift` is how many bins the columns move in each row.
fn cost_of_a_sample(width: Width, drift: F64, bins: Int, second: F64) -> F64 {
  // Rows last until their limits, or until their doubtful samples have cost as much as a restart.
  restart = F64(restart_cost(width, bins))
  doubts_over_n_squared = F64(bins) * F64(width) * second
  samples = min(
    F64(min(likely_samples, max_rows * width)),
    (restart / F64(doubt_cost) / doubts_over_n_squared).sqrt(),
  )

  (if width <= max_cached_width { sample_cost } else { wide_sample_cost })
    + row_cost / F64(width)
    + crossing_cost * drift
    + restart / samples
    + F64(doubt_cost) * doubts_over_n_squared * samples
}

fn restart_cost(width: Size, bins: Int) -> Int { column_cost * width + bin_cost * bins + 2000 }

pub type Rows {
  columns: Columns,
  layout: Layout,
  bins: BinCount,
  first: Int,
  row_start: Int,  // The number of this row's first sample
  cubic: Cubic,
  // The columns of this row that are still to be checked. The next is last.
  doubtful: List<Placed> = [],
  doubts_left: Int,
}
  claim @columns.is_valid(@bins)

// Begins at sample `first`. Returns none if too many samples would be doubtful.
pub fn Rows.new(stepper: Stepper, first: Int, layout: Layout) -> Rows? {
  cubic = stepper.cubic(first, stride: layout.width)
  start = cubic.position(whole_turn(stepper.bins))
  var rows = Rows {
    columns: Columns.new(stepper.bins, layout.width, layout.step, start),
    layout,
    bins: stepper.bins,
    first,
    row_start: first,
    cubic,
    doubts_left: layout.restart_cost / doubt_cost,
  }

  if rows.find_doubtful() { rows } else { none }
}

// Returns false if the row has more doubtful samples than are worth checking.
fn Rows.find_doubtful(edit self) -> Bool {
  width = F64(@layout.width)
  samples = F64(@row_start - @first) + width
  strayed = @layout.second * samples * width + @layout.fourth * samples.powi(4) / 24.0

  // In units of 2^-32 of a bin. The 1.01 is for the floats' rounding, and the 3 for the depths'.
  units = (max_error + 1.01 * strayed) * F64(@bins << 32) + 3.0
  margin = units.to_int(0, (1 << 31) - 1) else return false

  @columns.find_near_edges(u32(margin), edit @doubtful)
  @doubts_left -= @doubtful.size
  if @doubts_left < 0 { return false }
  if @doubtful.size > 1 { @doubtful.sort_by_int(placed => -placed.column) }
  true
}

// Folds samples of up to 16 bits until the row is full, and returns how many.
pub fn Rows.add<T: Sample>(edit self, samples: [T]) -> Size {
  proved require T.is_narrow

  count = min(samples.size, @layout.width - @columns.next_column)
  @columns.add(samples[..count])
  count
}

// A sample's number, and the bin that it was counted in.
pub data Doubtful { sample: Int, bin: Size }

// Returns the next doubtful sample of those that have been added.
pub inline fn Rows.pop_doubtful(edit self) -> Doubtful? {
  Placed { column, bin } = try @doubtful.last()
  if column >= @columns.next_column { return none }
  _ = @doubtful.pop()
  Doubtful { sample: @row_start + column, bin }
}

// Begins another row if this one is full. Returns false if it's time to restart instead.
pub fn Rows.go_on(edit self) -> Bool {
  if @columns.next_column < @layout.width { return true }
  if not @columns.has_room() or @row_start - @first + 2 * @layout.width > max_samples {
    return false
  }

  @row_start += @layout.width
  @cubic.advance()
  @columns.next_row(@cubic.position(whole_turn(@bins)))
  @find_doubtful()
}

pub fn Rows.add_to(self, edit profile: Profile) { @columns.add_to(edit profile) }

// Says whether these rows have saved well over what they cost to set up, and to check.
pub fn Rows.have_paid(self) -> Bool { @row_start - @first >= 3 * @layout.restart_cost }
