// Adds up rows of samples column by column, and works out each bin's total from the few moments
// when a column changes its bin.
//
// In each row, column c is at the position `start + c * step`. If a row spans nearly a whole number
// of turns, `start` hardly moves from one row to the next, so most columns stay in their bins, and
// the row is added with vector instructions. All columns move together, so they always reach the
// edges of their bins in the same order, and only the next in that order has to be looked at.
//
// A column's *cell* is its count and its sum so far, in one word. When a column crosses an edge,
// its cell is noted there. A bin's total is the cells that left it or are still in it, less those
// that came in. Cells are added modulo 2^64, which loses nothing, since that total fits.

part proofs/columns, proofs/crossings

import ./entries { Entry, Measure, one_more, total_of }
import ./positions {
  BinCount, Shift, add_positions, bin_shift, is_in_a_bin, place_of, sub_positions, whole_turn,
  wrapped, wrapped_sum,
}
import ./tally { Profile, Sample, fits_16_bits }

// A Column numbers itself and its bin in 16 bits. Rows that used all 16 would be no faster.
pub const max_width = 1 << 15
pub const max_column_bins = 1 << 16
pub type Width = Int where 1 <= it <= max_width

// Samples here have up to 16 bits. So this many rows keep a column's sum within an i32, and this
// many samples keep a bin's within the 40 bits that a cell has for it.
pub const max_rows = 1 << 15
const max_count = 1 << 23
const count_shift = 40
pub type RowCount = Int where 0 <= it <= max_rows

// Where a column is in a row that starts at position 0: its bin, and 32 bits of how far into it.
data Column { depth: u32, index: u16, bin: u16 }

pub type Columns {
  bins: BinCount,
  sums: List<i32>,
  by_depth: List<Column>,
  // The cells that have come up into each bin, less those that have gone back down. Each bin is
  // here twice, so that a sum of two bins needs no remainder.
  crossings: List<u64>,
  // Where the row starts.
  start_bin: Size = 0,
  start_depth: u32 = 0,
  // The columns from here on in `by_depth` are so deep that `start_depth` carries them into the
  // next bin.
  first_carried: Size,
  pub readonly rows_done: RowCount = 0,
  row_limit: RowCount,
  pub readonly next_column: Size = 0,
  // Each sample so far, and the bin that its column was in.
  pub readonly entries: ProofOnly<List<Entry>> = proof_only([]),
  // Where each column is in `by_depth`.
  ranks: ProofOnly<List<Size>>,
  most_in_a_bin: ProofOnly<Int>,
  pub readonly step: ProofOnly<u64>,
}
  claim are_in_order(@by_depth) and are_stepped(@by_depth, @bins, @step)

// `step` and `start` are positions. The step has to be odd, so that no two columns tie.
pub fn Columns.new(bins: BinCount, width: Width, step: u64, start: u64) -> Columns {
  require bins <= max_column_bins, step % 2 == 1, step < whole_turn(bins), start < whole_turn(bins)
  claim result.is_valid(bins) and result.width() == width
  claim result.next_column == 0 and result.entries.is_empty()
  claim result.rows_done == 0 and result.step == step and result.starts_at(start)

  by_depth = sorted_columns(bins, width, step)
  (start_bin, start_depth) = bin_and_depth(start, bins)

  // Wherever a row starts, a bin's columns are from just two of the bins that they begin in.
  var counts = List.filled(bins, 0)
  for rank, column in by_depth {
    invariant every bin in 0..bins {
      counts[bin] == by_depth[..rank].count(other => other.bin == bin)
    }

    counts[column.bin] += 1
  }

  most_in_a_bin = min(width, 2 * (counts.max() else panic("there's a bin")))

  proof all_have_ranks(by_depth)
  columns = Columns {
    bins,
    sums: List.filled(width, i32(0)),
    crossings: List.filled(2 * bins, u64(0)),
    start_bin,
    start_depth,
    first_carried: by_depth.partition_point(column => column.depth <= ~start_depth),
    ranks: proof_only(ranks_in(by_depth)),
    by_depth,
    row_limit: min(max_rows, max_count / most_in_a_bin),
    most_in_a_bin: proof_only(most_in_a_bin),
    step: proof_only(step),
  }

  proof columns.starts_empty()
  columns
}

inline fn bin_and_depth(position: u64, bins: BinCount) -> (Size, u32) {
  claim (result.0 << 32) + result.1 == place_of(position, bins)
  claim if position < whole_turn(bins) { result.0 < bins }

  top = position >> (bin_shift(bins) - 32)
  (Int(top >> 32), u32.wrap(top))
}

// By the three-distance theorem, the next deeper column is always `shallowest` columns later, or
// `deepest` earlier, or both. Those two are the columns of least and most depth, apart from
// column 0. The proofs don't rest on that theorem, since the order is checked as it's made.
fn sorted_columns(bins: BinCount, width: Width, step: u64) -> List<Column> {
  proved require step < whole_turn(bins)
  claim result.size == width and are_in_order(result) and are_stepped(result, bins, step)

  turn = whole_turn(bins)
  in_bin = (u64(1) << bin_shift(bins)) - 1
  var shallowest = 1, shallowest_at = step, deepest = 1, deepest_at = step
  while shallowest + deepest < width {
    decreases width - shallowest - deepest
    invariant shallowest >= 1 and shallowest_at == position_of(shallowest, step, turn)
    invariant deepest >= 1 and deepest_at == position_of(deepest, step, turn)

    both_at = add_positions(shallowest_at, deepest_at, turn)
    proof positions_add(shallowest, deepest, step, turn)
    if both_at & in_bin < shallowest_at & in_bin {
      (shallowest, shallowest_at) = (shallowest + deepest, both_at)
    } else {
      (deepest, deepest_at) = (shallowest + deepest, both_at)
    }
  }

  back = sub_positions(0, deepest_at, turn)
  both = add_positions(shallowest_at, back, turn)
  proof positions_add(deepest, -deepest, step, turn)
  proof positions_add(shallowest, -deepest, step, turn)

  var columns = List.filled(width, Column { depth: 0, index: 0, bin: 0 })
  var index = 0, position: u64 = 0, last_depth = -1
  for rank, edit column in columns {
    invariant position == position_of(index, step, turn)
    invariant are_in_order(columns[..rank])
    invariant every i in 0..rank {
      columns[i].index < width
        and columns[i].is_stepped(bins, step)
        and position_of(columns[i].index, step, turn) & in_bin <= last_depth
        and columns[i].depth <= last_depth >> (bin_shift(bins) - 32)
    }

    if index >= width or Int(position & in_bin) <= last_depth {
      panic("each column is deeper than the last")
    }

    proof depths_keep_order(last_depth, position, bin_shift(bins))
    last_depth = Int(position & in_bin)
    (bin, depth) = bin_and_depth(position, bins)
    column = Column { depth, index: u16(index), bin: u16(bin) }

    goes_on = index < deepest
    goes_back = index >= width - shallowest
    index += (if goes_on { shallowest } else { 0 }) - (if goes_back { deepest } else { 0 })
    move = if not goes_back { shallowest_at } else if goes_on { both } else { back }
    spec hop = (if goes_on { shallowest } else { 0 }) - (if goes_back { deepest } else { 0 })
    proof positions_add(index - hop, hop, step, turn)
    position = add_positions(position, move, turn)
  }

  columns
}

pub fn Columns.width(self) -> Size { @sums.size }

// Adds samples of up to 16 bits to the row, which has to have room for them.
internal fn Columns.add<T: Sample>(edit self, samples: [T]) {
  require samples.size <= @width() - @next_column
  proved require T.is_narrow, @is_valid(@bins)
  claim @is_valid(@bins) and @next_column == old @next_column + samples.size
  claim @entries == old @entries + (old self).entries_for(samples)
  claim identical(self, Columns {
    ..old self,
    sums: @sums,
    next_column: @next_column,
    entries: proof_only(@entries),
  })

  claim @width() == (old self).width()

  spec before = self
  spec added = @entries_for(samples)
  head = (-@next_column).floor_mod(lanes)
  add_each(samples, edit @sums[@next_column..@next_column + samples.size], head)
  @next_column += samples.size
  @entries = proof_only(@entries + added)
  proof before.adding_keeps_totals(self, added)
}

// One AVX-512 vector of sums, which is also a cache line.
const lanes = 16

// Samples usually come from far away in memory, so they're asked for this many ahead.
const look_ahead = 2048

// The first `head` sums are added separately, so that each vector after them fills one cache line.
// The additions can't wrap within `max_rows`, as `Columns.add` proves.
simd fn add_each<T: Sample>(samples: [T], edit sums: [i32], head: Size) {
  require sums.size == samples.size, head < lanes
  claim has_added(samples, sums, old sums, samples.size)

  if samples.size < 2 * lanes {
    for i, sample in samples { sums[i] = sums[i] +% sample.widened() }
    return
  }

  add_lanes(samples, edit sums, 0, k => k < i32(head))
  var at = head
  while at + 2 * lanes <= samples.size {
    invariant at <= samples.size and has_added(samples, sums, old sums, at)

    samples.prefetch(at + look_ahead)
    add_lanes(samples, edit sums, at, _ => true)
    add_lanes(samples, edit sums, at + lanes, _ => true)
    at += 2 * lanes
  }

  samples.prefetch(at + look_ahead)
  if at + lanes <= samples.size {
    add_lanes(samples, edit sums, at, _ => true)
    at += lanes
  }

  last = samples.size - lanes
  add_lanes(samples, edit sums, last, k => k >= i32(at - last))
}

inline fn add_lanes<T: Sample>(
  samples: [T],
  edit sums: [i32],
  at: Size,
  is_wanted: fn(i32) -> Bool,
) {
  require sums.size == samples.size, at + lanes <= samples.size
  claim every i in 0..sums.size {
    sums[i]
      == if at <= i < at + lanes and is_wanted(i32(i - at)) {
        (old sums)[i] +% samples[i].widened()
      } else {
        (old sums)[i]
      }
  }

  var row = [i32(0); lanes]
  for k in 0..lanes { row[k] = samples[at + k].widened() }
  for k in 0..lanes {
    row[k] = sums[at + k] +% (if is_wanted(i32(k)) { row[k] } else { 0 })
  }

  for k in 0..lanes { sums[at + k] = row[k] }
}

// Says whether the limits on a cell leave room for a row after this one.
pub fn Columns.has_room(self) -> Bool { @rows_done + 2 <= @row_limit }

// Ends a row that's full, and begins one at the position `start`.
internal fn Columns.next_row(edit self, start: u64) {
  require @next_column == @width(), @has_room(), start < whole_turn(@bins)
  proved require @is_valid(@bins)
  claim @is_valid(old @bins) and @width() == (old self).width()
  claim @next_column == 0 and @entries == old @entries
  claim @rows_done == old @rows_done + 1 and @step == old @step and @starts_at(start)

  spec full = self
  @rows_done += 1
  @next_column = 0
  proof full.ending_a_row_keeps_totals(self)
  (bin, depth) = bin_and_depth(start, @bins)

  // Either way around gives the same totals, so this takes the shorter.
  ahead = if bin >= @start_bin { bin - @start_bin } else { bin + @bins - @start_bin }
  if ahead <= @bins / 2 {
    for moved in 0..ahead {
      invariant @start_bin == old @start_bin + moved or @start_bin == old @start_bin + moved - @bins
      invariant @is_valid(old @bins)

      @carry_deeper_than(-1)
      spec before = self
      (@start_bin, @first_carried) = ((@start_bin + 1) % @bins, @width())
      proof before.renaming_keeps_totals(self)
    }
  } else {
    for moved in 0..@bins - ahead {
      invariant @start_bin == old @start_bin - moved or @start_bin == old @start_bin - moved + @bins
      invariant @is_valid(old @bins)

      @carry_deeper_than(u32.max_value())
      spec before = self
      (@start_bin, @first_carried) = ((@start_bin + @bins - 1) % @bins, 0)
      proof @renaming_keeps_totals(before)
    }
  }

  @start_depth = depth
  @carry_deeper_than(~depth)
}

// Moves columns across their edges, until just those that are deeper than `limit` are carried.
fn Columns.carry_deeper_than(edit self, limit: Int) {
  proved require @is_valid(@bins), @next_column == 0
  claim @is_valid(@bins) and @carries_past(limit)
  claim identical(self, Columns {
    ..old self,
    crossings: @crossings,
    first_carried: @first_carried,
  })

  spec before = self
  edit edges = @crossings[@start_bin + 1..]
  sums = @sums[..]
  by_depth = @by_depth[..]
  count = u64(@rows_done) << count_shift
  var at = @first_carried
  while at > 0 and by_depth[at - 1].depth > limit {
    // Each column that has crossed so far has its cell noted at its edge.
    invariant at <= by_depth.size and before.has_noted(edges, at)

    at -= 1
    proof before.one_more_cell(at)
    column = by_depth[at]
    edges[column.bin] = edges[column.bin] +% (count +% u64.wrap(sums[column.index]))
  }

  while at < by_depth.size and by_depth[at].depth <= limit {
    // The same goes for those that cross back.
    invariant at <= by_depth.size and before.has_noted(edges, at)

    column = by_depth[at]
    edges[column.bin] = edges[column.bin] -% (count +% u64.wrap(sums[column.index]))
    at += 1
  }

  @first_carried = at
  proof before.crossing_keeps_totals(self)
}

inline fn Columns.bin_at(self, rank: Size) -> Size {
  bin = @start_bin + @by_depth[rank].bin + Int(rank >= @first_carried)
  if bin < @bins { bin } else { bin - @bins }
}

// A column of the row, and the bin that it's in.
pub data Placed { column: Size, bin: Size }

// Adds to `found` each column that's within `margin` of an edge of its bin, in units of 2^-32 of a
// bin. A column's depth is less than 2 units short of its exact one.
internal fn Columns.find_near_edges(self, margin: u32, edit found: List<Placed>) {
  require margin < 1 << 31
  proved require @is_valid(@bins), @carries_past(~@start_depth), found.is_empty()
  claim @has_placed(found)
  claim every column in 0..@width() {
    if @is_near_an_edge(column, margin) { has_column(found, column) }
  }

  @find_just_past(margin, edit found)
  spec shallow = found.size
  @find_just_short(margin, edit found)
  proof @found_each_once(found, shallow, found.size - shallow)
}

// The columns that were carried last are just past an edge.
inline fn Columns.find_just_past(self, margin: u32, edit found: List<Placed>) {
  proved require @is_laid_out(), @carries_past(~@start_depth), found.is_empty()
  claim @has_found(found, found.size, 0)
  claim every column in 0..@width() {
    (@depth_of(column) <= margin) == (@order_of(column) < found.size)
  }

  var rank = @first_carried
  for count in 0..@width() {
    invariant rank <= @width() and (rank == @first_carried + count or rank == @rank_at(count))
    invariant every column in 0..@width() {
      @order_of(column) >= count or @depth_of(column) <= margin
    }

    if rank == @width() { rank = 0 }
    if @by_depth[rank].depth +% @start_depth > margin { break }
    found.push(Placed { column: @by_depth[rank].index, bin: @bin_at(rank) })
    rank += 1
  }
}

// The next columns to be carried are just short of an edge.
inline fn Columns.find_just_short(self, margin: u32, edit found: List<Placed>) {
  spec shallow = old found.size

  proved require @is_laid_out(),
    @carries_past(~@start_depth),
    margin < 1 << 31,
    @has_found(found, shallow, 0)
  proved require every column in 0..@width() {
    @order_of(column) >= shallow or @depth_of(column) <= margin
  }

  claim found.size >= shallow and @has_found(found, shallow, found.size - shallow)
  claim every column in 0..@width() {
    ~@depth_of(column) > margin or @order_of(column) >= @width() - (found.size - shallow)
  }

  var rank = @first_carried
  for count in 0..@width() {
    invariant rank == @rank_at(@width() - count)

    // `found` has the shallow columns, and then the `count` deepest.
    invariant @has_found(found, shallow, count)

    rank = (if rank == 0 { @width() } else { rank }) - 1
    if ~(@by_depth[rank].depth +% @start_depth) > margin { break }
    found.push(Placed { column: @by_depth[rank].index, bin: @bin_at(rank) })
  }
}

// Adds all the samples so far to a profile.
internal fn Columns.add_to(self, edit profile: Profile) {
  require profile.counts.size == @bins
  proved require @is_valid(@bins)
  claim profile.counts.size == @bins
  claim every bin in 0..@bins {
    every measure: Measure {
      profile.total(bin, measure)
        == (old profile).total(bin, measure) + total_of(@entries, bin, measure)
    }
  }

  totals = @packed_totals()
  for bin in 0..@bins {
    invariant every other in 0..@bins {
      every measure: Measure {
        profile.total(other, measure) - (old profile).total(other, measure)
          == if other < bin { total_of(@entries, other, measure) } else { 0 }
      }
    }

    proof @total_fits(bin)
    (count, sum) = unpacked(totals[bin] +% totals[bin + @bins])
    prove count == total_of(@entries, bin, :count) and sum == total_of(@entries, bin, :sum)
    profile.sums[bin] += sum
    profile.counts[bin] += count
  }
}

// Returns a cell's count and its sum.
inline fn unpacked(cell: u64) -> (Int, Int) {
  claim 0 <= result.0 < 1 << (64 - count_shift)
  claim -(1 << (count_shift - 1)) <= result.1 < 1 << (count_shift - 1)
  claim is_same_word(cell, packed(result.0, result.1))

  sum = Int.wrap(cell <<% (64 - count_shift)) >> (64 - count_shift)
  (Int((cell -% u64.wrap(sum)) >> count_shift), sum)
}

// Each bin is here twice, as in `crossings`. Nothing ever comes up into the first.
fn Columns.packed_totals(self) -> List<u64> {
  proved require @is_laid_out()
  claim result.size == 2 * @bins
  claim every slot, total in result {
    is_same_word(
      total,
      @left(slot) + packed(@in_slot(@cells(:count), slot), @in_slot(@cells(:sum), slot)),
    )
  }

  var totals = List.filled(2 * @bins, u64(0))
  for bin in 1..2 * @bins {
    invariant every slot in 0..bin - 1 { is_same_word(totals[slot], @left(slot)) }
    invariant is_same_word(totals[bin - 1], -@came_up(bin - 1))

    totals[bin - 1] = totals[bin - 1] +% @crossings[bin]
    totals[bin] = 0 -% @crossings[bin]
  }

  @add_cells(0, @first_carried, edit totals[@start_bin..])
  prove every slot, total in totals {
    is_same_word(total, @left(slot) + @packed_up_to(@first_carried, slot - @start_bin))
  }

  @add_cells(@first_carried, @width(), edit totals[@start_bin + 1..])
  totals
}

// Adds the cells of the columns in `by_depth[from..to]`.
fn Columns.add_cells(self, from: Size, to: Size, edit totals: [u64]) {
  proved require @is_laid_out()
  claim every bin, total in totals {
    is_same_word(total, Int((old totals)[bin]) + @packed_up_to(to, bin) - @packed_up_to(from, bin))
  }

  sums = @sums[..]
  (rows_done, next_column) = (@rows_done, @next_column)
  for column in @by_depth[from..to] {
    count = u64(rows_done + Int(column.index < next_column)) << count_shift
    totals[column.bin] = totals[column.bin] +% (count +% u64.wrap(sums[column.index]))
  }
}
