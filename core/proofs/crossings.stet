// Why the cells and their crossings come to each bin's exact total. None of this is built.
//
// A *slot* is an index into `crossings`, so bin b has the slots b and b + bins.

part of columns

pub spec fn Columns.is_valid(self, bins: Int) -> Bool {
  @bins == bins and @is_laid_out() and @is_in_range() and @has_totals()
}

spec fn Columns.is_laid_out(self) -> Bool {
  1 <= @sums.size <= max_width
    and @by_depth.size == @sums.size
    and @crossings.size == 2 * @bins
    and @start_bin < @bins
    and @first_carried <= @sums.size
    and @next_column <= @sums.size
    and @rows_done < @row_limit
    and @most_in_a_bin >= 0
    and @most_in_a_bin * @row_limit <= max_count
    and are_ranked(@by_depth, @ranks, @bins)
    and are_spread(@by_depth, @most_in_a_bin)
}

// Each column is there just once, at its rank.
spec fn are_ranked(columns: [Column], ranks: [Size], bins: Int) -> Bool {
  ranks.size == columns.size
    and (every index, rank in ranks { rank < columns.size and columns[rank].index == index })
    and every rank, column in columns {
      column.bin < bins and column.index < ranks.size and ranks[column.index] == rank
    }
}

spec fn are_spread(columns: [Column], most: Int) -> Bool {
  most >= columns.size or every bin: Int { 2 * columns.count(other => other.bin == bin) <= most }
}

// No sample is over 16 bits, so no column's sum is more than that for each of its samples.
spec fn Columns.is_in_range(self) -> Bool {
  (every entry in @entries { fits_16_bits(entry.sample) }) and every column, sum in @sums {
    count = @rows_done + Int(column < @next_column)
    -32_768 * count <= sum <= 65_535 * count
  }
}

spec fn Columns.has_totals(self) -> Bool {
  opaque

  every bin in 0..@bins { @has_total(bin) }
}

// A bin's total is the cells that left it or are still in it, and no row has overfilled it.
spec fn Columns.has_total(self, bin: Int) -> Bool {
  is_same_word(
    packed(total_of(@entries, bin, :count), total_of(@entries, bin, :sum)),
    @left(bin) + @left(bin + @bins) + packed(@held(@cells(:count), bin), @held(@cells(:sum), bin)),
  ) and total_of(@entries, bin, :count) <= @most_in_a_bin * @rows_done + @held(@this_row(), bin)
}

spec fn is_same_word(a: Int, b: Int) -> Bool { (a - b).floor_mod(1 << 64) == 0 }

spec fn packed(count: Int, sum: Int) -> Int { count * (1 << count_shift) + sum }

// Each column's count or sum so far.
spec fn Columns.cells(self, measure: Measure) -> [Int] {
  if measure is :count {
    counts_after(@rows_done, @next_column, @sums.size)
  } else {
    exactly(@sums)
  }
}

// Each column's count in this row alone.
spec fn Columns.this_row(self) -> [Int] { counts_after(0, @next_column, @sums.size) }

spec fn counts_after(rows: Int, columns: Int, width: Int) -> [Int] {
  opaque

  claim result.size == max(width, 0)
  claim every column, count in result { count == rows + Int(column < columns) }

  range_list(0, width).map(column => rows + Int(column < columns))
}

spec fn exactly(sums: [i32]) -> [Int] {
  opaque

  claim result.size == sums.size
  claim every column, sum in result { sum == sums[column] }

  sums.map(sum => Int(sum))
}

// The total of the first `count` columns that are in this bin when a row starts at 0.
spec fn up_to(columns: [Column], count: Int, cells: [Int], bin: Int) -> Int {
  decreases count
  claim if bin < 0 or count == 0 { result == 0 }

  if not (0 < count <= columns.size) { return 0 }
  last = columns[count - 1]
  up_to(columns, count - 1, cells, bin)
    + if last.bin == bin { cells.get(last.index) else 0 } else { 0 }
}

spec fn Columns.packed_up_to(self, count: Int, bin: Int) -> Int {
  packed(up_to(@by_depth, count, @cells(:count), bin), up_to(@by_depth, count, @cells(:sum), bin))
}

// The total of the columns that are in a slot now.
spec fn Columns.in_slot(self, cells: [Int], slot: Int) -> Int {
  up_to(@by_depth, @first_carried, cells, slot - @start_bin)
    + up_to(@by_depth, @by_depth.size, cells, slot - @start_bin - 1)
    - up_to(@by_depth, @first_carried, cells, slot - @start_bin - 1)
}

spec fn Columns.held(self, cells: [Int], bin: Int) -> Int {
  @in_slot(cells, bin) + @in_slot(cells, bin + @bins)
}

spec fn Columns.came_up(self, slot: Int) -> Int {
  if 0 < slot < @crossings.size { Int(@crossings[slot]) } else { 0 }
}

// The cells that have left a slot, less those that came in.
spec fn Columns.left(self, slot: Int) -> Int { @came_up(slot + 1) - @came_up(slot) }

// Says that `edges` has the crossings of the columns between `first_carried` and `at`.
spec fn Columns.has_noted(self, edges: [u64], at: Int) -> Bool {
  edges.size == @crossings.size - @start_bin - 1 and every bin, edge in edges {
    is_same_word(
      edge,
      Int(@crossings[@start_bin + 1 + bin])
        + @packed_up_to(@first_carried, bin)
        - @packed_up_to(at, bin),
    )
  }
}

// The bin that a column is in, in this row.
pub spec fn Columns.bin_of(self, column: Int) -> Int {
  rank = @ranks.get(column) else return 0
  placed = @by_depth.get(rank) else return 0
  slot = @start_bin + placed.bin + Int(rank >= @first_carried)
  if slot < @bins { slot } else { slot - @bins }
}

// The entries for the row's next samples.
pub spec fn Columns.entries_for<T: Sample>(self, samples: [T]) -> [Entry] {
  range_list(0, samples.size)
    .map(i => Entry { sample: samples[i].widened(), bin: @bin_of(@next_column + i) })
}

spec fn ranks_in(columns: [Column]) -> [Size] {
  require columns.size <= max_width

  range_list(0, columns.size)
    .map(index => Size(columns.find_where(column => column.index == index) else 0))
}

proof fn all_have_ranks(columns: [Column]) {
  require columns.size <= max_width, are_in_order(columns)
  require every column in columns { column.index < columns.size }
  claim are_ranked(columns, ranks_in(columns), max_column_bins)

  pigeonhole_in_range(columns, column => Int(column.index), 0, columns.size)
}

proof fn Columns.one_more_cell(self, rank: Int) {
  require @is_laid_out(), 0 <= rank < @by_depth.size

  spec column = @by_depth[rank]
  spec cell = packed(@rows_done + Int(column.index < @next_column), @sums[column.index])

  claim every bin: Int {
    @packed_up_to(rank + 1, bin)
      == @packed_up_to(rank, bin) + if bin == column.bin { cell } else { 0 }
  }
}

proof fn nothing_up_to(columns: [Column], count: Int, cells: [Int], bin: Int) {
  require (every cell in cells { cell == 0 }) or every column in columns { column.bin < bin }
  claim up_to(columns, count, cells, bin) == 0
}

proof fn Columns.holds_nothing(self, cells: [Int], slot: Int) {
  require every cell in cells { cell == 0 }
  claim @in_slot(cells, slot) == 0
}

proof fn Columns.starts_empty(self) {
  require @rows_done == 0, @next_column == 0, @entries.is_empty()
  require (every sum in @sums { sum == 0 }), every crossing in @crossings { crossing == 0 }
  claim @has_totals()

  prove every bin in 0..@bins { @has_total(bin) } by { @holds_nothing(@this_row(), bin) }
}

proof fn one_cell_changes(
  columns: [Column],
  count: Int,
  cells: [Int],
  bin: Int,
  rank: Int,
  change: Int,
) {
  require 0 <= rank < columns.size, 0 <= count <= columns.size, columns[rank].index < cells.size
  require every other, column in columns { other == rank or column.index != columns[rank].index }

  spec index = Int(columns[rank].index)

  claim up_to(columns, count, cells.with_item_at(index, cells[index] + change), bin)
    == up_to(columns, count, cells, bin)
      + if rank < count and columns[rank].bin == bin { change } else { 0 }
}

// Says that each cell from `from` on has gained one of the entries.
spec fn has_grown(
  before: [Int],
  after: [Int],
  from: Int,
  added: [Entry],
  measure: Measure,
) -> Bool {
  after.size == before.size and every column, cell in after {
    cell
      == before[column]
        + if from <= column < from + added.size {
          measure.of(added[column - from].sample)
        } else {
          0
        }
  }
}

proof fn Columns.held_grows(
  self,
  before: [Int],
  after: [Int],
  from: Int,
  added: [Entry],
  bin: Int,
  measure: Measure,
) {
  require @is_laid_out(),
    before.size == @sums.size,
    0 <= from <= before.size - added.size,
    0 <= bin < @bins
  require has_grown(before, after, from, added, measure)
  require every i, entry in added { entry.bin == @bin_of(from + i) }
  decreases added.size
  claim @held(after, bin) == @held(before, bin) + total_of(added, bin, measure)

  if not added.is_empty() {
    spec last = added.size - 1
    spec change = -measure.of(added[last].sample)
    spec rank = Int(@ranks[from + last])
    spec earlier = after.with_item_at(from + last, after[from + last] + change)
    @held_grows(before, earlier, from, added[..last], bin, measure)
    @slot_changes(after, bin, rank, change)
    @slot_changes(after, bin + @bins, rank, change)
  }
}

proof fn Columns.slot_changes(self, cells: [Int], slot: Int, rank: Int, change: Int) {
  require @is_laid_out(), cells.size == @sums.size, 0 <= rank < cells.size

  spec column = @by_depth[rank]
  spec is_there = slot == @start_bin + column.bin + Int(rank >= @first_carried)

  claim @in_slot(cells.with_item_at(column.index, cells[column.index] + change), slot)
    == @in_slot(cells, slot) + if is_there { change } else { 0 }

  one_cell_changes(@by_depth, @first_carried, cells, slot - @start_bin, rank, change)
  one_cell_changes(@by_depth, @by_depth.size, cells, slot - @start_bin - 1, rank, change)
  one_cell_changes(@by_depth, @first_carried, cells, slot - @start_bin - 1, rank, change)
}

proof fn Columns.adding_keeps_totals(self, after: Columns, added: [Entry]) {
  require @is_valid(@bins), after.next_column == @next_column + added.size <= @sums.size
  require identical(after, Columns {
    ..self,
    sums: after.sums,
    next_column: after.next_column,
    entries: proof_only(@entries + added),
  })

  require every i, entry in added {
    fits_16_bits(entry.sample) and entry.bin == @bin_of(@next_column + i)
  }

  require after.sums.size == @sums.size
  require every column, sum in after.sums {
    sum
      == if @next_column <= column < after.next_column {
        @sums[column] +% i32(added[column - @next_column].sample)
      } else {
        @sums[column]
      }
  }

  claim after.is_valid(@bins)

  // No sum has wrapped.
  prove has_grown(@cells(:sum), after.cells(:sum), @next_column, added, :sum)
  prove every bin in 0..@bins { after.has_total(bin) } by {
    prove @has_total(bin)
    @held_grows(@cells(:sum), after.cells(:sum), @next_column, added, bin, :sum)
    @held_grows(@cells(:count), after.cells(:count), @next_column, added, bin, :count)
    @held_grows(@this_row(), after.this_row(), @next_column, added, bin, :count)
  }
}

proof fn at_most_one_each(columns: [Column], from: Int, to: Int, cells: [Int], bin: Int) {
  require 0 <= from <= to <= columns.size, every cell in cells { 0 <= cell <= 1 }
  decreases to
  claim 0
    <= up_to(columns, to, cells, bin) - up_to(columns, from, cells, bin)
    <= min(to - from, columns[..to].count(other => other.bin == bin))

  if from < to { at_most_one_each(columns, from, to - 1, cells, bin) }
}

// Of two bins that are a turn apart, only one can have any columns.
proof fn Columns.few_in_a_part(self, from: Int, to: Int, bin: Int) {
  require @is_laid_out(), 0 <= from <= to <= @sums.size, -@bins <= bin < @bins

  spec row = @this_row()
  spec count = up_to(@by_depth, to, row, bin)
    - up_to(@by_depth, from, row, bin)
    + up_to(@by_depth, to, row, bin + @bins)
    - up_to(@by_depth, from, row, bin + @bins)

  claim count <= to - from and (@most_in_a_bin >= @sums.size or 2 * count <= @most_in_a_bin)

  if bin < 0 {
    at_most_one_each(@by_depth, from, to, row, bin + @bins)
  } else {
    at_most_one_each(@by_depth, from, to, row, bin)
    nothing_up_to(@by_depth, from, row, bin + @bins)
    nothing_up_to(@by_depth, to, row, bin + @bins)
  }
}

proof fn Columns.few_in_a_row(self, bin: Int) {
  require @is_laid_out(), 0 <= bin < @bins
  claim @held(@this_row(), bin) <= @most_in_a_bin

  @few_in_a_part(0, @first_carried, bin - @start_bin)
  @few_in_a_part(@first_carried, @by_depth.size, bin - @start_bin - 1)
}

proof fn Columns.ending_a_row_keeps_totals(self, after: Columns) {
  require @is_valid(@bins), @next_column == @sums.size, @rows_done + 2 <= @row_limit
  require identical(after, Columns { ..self, rows_done: @rows_done + 1, next_column: 0 })
  claim after.is_valid(@bins)

  prove after.cells(:count) == @cells(:count)
  prove every bin in 0..@bins { after.has_total(bin) } by {
    prove @has_total(bin)
    @few_in_a_row(bin)
    after.holds_nothing(after.this_row(), bin)
  }
}

// Carrying every column is the same as starting in the next bin, and carrying none.
spec fn Columns.is_renamed_as(self, next: Columns) -> Bool {
  @first_carried == 0 and identical(next, Columns {
    ..self,
    start_bin: (@start_bin + 1) % @bins,
    first_carried: @sums.size,
  })
}

proof fn Columns.renaming_moves_nothing(self, next: Columns, cells: [Int], bin: Int) {
  require @is_laid_out(), @is_renamed_as(next), 0 <= bin < @bins
  claim next.held(cells, bin) == @held(cells, bin)
}

proof fn Columns.renaming_keeps_totals(self, next: Columns) {
  require @is_laid_out(), @is_renamed_as(next)
  claim next.has_totals() == @has_totals()

  prove every bin in 0..@bins { next.has_total(bin) == @has_total(bin) } by {
    @renaming_moves_nothing(next, @cells(:count), bin)
  }
}

proof fn Columns.crossing_keeps_totals(self, after: Columns) {
  require @is_valid(@bins), @next_column == 0, after.first_carried <= @sums.size
  require identical(after, Columns {
    ..self,
    crossings: after.crossings,
    first_carried: after.first_carried,
  })

  require after.crossings.size == @crossings.size
  require every slot in 0..@start_bin + 1 { after.crossings[slot] == @crossings[slot] }
  require @has_noted(after.crossings[@start_bin + 1..], after.first_carried)
  claim after.is_valid(@bins)

  prove every slot in 0..2 * @bins + 1 {
    is_same_word(
      after.came_up(slot),
      @came_up(slot)
        + @packed_up_to(@first_carried, slot - @start_bin - 1)
        - @packed_up_to(after.first_carried, slot - @start_bin - 1),
    )
  }

  prove every bin in 0..@bins { after.has_total(bin) } by {
    @holds_nothing(@this_row(), bin)
    @holds_nothing(@this_row(), bin + @bins)
    after.holds_nothing(@this_row(), bin)
    after.holds_nothing(@this_row(), bin + @bins)
  }
}

proof fn sum_is_bounded(entries: [Entry], bin: Int) {
  require every entry in entries { fits_16_bits(entry.sample) }

  spec count = total_of(entries, bin, :count)

  claim count >= 0 and -32_768 * count <= total_of(entries, bin, :sum) <= 65_535 * count
}

// A bin's count and sum fit in their parts of a cell.
proof fn Columns.total_fits(self, bin: Int) {
  require @is_valid(@bins), 0 <= bin < @bins
  claim @has_total(bin) and 0 <= total_of(@entries, bin, :count) <= max_count
  claim -(1 << (count_shift - 1)) <= total_of(@entries, bin, :sum) < 1 << (count_shift - 1)

  @few_in_a_row(bin)
  sum_is_bounded(@entries, bin)
}
