// Why Columns count each sample once, and why their sums never wrap. None of this is built.

part of columns

// The position of a column, in a row that starts at 0.
spec fn position_of(index: Int, step: u64, turn: u64) -> u64 {
  require turn > 0

  wrapped(index * step, turn)
}

proof fn positions_add(a: Int, b: Int, step: u64, turn: u64) {
  require 0 < turn <= 1 << 63

  spec sum = Int(position_of(a, step, turn)) + position_of(b, step, turn)

  claim position_of(a + b, step, turn) == if sum < turn { sum } else { sum - turn }

  wrapped_sum(a * step, b * step, turn)
}

proof fn depths_keep_order(last_depth: Int, position: u64, shift: Shift) {
  spec exact = Int(position & ((u64(1) << shift) - 1))

  require -1 <= last_depth < 1 << 62

  claim u32.wrap(position >> (shift - 32)) == exact >> (shift - 32)
  claim if last_depth < exact { last_depth >> (shift - 32) <= exact >> (shift - 32) }
}

spec fn Column.is_stepped(self, bins: BinCount, step: u64) -> Bool {
  @bin < bins
    and (Int(@bin) << 32) + @depth == place_of(position_of(@index, step, whole_turn(bins)), bins)
}

spec fn are_stepped(columns: [Column], bins: BinCount, step: u64) -> Bool {
  every column in columns {
    column.index < columns.size and column.is_stepped(bins, step)
  }
}

// No column is there twice, and none is deeper than a later one.
spec fn are_in_order(columns: [Column]) -> Bool {
  every j in 0..columns.size {
    every i in 0..j {
      columns[i].index != columns[j].index and columns[i].depth <= columns[j].depth
    }
  }
}

spec fn has_added<T: Sample>(samples: [T], sums: [i32], before: [i32], count: Int) -> Bool {
  sums.size == samples.size and before.size == samples.size and every i in 0..sums.size {
    sums[i] == if i < count { before[i] +% samples[i].widened() } else { before[i] }
  }
}

// Says that just the columns that are deeper than `limit` are carried.
spec fn Columns.carries_past(self, limit: Int) -> Bool {
  every rank, column in @by_depth { (rank >= @first_carried) == (column.depth > limit) }
}

pub spec fn Columns.starts_at(self, start: u64) -> Bool {
  (@start_bin << 32) + @start_depth == place_of(start, @bins) and @carries_past(~@start_depth)
}

// How far a column is into its bin, in this row.
pub spec fn Columns.depth_of(self, column: Int) -> u32 {
  rank = @ranks.get(column) else return 0
  placed = @by_depth.get(rank) else return 0
  placed.depth +% @start_depth
}

pub spec fn Columns.is_near_an_edge(self, column: Int, margin: Int) -> Bool {
  @depth_of(column) <= margin or ~@depth_of(column) <= margin
}

// A column's bin and depth are those of the row's start and its own steps, modulo a turn.
pub proof fn Columns.column_is_placed(self, column: Int, start: u64, bins: BinCount) {
  require @is_valid(bins), @starts_at(start), 0 <= column < @width()

  spec place = (@bin_of(column) << 32) + @depth_of(column)
  spec sum = place_of(start, bins) + place_of(wrapped(column * @step, whole_turn(bins)), bins)

  claim 0 <= @bin_of(column) < bins and (place == sum or place == sum - (bins << 32))
}

// Says that each of these columns is in its bin, and that none is there twice.
pub spec fn Columns.has_placed(self, found: [Placed]) -> Bool {
  found.all_distinct(placed => placed.column) and every placed in found {
    placed.column < @width() and placed.bin == @bin_of(placed.column)
  }
}

// The rank of the column that's this many from the shallowest, in this row.
spec fn Columns.rank_at(self, order: Int) -> Int {
  rank = @first_carried + order
  if rank < @by_depth.size { rank } else { rank - @by_depth.size }
}

// How many columns are shallower than this one, in this row.
spec fn Columns.order_of(self, column: Int) -> Int {
  order = Int(@ranks.get(column) else 0) - @first_carried
  if order >= 0 { order } else { order + @by_depth.size }
}

// Says that just the `shallow` shallowest columns and the `deep` deepest have been found.
spec fn Columns.has_found(self, found: [Placed], shallow: Int, deep: Int) -> Bool {
  found.size == shallow + deep <= @sums.size and every i, placed in found {
    placed.column < @sums.size
      and placed.bin == @bin_of(placed.column)
      and @order_of(placed.column) == if i < shallow { i } else { @sums.size - 1 - (i - shallow) }
  }
}

proof fn Columns.found_each_once(self, found: [Placed], shallow: Int, deep: Int) {
  require @is_laid_out(), shallow >= 0, deep >= 0, @has_found(found, shallow, deep)
  claim @has_placed(found)
  claim every column in 0..@sums.size {
    shallow <= @order_of(column) < @sums.size - deep or has_column(found, column)
  } by {
    spec order = @order_of(column)
    spec at = if order < shallow { order } else { shallow + @sums.size - 1 - order }
    prove found[at].column == column
  }
}

pub spec fn has_column(found: [Placed], column: Int) -> Bool {
  any placed in found { placed.column == column }
}
