// Why Columns count each sample once, and why their sums never wrap. None of this is built.

part of columns

// The position of a column, in a row that starts at 0.
spec fn position_of(index: Int, step: u64, turn: u64) -> u64 {
  opaque

  require turn > 0
  claim result < turn
  claim if index == 0 { result == 0 }
  claim if index == 1 and step < turn { result == step }

  u64((index * step).floor_mod(turn))
}

proof fn positions_add(a: Int, b: Int, step: u64, turn: u64) {
  require turn > 0

  spec sum = Int(position_of(a, step, turn)) + position_of(b, step, turn)

  claim position_of(a + b, step, turn) == if sum < turn { sum } else { sum - turn }
}

proof fn depths_keep_order(last_depth: Int, position: u64, shift: Shift) {
  spec exact = Int(position & ((u64(1) << shift) - 1))

  require -1 <= last_depth < 1 << 62

  claim u32.wrap(position >> (shift - 32)) == exact >> (shift - 32)
  claim if last_depth < exact { last_depth >> (shift - 32) <= exact >> (shift - 32) }
}

spec fn Column.is_stepped(self, bins: BinCount, step: u64) -> Bool {
  @bin < bins
    and (Int(@bin) << 32) + @depth == place_of(position_of(@index, step, whole_turn(bins)), bins)
}

spec fn are_stepped(columns: [Column], bins: BinCount, step: u64) -> Bool {
  every column in columns {
    column.index < columns.size and column.is_stepped(bins, step)
  }
}

// No column is there twice, and none is deeper than a later one.
spec fn are_in_order(columns: [Column]) -> Bool {
  every j in 0..columns.size {
    every i in 0..j {
      columns[i].index != columns[j].index and columns[i].depth <= columns[j].depth
    }
  }
}

spec fn has_added<T: Sample>(samples: [T], sums: [i32], before: [i32], count: Int) -> Bool {
  sums.size == samples.size and before.size == samples.size and every i in 0..sums.size {
    sums[i] == if i < count { before[i] +% samples[i].widened() } else { before[i] }
  }
}
