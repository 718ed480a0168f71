// Why a sample that isn't borderline is in the bin that stepping gives. None of this is built.

part of rows

pub spec fn Layout.is_for(self, stepper: Stepper, first: Int) -> Bool {
  opaque

  @second.whole == 0
    and @fourth.whole == 0
    and stepper.has_differences(2, first, max_samples, 1, @second)
    and stepper.has_differences(4, first, max_samples, @width, @fourth)
    and 0 <= @step - position_for(first_step(stepper, first), whole_turn(stepper.bins)) <= 1
}

// How far the phase moves from the first sample to the next, modulo a turn.
spec fn first_step(stepper: Stepper, first: Int) -> Int {
  stepper.difference(1, first, 1).floor_mod(1 << 128)
}

spec fn Rows.follows(self, stepper: Stepper) -> Bool {
  @bins == stepper.bins
    and @first >= 0
    and @layout.is_for(stepper, @first)
    and @columns.width() == @layout.width
    and @columns.step == @layout.step
    and @row_start == @first + @columns.rows_done * @layout.width
    and @row_start + @layout.width <= @first + max_samples
    and @cubic.exact == stepper.table(@first, @layout.width).after(@columns.rows_done)
    and @columns.starts_at(wrapped(@start(), whole_turn(@bins)))
}

// The unwrapped position where this row starts.
spec fn Rows.start(self) -> Int { position_for(@cubic.exact.value, whole_turn(@bins)) }

// Each sample so far, and the bin that the rows counted it in.
pub spec fn Rows.entries(self) -> [Entry] { @columns.entries }

pub spec fn Rows.next_sample(self) -> Int { @row_start + @columns.next_column }

pub spec fn Rows.has_room(self) -> Bool { @columns.next_column < @layout.width }

pub spec fn Rows.has_same_samples(self, before: Rows) -> Bool {
  identical(self, Rows { ..before, borderline: @borderline })
}

// The bin that this row counts a sample in.
pub spec fn Rows.bin_of(self, sample: Int) -> Int { @columns.bin_of(sample - @row_start) }

pub spec fn Rows.entries_for<T: Sample>(self, samples: [T], first: Int) -> [Entry] {
  range_list(0, samples.size)
    .map(i => Entry { sample: samples[i].widened(), bin: @bin_of(first + i) })
}

spec fn Rows.is_right(self, stepper: Stepper, column: Int) -> Bool {
  @row_start + column >= stepper.samples_in_reach
    or @columns.bin_of(column) == stepper.bin_of(@row_start + column)
}

pub spec fn Rows.are_right(self, stepper: Stepper, from: Int, to: Int) -> Bool {
  every column in from - @row_start..to - @row_start { @is_right(stepper, column) }
}

spec fn are_falling(found: [Placed]) -> Bool {
  every j in 0..found.size {
    every i in 0..j { found[i].column > found[j].column }
  }
}

// Says that each of the row's samples from this one on is in the right bin, or else is listed as
// borderline.
pub spec fn Rows.is_sure_from(self, stepper: Stepper, sample: Int) -> Bool {
  @follows(stepper)
    and sample >= @row_start
    and are_falling(@borderline)
    and (every placed in @borderline {
      sample - @row_start <= placed.column < @layout.width
        and placed.bin == @columns.bin_of(placed.column)
    })
    and every column in sample - @row_start..@layout.width {
      @is_right(stepper, column) or has_column(@borderline, column)
    }
}

// The most that the cubic and the fixed step can have strayed by the end of this row, in units of
// 2^-128.
spec fn Rows.strayed(self) -> Int {
  rows = @columns.rows_done + 1
  @layout.second.units() * (rows * @layout.width * @layout.width)
    + (@layout.fourth.units() * fourth_power(rows)).floor_div(24)
}

spec fn Rows.is_margin(self, margin: Int) -> Bool {
  opaque

  (@strayed() + max_error.units()) * @bins <= (margin - 2) * (1 << 96)
}

proof fn Rows.margin_covers(self, turns: Fixed, margin: Int) {
  require turns.whole == 0, turns.units() >= @strayed() + max_error.units()
  require margin >= turns.high.mul_high(u64(@bins) << 32) + 4
  claim @is_margin(margin)

  factor_cancels(@strayed() + max_error.units(), (turns.high + 1) * (1 << 64), @bins)
}

// The phase that the rows take a column to have.
spec fn Rows.phase_of(self, stepper: Stepper, column: Int) -> Int {
  @cubic.exact.value + column * stepper.difference(1, @first, 1)
}

proof fn Rows.column_is_close(self, stepper: Stepper, column: Int) {
  require @follows(stepper),
    0 <= column < @layout.width,
    @row_start + column < stepper.samples_in_reach
  claim magnitude(stepper.led(@row_start + column) - @phase_of(stepper, column)) <= @strayed()

  spec row = Int(@columns.rows_done)
  spec samples = (row + 1) * @layout.width
  stepper.cubic_follows(@first, max_samples, @layout.width, @layout.fourth, row)
  prove magnitude(stepper.led(@row_start) - @cubic.exact.value)
    <= (@layout.fourth.units() * fourth_power(row + 1)).floor_div(24)

  stepper.line_follows(@first, samples, @layout.second, @row_start, column)
}

// The whole turns that a column's position leaves out.
spec fn Rows.turns_before(self, stepper: Stepper, column: Int) -> Int {
  turns_in(@start(), @bins)
    + turns_in(column * @layout.step, @bins)
    + column * stepper.difference(1, @first, 1).floor_div(1 << 128)
}

// The place of the row's start, plus that of a column's steps.
spec fn Rows.place_of(self, column: Int) -> Int {
  turn = whole_turn(@bins)
  positions.place_of(wrapped(@start(), turn), @bins)
    + positions.place_of(wrapped(column * @layout.step, turn), @bins)
}

// Rounding to positions moves a column by less than 2^-44 turns.
proof fn Rows.column_rounds_little(self, stepper: Stepper, column: Int) {
  require @follows(stepper), 0 <= column < @layout.width

  spec place = @place_of(column) + @turns_before(stepper, column) * @bins * (1 << 32)

  claim place * (1 << 96) <= (@phase_of(stepper, column) + (1 << 84)) * @bins
  claim (place + 2) * (1 << 96) >= (@phase_of(stepper, column) - (1 << 84)) * @bins

  spec step = first_step(stepper, @first)
  spec whole = stepper.difference(1, @first, 1)
  product_is_bounded(
    step * whole_turn(@bins) - @layout.step * (1 << 128),
    3 << 127,
    column,
    max_width,
  )
  place_is_near(@start(), @cubic.exact.value, 1 << 83, @bins)
  place_is_near(column * @layout.step, column * step, 1 << 83, @bins)
  big.multiply_both_sides(column * @bins, whole, step + whole.floor_div(1 << 128) * (1 << 128))
}

proof fn Rows.clear_column_is_right(self, stepper: Stepper, column: Int, margin: u32) {
  require @follows(stepper),
    0 <= column < @layout.width,
    @is_margin(margin),
    not @columns.is_near_an_edge(column, margin)
  claim @is_right(stepper, column)

  spec sample = @row_start + column
  if sample < stepper.samples_in_reach {
    @column_is_close(stepper, column)
    @column_rounds_little(stepper, column)
    @columns.column_is_placed(column, wrapped(@start(), whole_turn(@bins)), @bins)
    product_is_bounded(stepper.led(sample) - @phase_of(stepper, column), @strayed(), @bins, @bins)
    prove (@strayed() + max_error.units()) * @bins <= (margin - 2) * (1 << 96)
    if @place_of(column) < @bins << 32 {
      stepper.bin_is_settled(sample, @turns_before(stepper, column), @columns.bin_of(column))
    } else {
      stepper.bin_is_settled(sample, @turns_before(stepper, column) + 1, @columns.bin_of(column))
    }
  }
}
