// Why a stepped phase is within its bound. None of this is built.

part of stepper

pub spec fn Stepper.difference(self, order: Int, sample: Int, stride: Int) -> Int {
  @model.difference(order, @time_of(sample), stride * @interval.units())
}

pub spec fn Stepper.has_differences(
  self,
  order: Int,
  first: Int,
  count: Int,
  stride: Int,
  most: Fixed,
) -> Bool {
  every sample in first..min(first + count, @samples_in_reach) - order * stride {
    magnitude(@difference(order, sample, stride)) <= most.units()
  }
}

spec fn is_run_size(size: Int) -> Bool {
  size is 4 | 8 | 16 | 32 | 64 | 128 | 256 | 512 | 1024 | 2048 | 4096
}

spec fn is_short_enough(size: Int, fourth: Fixed) -> Bool {
  fourth.whole == 0 and fourth.units() * fourth_power(size) <= 24 * max_cubic_error.units()
}

spec fn Stepper.allows_runs(self, first: Int, size: Int) -> Bool {
  opaque

  any fourth: Fixed {
    is_short_enough(size, fourth) and @has_differences(4, first, block_size, 1, fourth)
  }
}

proof fn Stepper.bound_allows_runs(self, first: Int, size: Int, fourth: Fixed) {
  require is_short_enough(size, fourth), @has_differences(4, first, block_size, 1, fourth)
  claim @allows_runs(first, size)
}

// `run_size`, for claims. That always returns, but a user's project proves these claims without
// relying on its `never panics`, so this has a value either way.
spec fn Stepper.size_of_runs(self, first: Int) -> Int {
  require 0 <= first < @samples_in_reach
  claim is_run_size(result) and (result == table_size or @allows_runs(first, result))

  if @run_size(first) returns _ { @run_size(first) } else { table_size }
}

// The exact table of `Stepper.cubic`.
pub spec fn Stepper.table(self, first: Int, stride: Int) -> Table {
  opaque

  Table.through(
    @led(first),
    @led(first + stride),
    @led(first + 2 * stride),
    @led(first + 3 * stride),
  )
}

// The direct phase with its lead, or 0 if the sample is out of reach.
pub spec fn Stepper.led(self, sample: Int) -> Int {
  if sample < @samples_in_reach { @direct(sample) + lead.units() } else { 0 }
}

// The table that a lane starts from, in unwrapped positions.
spec fn lane_table(cubic: Table, lane: Int, turn: u64) -> Table {
  Table.through(
    seed(cubic, lane, turn),
    seed(cubic, lane + lanes, turn),
    seed(cubic, lane + 2 * lanes, turn),
    seed(cubic, lane + 3 * lanes, turn),
  )
}

spec fn seed(cubic: Table, at: Int, turn: u64) -> Int { position_for(cubic.after(at).value, turn) }

spec fn in_lanes(cubic: Table, at: Int, turn: u64) -> Int {
  lane_table(cubic, at % lanes, turn).after(at / lanes).value
}

// The unwrapped position of a sample in a run of this size.
spec fn in_run(cubic: Table, size: Int, at: Int, turn: u64) -> Int {
  opaque

  if size <= seed_count { seed(cubic, at, turn) } else { in_lanes(cubic, at, turn) }
}

// Says that one lane of a table of positions holds this exact table.
spec fn lane_holds(table: LaneTables, lane: Int, exact: Table, turn: u64) -> Bool {
  require 0 <= lane < lanes, turn > 0

  table[0][lane] == wrapped(exact.value, turn)
    and table[1][lane] == wrapped(exact.first, turn)
    and table[2][lane] == wrapped(exact.second, turn)
    and table[3][lane] == wrapped(exact.third, turn)
}

spec fn lanes_hold(table: LaneTables, cubic: Table, row: Int, turn: u64) -> Bool {
  turn > 0 and every lane in 0..lanes {
    lane_holds(table, lane, lane_table(cubic, lane, turn).after(row), turn)
  }
}

spec fn is_sum(sum: Int, a: Int, b: Int, turn: u64) -> Bool {
  require turn > 0

  wrapped(sum, turn) == add_positions(wrapped(a, turn), wrapped(b, turn), turn)
    and wrapped(b, turn) == sub_positions(wrapped(sum, turn), wrapped(a, turn), turn)
}

proof fn sums_wrap(table: Table, turn: u64) {
  require 0 < turn <= 1 << 63
  claim is_sum(table.next().value, table.value, table.first, turn)
  claim is_sum(table.next().first, table.first, table.second, turn)
  claim is_sum(table.next().second, table.second, table.third, turn)

  wrapped_sum(table.value, table.first, turn)
  wrapped_sum(table.first, table.second, turn)
  wrapped_sum(table.second, table.third, turn)
}

// A cubic strays from the direct phases by no more than `cubic_error` allows for.
pub proof fn Stepper.cubic_follows(
  self,
  first: Int,
  count: Int,
  stride: Int,
  fourth: Fixed,
  steps: Int,
) {
  require @has_differences(4, first, count, stride, fourth), fourth.whole == 0
  require stride > 0, steps >= 0, steps * stride < min(count, @samples_in_reach - first)
  claim 24 * magnitude(@table(first, stride).after(steps).value - @led(first + steps * stride))
    <= fourth.units() * fourth_power(steps)

  if steps < table_size {
    @cubic_starts_exact(first, stride, steps)
  } else {
    spec values = range_list(0, steps + 1).map(i => @led(first + i * stride))
    prove every at in 0..values.size - 4 {
      magnitude(fourth_difference(values, at)) <= fourth.units()
    } by {
      product_is_bounded(at + 4, steps, stride, stride)
      @fourth_is_of_five(first + at * stride, stride)
    }

    spec table = @table(first, stride)
    table.follows(Smooth { values, fourth: fourth.units() }, steps)
  }
}

proof fn Stepper.fourth_is_of_five(self, sample: Int, stride: Int) {
  claim @difference(4, sample, stride)
    == @direct(sample + 4 * stride)
      - 4 * @direct(sample + 3 * stride)
      + 6 * @direct(sample + 2 * stride)
      - 4 * @direct(sample + stride)
      + @direct(sample)
}

proof fn Stepper.cubic_starts_exact(self, first: Int, stride: Int, steps: Int) {
  require 0 <= steps < table_size
  claim @table(first, stride).after(steps).value == @led(first + steps * stride)

  spec table = @table(first, stride)
  table.starts_with_its_values()
}

proof fn Stepper.run_is_close(self, block_start: Int, size: Int, first: Int, at: Int) {
  require size == table_size or @allows_runs(block_start, size)
  require block_start <= first,
    0 <= at < size,
    first + at < min(block_start + block_size, @samples_in_reach)
  claim magnitude(@table(first, 1).after(at).value - @led(first + at)) <= max_cubic_error.units()

  if size == table_size {
    @cubic_starts_exact(first, 1, at)
  } else {
    prove every fourth: Fixed {
      if is_short_enough(size, fourth) and @has_differences(4, block_start, block_size, 1, fourth) {
        magnitude(@table(first, 1).after(at).value - @led(first + at)) <= max_cubic_error.units()
      }
    } by {
      @cubic_follows(first, at + 1, 1, fourth, at)
      fourth_powers_rise(at, size)
    }
  }
}

proof fn run_rounds_little(cubic: Table, size: Int, at: Int, turn: u64) {
  require 0 <= at < block_size, turn < 1 << 63
  claim magnitude(cubic.after(at).value * turn - in_run(cubic, size, at, turn) * (1 << 128))
    <= 1 << (128 + 25)

  if size > seed_count {
    cubic.lane_is_the_same_cubic(at % lanes, at / lanes)
    rounding_grows(
      cubic.of_lane(at % lanes),
      lane_table(cubic, at % lanes, turn),
      Int(turn),
      at / lanes,
    )
  }
}

// A stepped phase is within this many units of the direct one with its lead: 2^-34 + 2^-37 turns.
pub spec fn stepping_error() -> Int { 9 << 91 }

proof fn Stepper.is_near_its_lead(self, sample: Int) {
  require 0 <= sample < @samples_in_reach

  spec turn = whole_turn(@bins)

  claim magnitude(@stepped(sample) * (1 << 128) - @led(sample) * turn) <= stepping_error() * turn

  spec block_start = sample - sample % block_size
  spec size = @size_of_runs(block_start)
  spec at = sample % block_size % size
  spec cubic = @table(sample - at, 1)
  @run_is_close(block_start, size, sample - at, at)
  run_rounds_little(cubic, size, at, turn)
  product_is_bounded(cubic.after(at).value - @led(sample), max_cubic_error.units(), turn, turn)
}

// If every phase within the error is in one bin of one turn, then stepping gives that bin.
pub proof fn Stepper.bin_is_settled(self, sample: Int, turns: Int, bin: Int) {
  require 0 <= sample < @samples_in_reach, 0 <= bin < @bins
  require (turns * @bins + bin) * (1 << 128) <= (@led(sample) - stepping_error()) * @bins
  require (@led(sample) + stepping_error()) * @bins < (turns * @bins + bin + 1) * (1 << 128)
  claim @bin_of(sample) == bin

  @is_near_its_lead(sample)
  place_is_near(@stepped(sample), @led(sample), stepping_error(), @bins)
  is_in_a_bin(@position(sample), @bins)
  remainder_is_unique(bin, turns, @bins)
  remainder_is_unique(@bin_of(sample), turns_in(@stepped(sample), @bins), @bins)
}

proof fn Stepper.ends_settle_the_bin(self, sample: Int, least: u64) {
  spec most = least +% (2 * lead.high + 1)
  spec bin = least.mul_high(u64(@bins))

  require 0 <= sample < @samples_in_reach, most.mul_high(u64(@bins)) == bin
  require least == @direct(sample).floor_div(1 << 64).floor_mod(1 << 64)

  claim @bin_of(sample) == bin

  product_is_bounded(least, (1 << 64) - 1, @bins, @bins)
  if @bins > 1 {
    // The ends of a bound that crossed a whole turn would be in the last bin and the first.
    if most < least {
      product_is_bounded(most, 1 << 33, @bins, 1 << 24)
      product_is_bounded((1 << 64) - least, 1 << 33, @bins, 1 << 24)
    }

    prove most == least + (1 << 32) + 1
    spec turns = @direct(sample).floor_div(1 << 128)
    spec fraction = @led(sample) - turns * (1 << 128)
    factor_cancels(least * (1 << 64), fraction - stepping_error(), @bins)
    factor_cancels(fraction + stepping_error(), most * (1 << 64), @bins)
    prove most * @bins < (bin + 1) * (1 << 64)
    prove (fraction + stepping_error()) * @bins < (bin + 1) * (1 << 128)
    @bin_is_settled(sample, turns, Int(bin))
  }
}

// Along a row, the phase strays from a straight line by no more than its second differences allow.
pub proof fn Stepper.line_follows(
  self,
  first: Int,
  count: Int,
  second: Fixed,
  start: Int,
  steps: Int,
) {
  require @has_differences(2, first, count, 1, second), second.whole == 0
  require first <= start, steps >= 0, start + steps < min(first + count, @samples_in_reach)
  decreases steps
  claim magnitude(@direct(start + steps) - @direct(start) - steps * @difference(1, first, 1))
    <= second.units() * count * steps

  if steps > 0 {
    @line_follows(first, count, second, start, steps - 1)
    @step_drifts(first, count, second, start + steps - 1)
  }
}

proof fn Stepper.step_drifts(self, first: Int, count: Int, second: Fixed, sample: Int) {
  require @has_differences(2, first, count, 1, second)
  require first <= sample < min(first + count, @samples_in_reach) - 1
  decreases sample - first
  claim magnitude(@direct(sample + 1) - @direct(sample) - @difference(1, first, 1))
    <= second.units() * (sample - first)

  if sample > first {
    @step_drifts(first, count, second, sample - 1)
    prove @difference(2, sample - 1, 1)
      == @direct(sample + 1) - 2 * @direct(sample) + @direct(sample - 1)
  }
}
