// Finds the phases of evenly spaced samples by finite differences.
//
// Samples are stepped in *runs*. A run restarts from four direct evaluations, and follows the cubic
// through them with three additions a sample. Where runs begin depends only on the samples'
// numbers, so a sample's phase never depends on which others were asked for.
//
// The errors in a run, in turns:
// - The model may not be a cubic. `run_size` keeps that error within 2^-34.
// - Each seed is rounded down by less than 1.5 units, and a unit is at most 2^-62. In j steps that
//   grows to 1.5 * (1 + j + 2 C(j, 2) + 4 C(j, 3)) units, and j is below 256, so it's under 2^-37.
// - Direct evaluation's own error grows to less than 2^-64.
// Those come to less than 2^-33 either way. Every phase is given a lead of 2^-33, so that it's
// never behind, and a sample that's exactly on the edge of a bin always goes into the bin that
// starts there.
//
// Folding in rows uses the same cubics and bounds, and also `step_after` and `certain_bin`, which
// come last. The samples' times are in sample_times.stet.

part sample_times, proofs/sample_times, proofs/stepper

import big { Integer }
import ./differences { Order }
import ./fixed { Fixed }
import ./model { Model }
import ./polynomial { factor_cancels, magnitude, product_is_bounded }
import ./positions {
  BinCount, add_positions, bin_shift, is_in_a_bin, place_is_near, position_for,
  position_ignores_turns, remainder_is_unique, sub_positions, turns_in, whole_turn, wrapped,
  wrapped_sum,
}
import ./problem { Problem, TimeProblem }
import ./seconds { Seconds }
import ./tables {
  Smooth, Table, fourth_difference, fourth_power, fourth_powers_rise, rounding_grows,
}

// A stepped phase is ahead of the directly evaluated one by between 0 and this many turns: 2^-32.
pub const step_bound = 1.0 / 4_294_967_296.0

const lead = Fixed { whole: 0, high: 1 << 31 }
const max_cubic_error = Fixed { whole: 0, high: 1 << 30 }

// How far a stepped phase can be from the direct one with its lead, with 2^-36 to spare.
pub const max_error = Fixed { whole: 0, high: 3 << 29 }

// A block is one run, or several equal ones.
pub const block_size = 4096

// A cubic's table holds a value and three differences.
const table_size = 4

// Each lane steps through every 16th sample. That's two AVX-512 vectors, so that one can be worked
// on while the other waits for its last addition.
const lanes = 16
const seed_count = table_size * lanes

const many_samples = 1 << 32

pub type Stepper {
  model: Model,
  start: Fixed,  // Sample 0's time, in seconds from the epoch
  interval: Fixed,
  pub readonly bins: BinCount,
  pub readonly samples_in_reach: Int,
  // A bound on the fourth differences of the first `many_samples`, if it lets each block be one
  // run. That saves finding one for each block.
  early_fourth: Fixed? = none,
}
  claim @interval.units() > 0 and @samples_in_reach >= 1
  claim @model.covers(@time_of(0)) and @model.covers(@time_of(@samples_in_reach - 1))
  claim if @early_fourth is some(fourth) {
    is_short_enough(block_size, fourth) and @has_differences(4, 0, many_samples, 1, fourth)
  }

// A sample's directly evaluated phase, in units of 2^-128 turns.
pub spec fn Stepper.direct(self, sample: Int) -> Int { @model.phase(@time_of(sample)) }

// The unwrapped position that stepping gives a sample. It depends on nothing but the sample's
// number.
pub spec fn Stepper.stepped(self, sample: Int) -> Int {
  opaque

  if not (0 <= sample < @samples_in_reach) { return 0 }
  size = @size_of_runs(sample - sample % block_size)
  at = sample % block_size % size
  in_run(@table(sample - at, 1), size, at, whole_turn(@bins))
}

pub spec fn Stepper.position(self, sample: Int) -> u64 {
  wrapped(@stepped(sample), whole_turn(@bins))
}

pub spec fn Stepper.bin_of(self, sample: Int) -> Int {
  claim 0 <= result < @bins by { is_in_a_bin(@position(sample), @bins) }

  Int(@position(sample) >> bin_shift(@bins))
}

// A stepped phase is ahead of the direct one by between 0 and 2^-32 turns.
pub proof fn Stepper.stays_within_bound(self, sample: Int) {
  require 0 <= sample < @samples_in_reach

  spec turn = whole_turn(@bins)

  claim 0 < @stepped(sample) * (1 << 128) - @direct(sample) * turn < (1 << (128 - 32)) * turn

  @is_near_its_lead(sample)
}

// Of n bins, bin i has the stepped phases from i / n up to (i + 1) / n.
pub proof fn Stepper.bin_holds_its_phase(self, sample: Int) {
  spec turn = Int(whole_turn(@bins))

  claim @bin_of(sample) * turn <= @position(sample) * @bins < (@bin_of(sample) + 1) * turn
}

pub spec fn Stepper.is_for(
  self,
  model: Model,
  start: Seconds,
  interval: Seconds,
  bins: Int,
) -> Bool {
  identical(@model, model)
    and @start.units() == model.since_epoch(start)
    and @interval == interval.value
    and @bins == bins
    and (@samples_in_reach == Int.max_value() or not model.covers(@time_of(@samples_in_reach)))
}

pub fn Stepper.new(take model: Model, start: Seconds, interval: Seconds, bins: Int) -> Stepper
    fails Problem {
  claim succeeds
    == (1 <= bins <= 1 << 24
      and interval.value.units() > 0
      and model.covers(model.since_epoch(start)))
  claim if succeeds { result.is_for(model, start, interval, bins) }

  bin_count = BinCount.of(bins) else fail :bad_bin_count(bins)
  if interval.value <= (Fixed { whole: 0 }) { fail :bad_interval }
  elapsed = model.elapsed(start) else fail :out_of_reach

  time_left = Fixed { whole: model.reach() }.to_units().sub(elapsed.to_units())
  count =
    time_left.div_rounded(interval.value.to_units(), :ceiling) else panic("the interval is above 0")

  // If the count doesn't fit, then every sample that an Int can number is in reach.
  samples_in_reach = count.to_int() else Int.max_value()
  proof product_is_bounded(
    samples_in_reach - 1,
    count.value() - 1,
    interval.value.units(),
    interval.value.units(),
  )
  var stepper = Stepper {
    model,
    start: elapsed,
    interval: interval.value,
    bins: bin_count,
    samples_in_reach,
  }

  if stepper.max_difference(4, 0, many_samples) is some(fourth)
      and longest_run(fourth) == block_size {
    stepper.early_fourth = fourth
  }

  stepper
}

// Returns the stepped phases of the `count` samples from number `first` on, each from 0 up to 1.
pub fn Stepper.phases(self, first: Int, count: Size) -> List<F64> fails Problem {
  require first >= 0
  claim succeeds == (first + count <= @samples_in_reach)
  claim if succeeds { result.size == count and @are_phases_from(first, result) }

  @check_range(first, count)

  // Without their last 10 bits, positions are exact as floats, so no phase is rounded up to 1.
  turn = F64(whole_turn(@bins) >> 10)
  var phases = List<F64>(), positions = List.filled(block_size, u64(0))
  while phases.size < count {
    decreases count - phases.size

    sample = first + phases.size
    @step_block(sample / block_size, edit positions, position => position)
    wanted = positions[sample % block_size..].first_items(count - phases.size)
    for i, position in wanted {
      invariant first + phases.size == sample + i and @are_phases_from(first, phases)

      phases.push(F64(position >> 10) / turn)
    }
  }

  phases
}

pub spec fn Stepper.are_phases_from(self, first: Int, phases: [F64]) -> Bool {
  every i, phase in phases {
    identical(phase, F64(@position(first + i) >> 10) / F64(whole_turn(@bins) >> 10))
  }
}

// Writes the bin of each sample in a block. The entries for samples out of reach mean nothing.
pub fn Stepper.write_bins(self, block: Int, edit out: [u32]) {
  claim @are_bins_of(block, out)

  shift = bin_shift(@bins)
  @step_block(block, edit out, position => u32.wrap(position >> shift))
}

pub spec fn Stepper.are_bins_of(self, block: Int, bins: [u32]) -> Bool {
  every i, bin in bins {
    block * block_size + i >= @samples_in_reach or bin == @bin_of(block * block_size + i)
  }
}

fn Stepper.step_block<T: Plain>(self, block: Int, edit out: [T], convert: fn(u64) -> T) {
  require out.size == block_size
  claim every i in 0..min(block_size, @samples_in_reach - block * block_size) {
    identical(out[i], convert(@position(block * block_size + i)))
  }

  first = block * block_size
  size = @run_size(first)
  end = min(block_size, @samples_in_reach - first)
  var seeds = [u64(0); seed_count], at: Size = 0
  while at < end {
    decreases end - at
    invariant at % size == 0
    invariant every i in 0..min(at, end) { identical(out[i], convert(@position(first + i))) }

    @step_run(first + at, edit seeds, edit out[at..at + size], convert)
    prove every i in at..min(at + size, end) {
      @stepped(first + i) == in_run(@table(first + at, 1), size, i - at, whole_turn(@bins))
    } by {
      prove (first + i) % block_size == i and i % size == i - at
    }

    at += size
  }
}

inline fn Stepper.step_run<T: Plain>(
  self,
  first: Int,
  edit seeds: [u64; seed_count],
  edit out: [T],
  convert: fn(u64) -> T,
) {
  spec turn = whole_turn(@bins)

  claim every i in 0..out.size {
    identical(out[i], convert(wrapped(in_run(@table(first, 1), out.size, i, turn), turn)))
  }

  @restart(first, edit seeds[..min(out.size, seed_count)])
  if out.size <= seed_count {
    for i in 0..out.size { out[i] = convert(seeds[i]) }
  } else {
    step_lanes(seeds, proof_only(@table(first, 1)), whole_turn(@bins), edit out, convert)
  }
}

// Returns how many samples a cubic can cover in the block that starts at sample `first`.
fn Stepper.run_size(self, first: Int) -> Size {
  require 0 <= first < @samples_in_reach
  claim never panics
  claim terminates
  claim is_run_size(result) and (result == table_size or @allows_runs(first, result))

  if first <= many_samples - block_size and @early_fourth is some(early) {
    proof @bound_allows_runs(first, block_size, early)
    return block_size
  }

  fourth = @max_difference(4, first, block_size) else return table_size
  size = longest_run(fourth)
  size
}

// The shortest run is the four direct evaluations alone, which has no error from the cubic.
fn longest_run(fourth: Fixed) -> Size {
  require fourth.whole == 0
  claim never panics
  claim terminates
  claim is_run_size(result) and (result == table_size or is_short_enough(result, fourth))

  var size: Size = block_size
  while size > table_size and cubic_error(fourth, size) > max_cubic_error { size /= 2 }

  size
}

// In this many steps, a cubic strays by at most steps^4 / 24 times the phase's fourth difference.
pub inline fn cubic_error(fourth: Fixed, steps: Size) -> Fixed {
  require fourth.whole == 0, steps <= 1 << 15
  claim never panics
  claim 24 * result.units() >= fourth.units() * fourth_power(steps) and 0 <= result.whole < 1 << 60

  square = steps * steps
  count = (square * square).ceil_div(24)
  proof product_is_bounded(fourth.units(), 1 << 128, count, 1 << 59)
  fourth.times_count(count)
}

// Returns a bound, of under a turn, on the direct phases' differences of this order. They're
// between samples that are `stride` apart, among the `count` from `first` on that are in reach.
pub fn Stepper.max_difference(
  self,
  order: Order,
  first: Int,
  count: Size,
  stride: Size = 1,
) -> Fixed? {
  require 0 <= first < @samples_in_reach, count > 0
  claim never panics
  claim terminates
  claim if result is some(most) {
    most.whole == 0 and @has_differences(order, first, count, stride, most)
  }

  if stride >= @samples_in_reach { return none }
  last = first + min(count, @samples_in_reach - first) - 1
  (from, to) = (@elapsed_at(first), @elapsed_at(last))
  step = @elapsed_at(stride).sub(@start)
  most = try @model.max_difference(order, from, to, step)
  prove every sample in first..last + 1 - order * stride {
    magnitude(@difference(order, sample, stride)) <= most.units()
  } by {
    @model.difference_is_bounded(
      order,
      max(magnitude(from.units()), magnitude(to.units())),
      step.units(),
      most.units(),
      @time_of(sample),
    )
  }

  if most.whole == 0 { most } else { none }
}

// Writes the positions of a run's first samples. These are stepped with all 128 bits of the
// fraction, since the lanes magnify any error in them.
fn Stepper.restart(self, first: Int, edit seeds: [u64]) {
  claim are_seeds(seeds, @table(first, 1), whole_turn(@bins))

  var cubic = @cubic(first, stride: 1)
  turn = whole_turn(@bins)
  for i, edit position in seeds {
    invariant cubic.exact == @table(first, 1).after(i)
      and are_seeds(seeds[..i], @table(first, 1), turn)

    position = cubic.position(turn)
    cubic.advance()
  }
}

spec fn are_seeds(seeds: [u64], cubic: Table, turn: u64) -> Bool {
  turn > 0 and every i, position in seeds { position == wrapped(seed(cubic, i, turn), turn) }
}

// A phase, with its lead, and its first three differences. Their whole turns are dropped.
pub type Cubic { table: [Fixed; table_size], pub readonly exact: ProofOnly<Table> }
  claim every order in 0..table_size { is_fraction_of(@table[order], @exact.entry(order)) }

// Returns the cubic through the phases of four samples that are `stride` apart. If some are out of
// reach, it only goes through the others.
pub fn Stepper.cubic(self, first: Int, stride: Size) -> Cubic {
  require stride > 0
  claim result.exact == @table(first, stride)

  (a, b) = (@led_fraction(first, 0), @led_fraction(first, stride))
  (c, d) = (@led_fraction(first, 2 * stride), @led_fraction(first, 3 * stride))
  Cubic.through(a, b, c, d, proof_only(@table(first, stride)))
}

inline fn Cubic.through(a: Fixed, b: Fixed, c: Fixed, d: Fixed, exact: ProofOnly<Table>) -> Cubic {
  proved require is_fraction_of(a, exact.value), is_fraction_of(b, exact.next().value)
  proved require is_fraction_of(c, exact.next().next().value)
  proved require is_fraction_of(d, exact.next().next().next().value)
  claim result.exact == exact

  (ab, bc, cd) = (b.sub_fractions(a), c.sub_fractions(b), d.sub_fractions(c))
  prove is_fraction_of(ab, exact.first) and is_fraction_of(bc, exact.next().first)
  prove is_fraction_of(cd, exact.next().next().first)
  (abc, bcd) = (bc.sub_fractions(ab), cd.sub_fractions(bc))
  prove is_fraction_of(abc, exact.second) and is_fraction_of(bcd, exact.next().second)
  Cubic { table: [a, ab, abc, bcd.sub_fractions(abc)], exact }
}

spec fn is_fraction_of(fraction: Fixed, units: Int) -> Bool {
  fraction.units() == units.floor_mod(1 << 128)
}

fn Stepper.led_fraction(self, first: Int, later: Int) -> Fixed {
  claim is_fraction_of(result, @led(first + later))

  if later >= @samples_in_reach - first { return Fixed { whole: 0 } }
  @model.phase_after(@elapsed_at(first + later)).add_fractions(lead)
}

pub inline fn Cubic.position(self, turn: u64) -> u64 {
  claim if turn > 0 { result == wrapped(position_for(@exact.value, turn), turn) } by {
    position_ignores_turns(@exact.value, @table[0], turn)
  }

  @table[0].high.mul_high(turn)
}

pub inline fn Cubic.advance(edit self) {
  claim @exact == (old @exact).next()

  for order in 1..table_size {
    @table[order - 1] = @table[order - 1].add_fractions(@table[order])
  }

  @exact = proof_only(@exact.next())
}

// Carries a run on from its seeds, with additions alone.
simd fn step_lanes<T: Plain>(
  seeds: [u64; seed_count],
  cubic: ProofOnly<Table>,
  turn: u64,
  edit out: [T],
  convert: fn(u64) -> T,
) {
  require out.size % lanes == 0
  proved require turn <= 1 << 63, are_seeds(seeds, cubic, turn)
  claim every i in 0..out.size {
    identical(out[i], convert(wrapped(in_lanes(cubic, i, turn), turn)))
  }

  var table = lane_tables(seeds, cubic, turn)
  for row in 0..out.size / lanes {
    // Each lane holds its exact table after `row` steps, modulo a turn.
    invariant lanes_hold(table, cubic, row, turn)

    for lane in 0..lanes { out[row * lanes + lane] = convert(table[0][lane]) }

    advance_lanes(edit table, cubic, proof_only(row), turn)
  }
}

// A table of positions for each lane.
type LaneTables = [[u64; lanes]; table_size]

inline fn lane_tables(seeds: [u64; seed_count], cubic: ProofOnly<Table>, turn: u64) -> LaneTables {
  proved require turn <= 1 << 63, are_seeds(seeds, cubic, turn)
  claim lanes_hold(result, cubic, 0, turn)

  var table = [[u64(0); lanes]; table_size]
  for lane in 0..lanes {
    invariant every done in 0..lane { lane_holds(table, done, lane_table(cubic, done, turn), turn) }

    (a, b, c, d) =
      (seeds[lane], seeds[lane + lanes], seeds[lane + 2 * lanes], seeds[lane + 3 * lanes])
    (ab, bc, cd) = (sub_positions(b, a, turn), sub_positions(c, b, turn), sub_positions(d, c, turn))
    (abc, bcd) = (sub_positions(bc, ab, turn), sub_positions(cd, bc, turn))
    spec exact = lane_table(cubic, lane, turn)
    proof {
      sums_wrap(exact, turn)
      sums_wrap(exact.next(), turn)
      sums_wrap(exact.next().next(), turn)
    }

    table[0][lane] = a
    table[1][lane] = ab
    table[2][lane] = abc
    table[3][lane] = sub_positions(bcd, abc, turn)
  }

  table
}

inline fn advance_lanes(
  edit table: LaneTables,
  cubic: ProofOnly<Table>,
  row: ProofOnly<Int>,
  turn: u64,
) {
  proved require row >= 0, turn <= 1 << 63, lanes_hold(table, cubic, row, turn)
  claim lanes_hold(table, cubic, row + 1, turn)

  for lane in 0..lanes {
    invariant every other in 0..lanes {
      lane_holds(table, other, lane_table(cubic, other, turn).after(row + Int(other < lane)), turn)
    }

    proof sums_wrap(lane_table(cubic, lane, turn).after(row), turn)
    table[0][lane] = add_positions(table[0][lane], table[1][lane], turn)
    table[1][lane] = add_positions(table[1][lane], table[2][lane], turn)
    table[2][lane] = add_positions(table[2][lane], table[3][lane], turn)
  }
}

// Returns how far the position moves from this sample to the next, which has to be in reach.
pub fn Stepper.step_after(self, sample: Int) -> u64 {
  claim result == position_for(@difference(1, sample, 1).floor_mod(1 << 128), whole_turn(@bins))

  next = @model.phase_after(@elapsed_at(sample + 1))
  step = next.sub_fractions(@model.phase_after(@elapsed_at(sample)))
  prove is_fraction_of(step, @difference(1, sample, 1))
  prove step.units().floor_div(1 << 64) == step.high
  step.high.mul_high(whole_turn(@bins))
}

// Returns the bin that stepping gives a sample, if every phase within the bound of its direct
// evaluation is in that bin.
pub fn Stepper.certain_bin(self, sample: Int) -> Size? {
  claim if result is some(bin) { bin == @bin_of(sample) }

  least = @model.phase_after(@elapsed_at(sample)).high
  bin = least.mul_high(u64(@bins))
  if (least +% (2 * lead.high + 1)).mul_high(u64(@bins)) != bin { return none }
  proof @ends_settle_the_bin(sample, least)
  Int(bin)
}
