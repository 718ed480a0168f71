// Gives a pulse's time of arrival its turn number, its timing offset and its possible turns.

part of model

pub data Arrival {
  // The whole number of turns that's nearest to the phase.
  turn: Int,
  // How many seconds late the pulse was for that turn. It's negative if the pulse was early.
  offset: F64,
  // The same in turns, from -0.5 to 0.5.
  phase_offset: F64,
  // True if there's more than one possible turn, or no range of them.
  is_ambiguous: Bool,
  // The possible turns, if there are several. Read it by `possible_turns()`. It's none for an
  // unflagged arrival, which therefore equals one that's built from the four fields above.
  several_turns: TurnRange? = none,
}

// Both ends are included.
pub data TurnRange { lowest: Int, highest: Int }

// Returns the lowest and the highest turn that any allowed star has within the uncertainty. It's
// none if that runs out of reach, if the doubt at either end is refused, or if such a star might
// stop.
pub fn Arrival.possible_turns(self) -> TurnRange? {
  if @is_ambiguous { @several_turns } else { TurnRange { lowest: @turn, highest: @turn } }
}

// Numbers a pulse that arrived between `time - uncertainty` and `time + uncertainty`.
pub fn Model.arrival(self, time: Seconds, uncertainty: Seconds) -> Arrival fails Problem {
  spec center = @since_epoch(time)
  spec spread = uncertainty.value.units()

  claim never panics
  claim succeeds == (spread >= 0 and @covers(center) and @slope(center) > 1 << 64)
  claim if succeeds { result.turn == turn_number(@phase(center)) }

  claim if succeeds {
    result.is_ambiguous
      != (result.possible_turns() is some(range) and range.lowest == range.highest)
  }

  // Its range is that of the two ends, unless an allowed star might stop between them.
  claim if succeeds {
    if result.possible_turns() is some(range) {
      @is_range(range, center, spread)
    } else {
      @elapsed(time) is some(since)
        and not (@has_ends(center, spread) and @keeps_turning(since, uncertainty.value))
    }
  }

  // The harm: the pulse may really have come in another turn, and nobody is told.
  claim if succeeds and result.possible_turns() is some(range) {
    every real_time: Seconds {
      if magnitude(real_time.value.units() - time.value.units()) <= spread {
        @is_within(range, @since_epoch(real_time))
      }
    }
  }

  if uncertainty.value.is_negative() { fail :negative_uncertainty }
  elapsed = @elapsed(time) else fail :out_of_reach
  reading = @read(elapsed) else fail :stopped
  turns = @range_by_tangent(elapsed, uncertainty.value, reading)
    else @range_by_ends(elapsed, uncertainty.value)
  proof if turns is some(range) { @range_holds_throughout(range, center, spread) }

  Reading { turn, phase_offset, frequency, .. } = reading
  is_ambiguous = if turns is some(range) { range.lowest != range.highest } else { true }
  Arrival {
    turn,
    offset: phase_offset / frequency,
    phase_offset,
    is_ambiguous,
    several_turns: if is_ambiguous { turns } else { none },
  }
}

spec fn Model.has_ends(self, center: Int, spread: Int) -> Bool {
  @gives_doubt(center - spread) and @gives_doubt(center + spread)
}

// Says that no allowed star turns back within the uncertainty, and that its ends give this range.
spec fn Model.is_range(self, range: TurnRange, center: Int, spread: Int) -> Bool {
  @has_ends(center, spread)
    and @rises(center, spread)
    and range.lowest
      == turn_number(@phase(center - spread) - @doubt_units(center - spread) - (1 << 64))
    and range.highest
      == turn_number(@phase(center + spread) + @doubt_units(center + spread) + (1 << 64))
}

// Says that the range has every phase within the doubt, with 2^-65 turns to spare for rounding.
spec fn Model.is_within(self, range: TurnRange, elapsed: Int) -> Bool {
  room = @doubt_units(elapsed) + (1 << 63)
  @covers(elapsed)
    and @doubt.sees(@distance(elapsed))
    and range.lowest <= turn_number(@phase(elapsed) - room)
    and turn_number(@phase(elapsed) + room) <= range.highest
}

// So it has the turn of every allowed star's exact phase, which is the `stated` star's plus a
// `gap`.
internal proof fn Model.range_has_every_star(
  self,
  range: TurnRange,
  stated: Exact,
  gap: Exact,
  time: Seconds,
) {
  require @is_within(range, @since_epoch(time))
  require stated.is_near(@coefficients), stated.x == of_reach(@since_epoch(time), @scale)
  require is_allowed(gap, @uncertainties, @scale), gap.x == stated.x, gap.unit() == stated.unit()

  spec half_turn = (1 << 127) * stated.unit()

  claim (2 * range.lowest - 1) * half_turn
    <= stated.value() + gap.value()
    < (2 * range.highest + 1) * half_turn

  @phase_is_close(stated, time)
  @doubt.covers_allowed(gap, @uncertainties, @scale)
  spec phase = @phase(@since_epoch(time))
  spec room = @doubt_units(@since_epoch(time)) + 2 * @coefficients.size
  factor_cancels((2 * range.lowest - 1) * (1 << 127), phase - room, stated.unit())
  factor_cancels((2 * range.highest + 1) * (1 << 127), phase + room, stated.unit())
}

// Returns none if the star isn't turning forward.
inline fn Model.read(self, elapsed: Fixed) -> Reading? {
  proved require @covers(elapsed.units())
  claim never panics
  claim (result is not none) == (@slope(elapsed.units()) > 1 << 64)
  claim if result is some(reading) {
    reading.is_of(@phase(elapsed.units()), @slope(elapsed.units()))
  }

  if @estimator is some(estimator) and estimator.read(elapsed) is some(reading) { return reading }
  @read_in_full(elapsed)
}

// A *tick* is 2^-44 of a second or of a turn, so that an Int holds three days of them.
const tick_bits = 44

// Finds the range from the tangent to the phase, and only reads the ends of the uncertainty if the
// curve or the rounding could change the answer. It returns none if the tangent is too poor a
// guide, or if the model has uncertainties.
inline fn Model.range_by_tangent(
  self,
  elapsed: Fixed,
  spread: Fixed,
  reading: Reading,
) -> TurnRange? {
  proved require spread.units() >= 0,
    reading.is_of(@phase(elapsed.units()), @slope(elapsed.units()))
  claim never panics
  claim if result is some(range) { @is_range(range, elapsed.units(), spread.units()) }

  if not @doubt.is_zero() or spread.whole >= 1 << (62 - tick_bits) { return none }
  limit = @reach() - 1 - spread.whole
  if not (-limit < elapsed.whole < limit) { return none }

  // The spread is from this many ticks up to one more, and the slope is within `change` throughout.
  ticks = (spread.whole << tick_bits) + Int(spread.high >> (64 - tick_bits))
  acceleration = try @max_acceleration
  change = try Int.of(((i128(acceleration) * (ticks + 1)) >> tick_bits) + 2)
  if not (0 <= change < reading.slope / 4) { return none }

  // Over half of the uncertainty, the phase and the margin come to between these many ticks.
  least = (i128(reading.slope - change) * ticks) >> @scale
  most = ((i128(u64(reading.slope) + u64(change + 1)) * (ticks + 1)) >> @scale) + 2
  proof @tangent_bounds_ends(elapsed.units(), spread.units(), Tangent {
    slope: reading.slope,
    change,
    ticks,
    least: Int(least),
    most: Int(most),
  })

  // The phase is this many ticks past the half turn before it, rounded down.
  past = i128((reading.residual >> (64 - tick_bits)) + (1 << (tick_bits - 1)))
  if most <= past and past + most < 1 << tick_bits {
    return TurnRange { lowest: reading.turn, highest: reading.turn }
  }

  if shared_turn(reading.turn, past - most, past - least) is some(lowest)
      and shared_turn(reading.turn, past + least, past + most) is some(highest) {
    return TurnRange { lowest, highest }
  }

  @range_by_readings(elapsed, spread)
}

// Returns the turn that two phases are both in, if any. They're in ticks from where `turn` starts.
inline fn shared_turn(turn: Int, first: i128, last: i128) -> Int? {
  if first >> tick_bits != last >> tick_bits { return none }
  Int.of(i128(turn) + (first >> tick_bits))
}

// Finds the range from estimates of both ends, for an exact star that's known not to stop.
fn Model.range_by_readings(self, elapsed: Fixed, spread: Fixed) -> TurnRange? {
  proved require @rises(elapsed.units(), spread.units()),
    @has_sure_ends(elapsed.units(), spread.units())
  claim never panics
  claim if result is some(range) { @is_range(range, elapsed.units(), spread.units()) }

  (earliest, latest) = try @ends(elapsed, spread)
  (first, last) = (try @read(earliest), try @read(latest))

  // The margin is one unit of a residual.
  TurnRange {
    lowest: try first.turn.checked_sub(Int(first.residual == Int.min_value())),
    highest: try last.turn.checked_add(Int(last.residual == Int.max_value())),
  }
}

// Finds the range by evaluating both ends in full, or returns none if it has no range.
fn Model.range_by_ends(self, elapsed: Fixed, spread: Fixed) -> TurnRange? {
  proved require spread.units() >= 0
  claim never panics
  claim (result is not none)
    == (@has_ends(elapsed.units(), spread.units()) and @keeps_turning(elapsed, spread))
  claim if result is some(range) { @is_range(range, elapsed.units(), spread.units()) }

  (earliest, latest) = try @ends(elapsed, spread)

  // The two ends only settle it if the phase rises all the way from one to the other. A star that
  // slows to a stop could pass into another turn and come back.
  if not @keeps_turning(elapsed, spread) { return none }

  // Both phases are moved outward by the margin too, so that rounding never decides a tie.
  behind = (try @doubt_after(earliest)).add(rounding_margin)
  ahead = (try @doubt_after(latest)).add(rounding_margin)
  TurnRange {
    lowest: @phase_after(earliest).sub(behind).nearest(),
    highest: @phase_after(latest).add(ahead).nearest(),
  }
}

// Returns the ends of an uncertainty, or none if either is out of reach.
fn Model.ends(self, elapsed: Fixed, spread: Fixed) -> (Fixed, Fixed)? {
  spec first = elapsed.units() - spread.units()
  spec last = elapsed.units() + spread.units()

  claim never panics
  claim (result is not none) == (@covers(first) and @covers(last))
  claim if result is some(ends) { ends.0.units() == first and ends.1.units() == last }

  earliest = try elapsed.checked_sub(spread)
  latest = try elapsed.checked_add(spread)
  if @reaches(earliest) and @reaches(latest) { (earliest, latest) } else { none }
}

// Returns true only if every allowed star surely keeps over half of its speed within `spread` of
// `elapsed`.
fn Model.keeps_turning(self, elapsed: Fixed, spread: Fixed) -> Bool {
  require not spread.is_negative()
  claim never panics
  claim if result { @rises(elapsed.units(), spread.units()) }

  (earliest, latest) = @ends(elapsed, spread) else return false
  far = @place(if elapsed.is_negative() { earliest } else { latest }).distance
  width = @place(spread).distance
  change = slope_change(@coefficients, far, width) else return false
  slowing = @doubt.slowing(@place(elapsed).distance, width, far) else return false
  (_, slope) = @phase_and_slope(elapsed)
  slowest = slope.checked_sub(slowing.speed) else return false
  lost = change.checked_add(slowing.change) else return false
  if slowest <= rounding_margin or change.is_negative() { return false }
  if (lost.checked_add(lost) else return false) >= slowest { return false }

  proof @rises_with_its_tangent(elapsed.units(), spread.units(), PhaseBend {
    far: far.units(),
    change: change.units(),
    pace: slowing.speed.units() + slowing.change.units(),
  })

  true
}

spec fn turn_number(units: Int) -> Int { (units + (1 << 127)).floor_div(1 << 128) }
