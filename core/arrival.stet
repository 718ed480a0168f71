// Gives a pulse's time of arrival its turn number and its timing offset.

part of model

pub data Arrival {
  // The whole number of turns that's nearest to the phase.
  turn: Int,
  // How many seconds late the pulse was for that turn. It's negative if the pulse was early.
  offset: F64,
  // The same in turns, from -0.5 to 0.5.
  phase_offset: F64,
  // True if a time within the uncertainty could have another turn number.
  is_ambiguous: Bool,
}

// Numbers a pulse that arrived between `time - uncertainty` and `time + uncertainty`.
pub fn Model.arrival(self, time: Seconds, uncertainty: Seconds) -> Arrival fails Problem {
  spec center = @since_epoch(time)
  spec spread = uncertainty.value.units()

  claim never panics
  claim succeeds == (spread >= 0 and @covers(center) and @slope(center) > 1 << 64)
  claim if succeeds { result.turn == turn_number(@phase(center)) }

  // It's flagged just if the two ends don't share a turn, or the star might stop between them.
  claim if succeeds and not @ends_share_a_turn(center, spread) { result.is_ambiguous }
  claim if succeeds and result.is_ambiguous and @ends_share_a_turn(center, spread) {
    @elapsed(time) is some(since) and not @keeps_turning(since, uncertainty.value)
  }

  // The harm: the pulse may really have come in another turn, and nobody is told.
  claim if succeeds and not result.is_ambiguous {
    every real_time: Seconds {
      if magnitude(real_time.value.units() - time.value.units()) <= spread {
        @covers(@since_epoch(real_time))
          and turn_number(@phase(@since_epoch(real_time))) == result.turn
      }
    }
  }

  if uncertainty.value.is_negative() { fail :negative_uncertainty }
  elapsed = @elapsed(time) else fail :out_of_reach
  reading = @read(elapsed) else fail :stopped
  is_ambiguous = @judge_by_tangent(elapsed, uncertainty.value, reading)
    else (not @stays_in_one_turn(elapsed, uncertainty.value))
  Reading { turn, phase_offset, frequency, .. } = reading
  prove every real_time: Seconds {
    if not is_ambiguous and magnitude(real_time.value.units() - time.value.units()) <= spread {
      @covers(@since_epoch(real_time)) and turn_number(@phase(@since_epoch(real_time))) == turn
    }
  } by {
    @stays_between_ends(center, spread, @since_epoch(real_time))
  }

  Arrival { turn, offset: phase_offset / frequency, phase_offset, is_ambiguous }
}

spec fn Model.ends_share_a_turn(self, center: Int, spread: Int) -> Bool {
  @covers(center - spread)
    and @covers(center + spread)
    and turn_number(@phase(center - spread) - (1 << 64))
      == turn_number(@phase(center + spread) + (1 << 64))
}

// Returns none if the star isn't turning forward.
inline fn Model.read(self, elapsed: Fixed) -> Reading? {
  proved require @covers(elapsed.units())
  claim never panics
  claim (result is not none) == (@slope(elapsed.units()) > 1 << 64)
  claim if result is some(reading) {
    reading.is_of(@phase(elapsed.units()), @slope(elapsed.units()))
  }

  if @estimator is some(estimator) and estimator.read(elapsed) is some(reading) { return reading }
  @read_in_full(elapsed)
}

// A *tick* is 2^-44 of a second or of a turn, so that an Int holds three days of them.
const tick_bits = 44

// Judges whether an arrival is ambiguous from the tangent to its phase, without evaluating the ends
// of its uncertainty. It returns none if the curve or the rounding could change the answer.
inline fn Model.judge_by_tangent(self, elapsed: Fixed, spread: Fixed, reading: Reading) -> Bool? {
  proved require spread.units() >= 0,
    reading.is_of(@phase(elapsed.units()), @slope(elapsed.units()))
  claim never panics
  claim if result is some(is_ambiguous) {
    is_ambiguous != @ends_share_a_turn(elapsed.units(), spread.units())
      and @rises(elapsed.units(), spread.units())
  }

  if spread.whole >= 1 << (62 - tick_bits) { return none }
  limit = @reach() - 1 - spread.whole
  if not (-limit < elapsed.whole < limit) { return none }

  // The spread is from this many ticks up to one more, and the slope is within `change` throughout.
  ticks = (spread.whole << tick_bits) + Int(spread.high >> (64 - tick_bits))
  acceleration = try @max_acceleration
  change = try Int.of(((i128(acceleration) * (ticks + 1)) >> tick_bits) + 2)
  if not (0 <= change < reading.slope / 4) { return none }

  // This many ticks, or one fewer, take the phase to the nearer half turn.
  room = (1 << (tick_bits - 1)) - (max(reading.residual, ~reading.residual) >> (64 - tick_bits))
  proof @tangent_decides(elapsed.units(), spread.units(), Tangent {
    slope: reading.slope,
    change,
    ticks,
    room,
  })

  if i128(u64(reading.slope) + u64(change + 1)) * (ticks + 1) <= i128(room - 2) * @reach() {
    return false
  }

  if i128(reading.slope - change) * ticks >= i128(room + 1) * @reach() { return true }
  none
}

// Returns true only if every time within `spread` of `elapsed` surely has the same turn number.
fn Model.stays_in_one_turn(self, elapsed: Fixed, spread: Fixed) -> Bool {
  proved require spread.units() >= 0
  claim never panics
  claim result
    == (@ends_share_a_turn(elapsed.units(), spread.units()) and @keeps_turning(elapsed, spread))
  claim if result { @rises(elapsed.units(), spread.units()) }

  (earliest, latest) = @ends(elapsed, spread) else return false

  // The two ends only settle it if the phase rises all the way from one to the other. A star that
  // slows to a stop could pass into another turn and come back.
  share_a_turn(@phase_after(earliest), @phase_after(latest)) and @keeps_turning(elapsed, spread)
}

// Returns the ends of an uncertainty, or none if either is out of reach.
fn Model.ends(self, elapsed: Fixed, spread: Fixed) -> (Fixed, Fixed)? {
  spec first = elapsed.units() - spread.units()
  spec last = elapsed.units() + spread.units()

  claim never panics
  claim (result is not none) == (@covers(first) and @covers(last))
  claim if result is some(ends) { ends.0.units() == first and ends.1.units() == last }

  earliest = try elapsed.checked_sub(spread)
  latest = try elapsed.checked_add(spread)
  if @reaches(earliest) and @reaches(latest) { (earliest, latest) } else { none }
}

// Returns true only if the star surely keeps over half of its speed within `spread` of `elapsed`.
fn Model.keeps_turning(self, elapsed: Fixed, spread: Fixed) -> Bool {
  require not spread.is_negative()
  claim never panics
  claim if result { @rises(elapsed.units(), spread.units()) }

  (earliest, latest) = @ends(elapsed, spread) else return false
  far = @place(if elapsed.is_negative() { earliest } else { latest }).distance
  change = slope_change(@coefficients, far, @place(spread).distance) else return false
  (_, slope) = @phase_and_slope(elapsed)
  if change.is_negative() or (change.checked_add(change) else return false) >= slope {
    return false
  }

  proof @rises_with_its_tangent(elapsed.units(), spread.units(), Bend {
    far: far.units(),
    change: change.units(),
  })

  true
}

// Both phases are moved outward by the margin, so that rounding never decides a tie.
fn share_a_turn(earliest: Fixed, latest: Fixed) -> Bool {
  spec low = earliest.units() - (1 << 64)
  spec high = latest.units() + (1 << 64)

  claim result == (turn_number(low) == turn_number(high))

  // The harm: a phase in between belongs to another turn, and nobody is told.
  claim if result {
    every phase: Fixed {
      if low <= phase.units() <= high { turn_number(phase.units()) == turn_number(low) }
    }
  }

  earliest.sub(rounding_margin).nearest() == latest.add(rounding_margin).nearest()
}

spec fn turn_number(units: Int) -> Int { (units + (1 << 127)).floor_div(1 << 128) }
