// Gives a pulse's time of arrival its turn number and its timing offset.

part of model

pub data Arrival {
  // The whole number of turns that's nearest to the phase.
  turn: Int,
  // How many seconds late the pulse was for that turn. It's negative if the pulse was early.
  offset: F64,
  // The same in turns, from -0.5 to 0.5.
  phase_offset: F64,
  // True if a time within the uncertainty could have another turn number.
  is_ambiguous: Bool,
}

// Numbers a pulse that arrived between `time - uncertainty` and `time + uncertainty`.
pub fn Model.arrival(self, time: Seconds, uncertainty: Seconds) -> Arrival fails Problem {
  if uncertainty.value.is_negative() { fail :negative_uncertainty }
  elapsed = @elapsed(time) else fail :out_of_reach
  Reading { turn, phase_offset, frequency, .. } = @read(elapsed) else fail :stopped
  is_ambiguous = @judge_by_tangent(elapsed, uncertainty.value, phase_offset, frequency)
    else (not @stays_in_one_turn(elapsed, uncertainty.value, frequency))
  Arrival { turn, offset: phase_offset / frequency, phase_offset, is_ambiguous }
}

// Returns none if the star isn't turning forward.
inline fn Model.read(self, elapsed: Fixed) -> Reading? {
  if @estimator is some(estimator) and estimator.read(elapsed) is some(reading) { return reading }
  @read_in_full(elapsed)
}

// Judges whether an arrival is ambiguous from the tangent to its phase, in floats. It returns none
// unless `stays_in_one_turn` would surely agree.
inline fn Model.judge_by_tangent(
  self,
  elapsed: Fixed,
  spread: Fixed,
  phase_offset: F64,
  frequency: F64,
) -> Bool? {
  if spread.whole != 0 or not (1 - @reach() < elapsed.whole < @reach() - 1) { return none }

  // The spread is rounded up to a whole number of ticks.
  tick = 1.0 / F64(1 << 62)
  seconds = F64(Int(spread.high >> 2) + 1) * tick
  frequency_change = @max_acceleration * seconds
  if 4.0 * frequency_change >= frequency { return none }

  // The doubt is twice what the curve and that tick could come to, and far more than the floats and
  // `rounding_margin` could.
  past_half = phase_offset.abs() + frequency * seconds - 0.5
  doubt = frequency_change * seconds + 2.0 * tick * frequency + 1.0 / F64(1 << 40)
  if past_half.abs() > doubt { past_half > 0.0 } else { none }
}

// Returns true only if every time within `spread` of `elapsed` surely has the same turn number.
fn Model.stays_in_one_turn(self, elapsed: Fixed, spread: Fixed, frequency: F64) -> Bool {
  earliest = elapsed.checked_sub(spread) else return false
  latest = elapsed.checked_add(spread) else return false
  if not @reaches(earliest) or not @reaches(latest) { return false }

  // The two ends only settle it if the phase rises all the way from one to the other. A star that
  // slows to a stop could pass into another turn and come back. The 2 covers the floats' rounding.
  farthest = elapsed.to_float().abs() + spread.to_float()
  if 2.0 * spread.to_float() * @derivative_bound(2, farthest) >= frequency { return false }

  share_a_turn(@phase_after(earliest), @phase_after(latest))
}

// Both phases are moved outward by the margin, so that rounding never decides a tie.
fn share_a_turn(earliest: Fixed, latest: Fixed) -> Bool {
  spec low = earliest.units() - (1 << 64)
  spec high = latest.units() + (1 << 64)

  claim result == (turn_number(low) == turn_number(high))

  // The harm: a phase in between belongs to another turn, and nobody is told.
  claim if result {
    every phase: Fixed {
      if low <= phase.units() <= high { turn_number(phase.units()) == turn_number(low) }
    }
  }

  earliest.sub(rounding_margin).nearest() == latest.add(rounding_margin).nearest()
}

spec fn turn_number(units: Int) -> Int { (units + (1 << 127)).floor_div(1 << 128) }
