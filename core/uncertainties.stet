// Gives a model's phase and rates uncertainties, and says how much doubt they leave. A star
// is *allowed* if its phase and each of its rates are within their uncertainties.

part of model

// Returns the same model with these uncertainties. Each is the half-width of a hard interval, and
// `rates` has those of F0, F1 and so on. One that's given replaces its old value, and one that's
// left out keeps it. They're all 0 on a new model.
pub fn Model.with_uncertainties(self, rates: [Str], phase: Str? = none) -> Model
    fails Problem | DoubtProblem {
  claim if succeeds { rates.size < @coefficients.size }

  // The harm: an uncertainty is dropped, or is changed without being given.
  claim if succeeds {
    result.uncertainties.size == max(@uncertainties.size, rates.size + 1)
      and result.uncertainties[0] == (phase else @uncertainties[0])
      and every power in 1..result.uncertainties.size {
        result.uncertainties[power]
          == if power <= rates.size { rates[power - 1] } else { @uncertainties[power] }
      }
  }

  claim if succeeds {
    identical(Model { ..result, uncertainties: @uncertainties, doubt: @doubt }, self)
  }

  if rates.size >= @coefficients.size { fail DoubtProblem.too_many_uncertainties }

  var texts: List<Text> = [phase else @uncertainties[0]]
  texts.append(rates.map(rate => copy rate))
  for power in texts.size..@uncertainties.size { texts.push(@uncertainties[power]) }
  Model { ..self, doubt: Doubt.new(texts, @scale), uncertainties: texts }
}

// Returns how many turns the uncertainties could move the phase at `time`. It's never below the
// exact value, and is less than 2^-100 above it.
pub fn Model.doubt_at(self, time: Seconds) -> Fixed fails Problem | DoubtProblem {
  spec since = @since_epoch(time)

  claim never panics
  claim succeeds == @gives_doubt(since)
  claim if succeeds { result.units() == @doubt_units(since) }
  claim if @doubt.is_zero() and @covers(since) { succeeds and result.units() == 0 }

  elapsed = @elapsed(time) else fail Problem.out_of_reach
  @doubt_after(elapsed) else fail DoubtProblem.too_much_doubt
}

// No allowed star's exact phase is further from the stated star's than the doubt. `gap` is the
// difference of their polynomials.
internal proof fn Model.doubt_covers_every_star(self, gap: Exact, elapsed: Int) {
  require is_allowed(gap, @uncertainties, @scale)
  require @gives_doubt(elapsed), gap.x == of_reach(elapsed, @scale)
  claim magnitude(gap.value()) <= @doubt_units(elapsed) * gap.unit()

  @doubt.covers_allowed(gap, @uncertainties, @scale)
}

// The doubt is less than 2^-100 above its `exact` value, and is given if that's under 2^40 turns.
internal proof fn Model.doubt_is_close(self, exact: Exact, elapsed: Int) {
  require is_furthest(exact, @uncertainties, @scale), exact.terms.size <= 1 << 26
  require @covers(elapsed), exact.x == @distance(elapsed)
  claim if @gives_doubt(elapsed) {
    (@doubt_units(elapsed) - (1 << (128 - 100))) * exact.unit() < exact.value()
  } else {
    (1 << (128 + 40)) * exact.unit() < exact.value()
  }

  @is_short_of_one(elapsed)
  @doubt.is_near_furthest(exact, @uncertainties, @scale)
  factor_cancels(exact.terms.size, 1 << 26, exact.unit())
}

internal spec fn Model.doubt_units(self, elapsed: Int) -> Int { @doubt.turns(@distance(elapsed)) }

internal spec fn Model.gives_doubt(self, elapsed: Int) -> Bool {
  @covers(elapsed) and @doubt.is_given(@distance(elapsed))
}

spec fn Model.distance(self, elapsed: Int) -> Int { magnitude(of_reach(elapsed, @scale)) }

fn Model.doubt_after(self, elapsed: Fixed) -> Fixed? {
  require @reaches(elapsed)
  claim never panics
  claim (result is not none) == @gives_doubt(elapsed.units())
  claim if result is some(turns) {
    turns.units() == @doubt_units(elapsed.units()) and 0 <= turns.whole < 1 << 41
  }

  @doubt.at(@place(elapsed).distance)
}

// Returns the smear between two times, in seconds from the epoch, unless either's doubt is refused.
internal fn Model.smear(self, first: Fixed, last: Fixed) -> Fixed? {
  require @reaches(first), @reaches(last)

  @doubt.smear(@place(first), @place(last))
}

// Returns the greatest whole number of seconds from the epoch, within reach, at which the doubt is
// below `limit` turns. It's none if the doubt isn't below that even at the epoch.
pub fn Model.count_kept_for(self, limit: Str = "0.5") -> Int? fails Problem | DoubtProblem {
  claim if succeeds {
    read_limit(limit) returns turns
      and 0 <= (result else 0) < @reach()
      and every seconds in 0..@reach() {
        @is_below(seconds, turns) == (result is some(last) and seconds <= last)
      }
  }

  turns = read_limit(limit)

  // A binary search, since the doubt never falls.
  var kept = -1, lost = @reach()
  while lost - kept > 1 {
    decreases lost - kept
    invariant -1 <= kept < lost <= @reach()
    invariant (kept < 0 or @is_below(kept, turns))
      and (lost == @reach() or not @is_below(lost, turns))

    middle = kept + (lost - kept) / 2
    if @doubt_after(Fixed { whole: middle }) is some(given) and given < turns {
      kept = middle
    } else {
      lost = middle
    }
  }

  prove every seconds in 0..@reach() { @is_below(seconds, turns) == (seconds <= kept) } by {
    // The last second that's kept settles those before it, and the first that's lost those after.
    if seconds <= kept {
      @was_below(seconds, kept, turns)
    } else {
      @was_below(lost, seconds, turns)
    }
  }

  if kept < 0 { none } else { kept }
}

spec fn Model.is_below(self, seconds: Int, limit: Fixed) -> Bool {
  @gives_doubt(seconds * (1 << 128)) and @doubt_units(seconds * (1 << 128)) < limit.units()
}

proof fn Model.was_below(self, earlier: Int, later: Int, limit: Fixed) {
  require 0 <= earlier <= later
  claim if @is_below(later, limit) { @is_below(earlier, limit) }

  @doubt.never_falls(@distance(earlier * (1 << 128)), @distance(later * (1 << 128)))
}

// It's rounded up, so a Fixed is below the result just if it's below the limit as that's written.
fn read_limit(text: Str) -> Fixed fails Problem | DoubtProblem {
  claim if succeeds {
    written(text.trim()) is some(number)
      and number.rounds_up_to(result.units(), 1, 1)
      and 0 < result.units() <= 1 << 127
  }

  one = Nat.from_u64(1)
  if Numeral.parse(text).scaled_up(one, one) is some(limit)
      and (Fixed { whole: 0 }) < limit <= (Fixed { whole: 0, high: 1 << 63 }) {
    return limit
  }

  fail DoubtProblem.bad_limit(text)
}
