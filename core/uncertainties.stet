// Gives a model's phase and rates uncertainties, and says how much doubt they leave.

part of model

// Returns the same model with these uncertainties, in place of any that it had. Each is the
// half-width of a hard interval, and `rates` has those of F0, F1 and so on. Any left out are 0.
pub fn Model.with_uncertainties(self, rates: [Str], phase: Str = "0") -> Model
    fails Problem | DoubtProblem {
  if rates.size >= @coefficients.size { fail DoubtProblem.too_many_uncertainties }

  var texts: List<Str> = [phase]
  texts.extend(rates)
  Model { ..self, doubt: Doubt.new(texts, @scale) }
}

// Returns how many turns the uncertainties could move the phase at `time`. It's never below the
// exact value, and is less than 2^-100 above it.
pub fn Model.doubt_at(self, time: Seconds) -> Fixed fails Problem | DoubtProblem {
  elapsed = @elapsed(time) else fail Problem.out_of_reach
  @doubt_after(elapsed) else fail DoubtProblem.too_much_doubt
}

fn Model.doubt_after(self, elapsed: Fixed) -> Fixed? {
  require @reaches(elapsed)

  @doubt.at(@place(elapsed).distance)
}
