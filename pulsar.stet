// Counts a pulsar's turns over decades, in 192-bit fixed point, and folds samples into a pulse
// profile.

pub module

import ./core/fixed
import ./core/fold
import ./core/model
import ./core/problem
import ./core/seconds
import ./core/stepper
import ./core/tally

// A number with 64 bits before the point and 128 after it, such as a phase in turns.
pub type Fixed = fixed.Fixed

// A time or a length of time, read from decimal text.
pub type Seconds = seconds.Seconds

// A star's spin, which gives its phase at any time.
pub type Model = model.Model

// A pulse's turn number, timing offset and possible turns.
pub type Arrival = model.Arrival

// The lowest and the highest turn that a pulse could belong to.
pub type TurnRange = model.TurnRange

// A profile that's being built from batches of samples.
pub type Fold = fold.Fold

// The sum and the count of the samples in each phase bin.
pub type Profile = tally.Profile

// Why a call was refused.
pub type Problem = problem.Problem

// Why a call about uncertain rates was refused, if that isn't a Problem.
pub type DoubtProblem = problem.DoubtProblem

// Why a batch's time names no sample.
pub type TimeProblem = problem.TimeProblem

// A stepped phase is ahead of the directly evaluated one by between 0 and this many turns: 2^-32.
pub const step_bound = stepper.step_bound

// The most bins that a profile can have: 2^24.
pub const max_bins = problem.max_bins
