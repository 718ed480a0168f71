// Counts a pulsar's turns over decades, in 192-bit fixed point.

pub module

import ./core/fixed
import ./core/model
import ./core/problem
import ./core/seconds

// A number with 64 bits before the point and 128 after it, such as a phase in turns.
pub type Fixed = fixed.Fixed

// A time or a length of time, read from decimal text.
pub type Seconds = seconds.Seconds

// A star's spin, which gives its phase at any time.
pub type Model = model.Model

// A pulse's turn number and timing offset.
pub type Arrival = model.Arrival

// Why a call was refused.
pub type Problem = problem.Problem
