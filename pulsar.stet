// Counts a pulsar's turns over decades, in 192-bit fixed point.

pub module

import ./core/fixed

// A number with 64 bits before the point and 128 after it, such as a phase in turns.
pub type Fixed = fixed.Fixed
