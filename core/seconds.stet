// Times and lengths of time, to 2^-128 of a second.

import ./fixed { Fixed }
import ./numeral
import ./problem { Problem }

// A length of time, or a time counted from any origin that all of a model's times share.
pub data Seconds { value: Fixed }

// Reads a number of seconds, such as "64e-6".
pub fn Seconds.parse(text: Str) -> Seconds fails Problem {
  Seconds { value: numeral.parse_fixed(text) }
}

// Reads a number of days of 86,400 seconds, such as the Modified Julian Date "55000.25".
pub fn Seconds.parse_days(text: Str) -> Seconds fails Problem {
  Seconds { value: numeral.parse_fixed(text, :day) }
}

// Returns the exact sum, or none if it's beyond 2^63 seconds.
pub fn Seconds.checked_add(self, other: Seconds) -> Seconds? {
  Seconds { value: try @value.checked_add(other.value) }
}
