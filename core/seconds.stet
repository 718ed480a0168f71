// Times and lengths of time, to 2^-128 of a second.

import ./fixed { Fixed, fits }
import ./numeral
import ./problem { Problem }

// A length of time, or a time counted from any origin that all of a model's times share.
pub data Seconds { value: Fixed }

// Reads a number of seconds, such as "64e-6".
pub fn Seconds.parse(text: Str) -> Seconds fails Problem {
  claim if succeeds {
    numeral.means(text, 1, result.value)
  } else {
    every value: Fixed { not numeral.means(text, 1, value) }
  }

  Seconds { value: numeral.parse_fixed(text) }
}

// Reads a number of days of 86,400 seconds, such as the Modified Julian Date "55000.25".
pub fn Seconds.parse_days(text: Str) -> Seconds fails Problem {
  claim if succeeds {
    numeral.means(text, 24 * 60 * 60, result.value)
  } else {
    every value: Fixed { not numeral.means(text, 24 * 60 * 60, value) }
  }

  Seconds { value: numeral.parse_fixed(text, :day) }
}

// Returns the exact sum, or none if it's beyond 2^63 seconds.
pub fn Seconds.checked_add(self, other: Seconds) -> Seconds? {
  spec sum = @value.units() + other.value.units()

  claim if result is some(total) { total.value.units() == sum } else { not fits(sum) }

  Seconds { value: try @value.checked_add(other.value) }
}
