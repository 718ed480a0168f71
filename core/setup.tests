// What the tests of stepping and of rows share. It's not in tests/helpers.tests, since a user can't
// make a Stepper.

import /tests/helpers { exact_star }
import ./seconds { Seconds }
import ./stepper { Stepper }

pub fn stepper_for(rates: [Str], start: Str, interval: Str, bins: Int) -> Stepper {
  Stepper.new(exact_star(rates), Seconds.parse(start), Seconds.parse(interval), bins)
}
