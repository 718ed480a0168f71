// Helpers that let tests work out answers with integers of any size.

import big { Integer, Nat }
import ./fixed { Fixed }

pub fn integer(n: Int) -> Integer { Integer.from_int(n) }

// Returns a number's exact value, in units of 2^-128.
pub fn units_of(x: Fixed) -> Integer {
  integer(x.whole).shl(128).add(Nat.from_limbs([x.low, x.high]).to_integer())
}
