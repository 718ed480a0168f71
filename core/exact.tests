// A plain model of a star for the tests, in integers of any size. It shares no arithmetic with the
// package.

import big { Integer, Nat }
import random { Rng }
import ./fixed { Fixed }
import ./model { Model }
import ./seconds { Seconds }

pub fn integer(n: Int) -> Integer { Integer.from_int(n) }

// Returns a number's exact value, in units of 2^-128.
pub fn units_of(x: Fixed) -> Integer {
  integer(x.whole).shl(128).add(Nat.from_limbs([x.low, x.high]).to_integer())
}

// Returns this many units of 2^-128 seconds.
pub fn seconds_of(units: Integer) -> Seconds {
  words = units.sub(units.shr(128).shl(128)).magnitude.low_limbs(2)
  whole = units.shr(128).to_int() else panic("a test's times fit")
  Seconds { value: Fixed { whole, high: words[1], low: words[0] } }
}

// The number `digits / 10^places`.
pub data Rate { digits: Int, places: Size }

// A star whose phase is 0 at time 0.
pub data Star { rates: List<Rate> }

pub fn Star.model(self) -> Model {
  texts = @rates.map(rate => "{rate.digits}e-{rate.places}")
  Model.new(Seconds { value: Fixed { whole: 0 } }, texts.map(text => text[..]))
}

// Returns the sum of `rate * time^n / n!`. Both that and `time` are in units of 2^-128, and the sum
// is rounded down from 64 more bits.
pub fn Star.phase(self, time: Integer) -> Integer {
  var sum = integer(0), factorial = integer(1)
  for index, rate in @rates {
    factorial = factorial.mul_int(index + 1)
    divisor = factorial.mul(integer(10).pow(rate.places)).shl(128 * index)
    term = time.pow(index + 1).mul_int(rate.digits).shl(64).div_rounded(divisor, :floor)
    sum = sum.add(term else panic("the divisor isn't 0"))
  }

  sum.shr(64)
}

// Returns the spin frequency, in units of 2^-128 Hz.
pub fn Star.frequency(self, time: Integer) -> Integer {
  at_epoch = Star { rates: [@rates[0]] }.phase(integer(1).shl(128))
  at_epoch.add(Star { rates: copy @rates[1..] }.phase(time))
}

// Returns a star of 1 to 8 rates, from 0.01 Hz to 1,000 Hz. Its rates fall off like those of a
// lone star, of one in a tight orbit, or of anything between.
pub fn any_star(edit rng: Rng) -> Star {
  var rates: List<Rate> = [
    Rate { digits: rng.between(1_000_000_000, 1_000_000_000_000), places: rng.between(9, 11) },
  ]
  decay = rng.between(1, 14)
  for index in 1..rng.between(1, 8) {
    digits = rng.between(-1_000_000_000_000, 1_000_000_000_000)
    rates.push(Rate { digits, places: 11 + decay * index + rng.below(3) })
  }

  Star { rates }
}

// Returns a length of time below 2^bits seconds, in units of 2^-128.
pub fn any_span(edit rng: Rng, bits: Int) -> Integer {
  Nat.from_limbs([rng.next(), rng.next(), rng.next()]).shr(64 - bits).to_integer()
}

// Returns a time within `reach` of 0, on either side. It's often near the end of that.
pub fn any_time(edit rng: Rng, reach: Int) -> Integer {
  bits = reach.trailing_zeros()
  span = any_span(edit rng, if rng.chance(0.3) { bits } else { rng.between(0, bits) })
  if rng.chance(0.5) { span.neg() } else { span }
}
