// A plain model of a star for the tests, in integers of any size. It shares no arithmetic with the
// package.

import big { Integer, Nat }
import random { Rng }
import ./fixed { Fixed }
import ./model { Model }
import ./seconds { Seconds }

pub fn integer(n: Int) -> Integer { Integer.from_int(n) }

// Returns a number's exact value, in units of 2^-128.
pub fn units_of(x: Fixed) -> Integer {
  integer(x.whole).shl(128).add(Nat.from_limbs([x.low, x.high]).to_integer())
}

// Returns this many units of 2^-128 seconds.
pub fn seconds_of(units: Integer) -> Seconds {
  words = units.sub(units.shr(128).shl(128)).magnitude.low_limbs(2)
  whole = units.shr(128).to_int() else panic("a test's times fit")
  Seconds { value: Fixed { whole, high: words[1], low: words[0] } }
}

// The number `digits / 10^places`.
pub data Rate { digits: Int, places: Size }

fn Rate.text(self) -> Text { "{@digits}e-{@places}" }

// A star whose phase is 0 at time 0.
pub data Star { rates: List<Rate> }

pub fn Star.model(self) -> Model {
  texts = @rates.map(rate => rate.text())
  Model.new(Seconds { value: Fixed { whole: 0 } }, texts.map(text => text[..]))
}

// Returns the sum of `rate * time^n / n!`. Both that and `time` are in units of 2^-128, and the sum
// is rounded down from 64 more bits.
pub fn Star.phase(self, time: Integer) -> Integer {
  var sum = integer(0), factorial = integer(1)
  for index, rate in @rates {
    factorial = factorial.mul_int(index + 1)
    divisor = factorial.mul(integer(10).pow(rate.places)).shl(128 * index)
    term = time.pow(index + 1).mul_int(rate.digits).shl(64).div_rounded(divisor, :floor)
    sum = sum.add(term else panic("the divisor isn't 0"))
  }

  sum.shr(64)
}

// Returns the spin frequency, in units of 2^-128 Hz.
pub fn Star.frequency(self, time: Integer) -> Integer {
  at_epoch = Star { rates: [@rates[0]] }.phase(integer(1).shl(128))
  at_epoch.add(Star { rates: copy @rates[1..] }.phase(time))
}

// Returns a star of 1 to 8 rates, from 0.01 Hz to 1,000 Hz. Its rates fall off like those of a
// lone star, of one in a tight orbit, or of anything between.
pub fn any_star(edit rng: Rng) -> Star {
  var rates: List<Rate> = [
    Rate { digits: rng.between(1_000_000_000, 1_000_000_000_000), places: rng.between(9, 11) },
  ]
  decay = rng.between(1, 14)
  for index in 1..rng.between(1, 8) {
    digits = rng.between(-1_000_000_000_000, 1_000_000_000_000)
    rates.push(Rate { digits, places: 11 + decay * index + rng.below(3) })
  }

  Star { rates }
}

// Returns a length of time below 2^bits seconds, in units of 2^-128.
pub fn any_span(edit rng: Rng, bits: Int) -> Integer {
  Nat.from_limbs([rng.next(), rng.next(), rng.next()]).shr(64 - bits).to_integer()
}

// Returns a time within `reach` of 0, on either side. It's often near the end of that.
pub fn any_time(edit rng: Rng, reach: Int) -> Integer {
  bits = reach.trailing_zeros()
  span = any_span(edit rng, if rng.chance(0.3) { bits } else { rng.between(0, bits) })
  if rng.chance(0.5) { span.neg() } else { span }
}

// The uncertainties of a star's phase and of its first rates.
pub data Widths { phase: Rate, rates: List<Rate> }

// Returns uncertainties from far below the star's rates to above them. Some are 0, or are left out.
pub fn any_widths(edit rng: Rng, star: Star) -> Widths {
  finest = rng.between(0, 30)
  var rates = List<Rate>()
  for rate in star.rates[..rng.between(0, star.rates.size)] {
    rates.push(any_width(edit rng, rate.places + rng.between(finest / 2, finest)))
  }

  Widths { phase: any_width(edit rng, 12 + rng.between(0, 4)), rates }
}

fn any_width(edit rng: Rng, places: Size) -> Rate {
  Rate { digits: if rng.chance(0.2) { 0 } else { rng.below(3_000_000_000_000) }, places }
}

pub fn Widths.given_to(self, model: Model) -> Model {
  texts = @rates.map(rate => rate.text())
  model.with_uncertainties(texts.map(text => text[..]), phase: @phase.text())
}

// Exactly `above / below` turns.
pub data Turns { above: Integer, below: Integer }

pub fn Turns.is_under(self, whole: Int) -> Bool { @above.compare(@below.mul_int(whole)) < 0 }

// Says that `answer` isn't below this, and is less than 2^-100 above it.
pub fn Turns.is_just_below(self, answer: Fixed) -> Bool {
  excess = units_of(answer).mul(@below).sub(@above.shl(128))
  not excess.negative and excess.compare(@below.shl(28)) < 0
}

pub fn Widths.doubt(self, time: Integer) -> Turns {
  var above = integer(0)
  for power in 0..=@rates.size { above = above.add(@term(power, time).abs()) }
  Turns { above, below: @denominator() }
}

pub fn Widths.smear(self, first: Integer, last: Integer) -> Turns {
  // A term's extremes are at the ends, or at the epoch.
  times = [first, last, if first.negative and not last.negative { integer(0) } else { first }]
  var above = integer(0)
  for power in 1..=@rates.size {
    var values = times.map(time => @term(power, time))
    values.sort_with((a, b) => a.compare(b) < 0)
    above = above.add(values[2].sub(values[0]))
  }

  Turns { above, below: @denominator() }
}

// Returns `width * time^power / power!`, times `denominator()`.
fn Widths.term(self, power: Size, time: Integer) -> Integer {
  width = if power == 0 { @phase } else { @rates[power - 1] }
  if width.digits == 0 { return integer(0) }
  var term = time.pow(power).mul_int(width.digits).mul(integer(10).pow(@places() - width.places))
  for factor in power + 1..=@rates.size { term = term.mul_int(factor).shl(128) }
  term
}

// This makes every term a whole number.
fn Widths.denominator(self) -> Integer {
  var product = integer(10).pow(@places())
  for factor in 1..=@rates.size { product = product.mul_int(factor).shl(128) }
  product
}

fn Widths.places(self) -> Size { @phase.places + @rates.sum(rate => Int(rate.places)) }

// Returns the phase of an allowed star, in units of 2^-128. Its phase at the epoch, and then each
// rate, is off by its own count of `halves` of its uncertainty.
pub fn Widths.phase_of(self, star: Star, halves: [Int], time: Integer) -> Integer {
  var off = integer(0)
  for power, count in halves { off = off.add(@term(power, time).mul_int(count)) }
  units = off.shl(127).div_rounded(@denominator(), :floor) else panic("the divisor isn't 0")
  star.phase(time).add(units)
}
