// Reads decimal text exactly, so that a number is rounded only once, after it has been scaled.

part short_numeral, proofs/numeral, proofs/short_numeral

import big { Integer, Nat }
import system
import ./fixed { Fixed, multiply_add }
import ./polynomial { factor_cancels, magnitude, product_is_bounded }
import ./problem { Problem }

// Timing files that come from Fortran write the exponent with a D.
const exponent_marks = ascii_set("eEdD")

// The number `digits * 10^exponent`.
pub type Numeral { digits: Integer, exponent: Integer }

// The same, for claims.
pub spec data Written { digits: Int, exponent: Int }

pub spec fn Numeral.value(self) -> Written {
  Written { digits: @digits.value(), exponent: @exponent.value() }
}

// `self * multiplier / divisor`, exactly, in units of 2^-128.
pub spec fn Written.in_units(self, multiplier: Int, divisor: Int) -> Ratio {
  ratio_of(@digits * multiplier * (1 << 128), divisor, @exponent)
}

// Says that `self * multiplier / divisor` is nearest to this many units of 2^-128.
pub spec fn Written.rounds_to(self, units: Int, multiplier: Int, divisor: Int) -> Bool {
  @in_units(multiplier, divisor).rounds_to(units, :half_even)
}

// Says that it's this many units when it's rounded up.
pub spec fn Written.rounds_up_to(self, units: Int, multiplier: Int, divisor: Int) -> Bool {
  @in_units(multiplier, divisor).rounds_to(units, :ceiling)
}

// What some text means, or none if it isn't a number.
pub spec fn written(text: [u8]) -> Written? {
  opaque

  size = try written_bare(after_sign(text))
  Written { ..size, digits: with_sign(text, size.digits) }
}

spec fn written_bare(text: [u8]) -> Written? {
  mark = mark_in(text)
  places = places_in(text[..mark])
  digits = try number_in(whole_in(text[..mark]) + places)
  exponent = if mark < text.size { try integer_in(text[mark + 1..]) } else { 0 }
  Written { digits, exponent: exponent - places.size }
}

spec fn mark_in(text: [u8]) -> Int {
  text.find_where(byte => byte is 'e' | 'E' | 'd' | 'D') else text.size
}

spec fn whole_in(text: [u8]) -> [u8] { text[..text.find_where(byte => byte == '.') else text.size] }

spec fn places_in(text: [u8]) -> [u8] { text[min(whole_in(text).size + 1, text.size)..] }

spec fn after_sign(text: [u8]) -> [u8] {
  if text.size > 0 and text[0] is '-' | '+' { text[1..] } else { text }
}

spec fn with_sign(text: [u8], size: Int) -> Int {
  if text.size > 0 and text[0] == '-' { -size } else { size }
}

spec fn integer_in(text: [u8]) -> Int? { with_sign(text, try number_in(after_sign(text))) }

spec fn number_in(text: [u8]) -> Int? {
  if text.size > 0 and are_digits(text) { value_of_digits(text, 10) } else { none }
}

spec fn are_digits(text: [u8]) -> Bool {
  every byte in text { '0' <= byte <= '9' }
}

// Reads text such as "641.928", "-4.33e-14" or "1.5D-26", with any number of digits.
pub fn Numeral.parse(text: Str) -> Numeral fails Problem {
  claim if written(text.trim()) is some(number) {
    succeeds and result.value() == number
  } else {
    fails :not_a_number(_)
  }

  read_numeral(text.trim()) else fail :not_a_number(text)
}

fn read_numeral(text: Str) -> Numeral? {
  claim if written(text) is some(number) {
    result is some(numeral) and numeral.value() == number
  } else {
    result is none
  }

  unsigned = without_sign(text)
  mark = unsigned.find_in(exponent_marks) else unsigned.size
  prove mark == mark_in(unsigned)
  (whole, after_point) = unsigned[..mark].cut('.')
  places = after_point else ""
  prove whole == whole_in(unsigned[..mark]) and places == places_in(unsigned[..mark])

  size = try Nat.parse_decimal("{whole}{places}", system.no_limit)
  exponent = if mark < unsigned.size {
    try read_integer(unsigned[mark + 1..])
  } else {
    Integer.from_int(0)
  }

  Numeral {
    digits: Integer.from_sign_and_magnitude(text.starts_with("-"), size),
    exponent: exponent.sub_int(places.size),
  }
}

fn read_integer(text: Str) -> Integer? {
  claim if integer_in(text) is some(number) {
    result is some(integer) and integer.value() == number
  } else {
    result is none
  }

  size = try Nat.parse_decimal(without_sign(text), system.no_limit)
  Integer.from_sign_and_magnitude(text.starts_with("-"), size)
}

fn without_sign(text: Str) -> Str {
  claim result == after_sign(text)

  text.strip_prefix("-") else text.trim_prefix("+")
}

pub fn Numeral.is_positive(self) -> Bool { @digits.sign() > 0 }

pub fn Numeral.is_negative(self) -> Bool { @digits.sign() < 0 }

// Returns the Fixed that's nearest to `self * multiplier / divisor`, or none if that doesn't fit.
pub fn Numeral.scaled(self, multiplier: Nat, divisor: Nat) -> Fixed? {
  require not multiplier.is_zero(), not divisor.is_zero()
  claim if result is some(nearest) {
    @value().rounds_to(nearest.units(), multiplier.value(), divisor.value())
  }

  claim every nearest: Fixed {
    if @value().rounds_to(nearest.units(), multiplier.value(), divisor.value()) {
      result == nearest
    }
  }

  rounded(@digits.mul(multiplier.to_integer()).shl(128), divisor, @exponent, :half_even)
}

// The same, but rounded up, so that a number above 0 never becomes 0.
pub fn Numeral.scaled_up(self, multiplier: Nat, divisor: Nat) -> Fixed? {
  require not multiplier.is_zero(), not divisor.is_zero()
  claim if result is some(above) {
    @value().rounds_up_to(above.units(), multiplier.value(), divisor.value())
  }

  claim if result is some(above) and @value().digits >= 0 { above.units() >= 0 }

  rounded(@digits.mul(multiplier.to_integer()).shl(128), divisor, @exponent, :ceiling)
}

// Returns `numerator * 10^exponent / divisor` units, or none if that doesn't fit.
fn rounded(take numerator: Integer, divisor: Nat, exponent: Integer, rounding: Round) -> Fixed? {
  spec ratio = ratio_of((old numerator).value(), divisor.value(), exponent.value())

  proved require divisor.value() > 0, rounding is :half_even | :ceiling
  claim if result is some(nearest) { ratio.rounds_to(nearest.units(), rounding) }
  claim every nearest: Fixed {
    if ratio.rounds_to(nearest.units(), rounding) { result == nearest }
  }

  // 10^n is more than 2^n, so a count of bits settles an exponent such as 1e999999999, whose power
  // would fill the memory.
  decisive = numerator.magnitude.bit_length() + divisor.bit_length() + 192
  if exponent.abs().to_int() is some(size) and size <= decisive {
    power = Integer.from_int(10).pow(size)
    (above, below) = if exponent.negative {
      (numerator, divisor.to_integer().mul(power))
    } else {
      (numerator.mul(power), divisor.to_integer())
    }

    units = above.div_rounded(below, rounding) else panic("the divisor isn't 0")
    proof ratio.rounds_one_way(units.value(), rounding)
    return Fixed.from_units(units)
  }

  proof exponent_decides(numerator.value(), divisor.value(), exponent.value(), rounding)
  if not (exponent.negative or numerator.is_zero()) { return none }
  Fixed { whole: 0, low: u64(rounding is :ceiling and numerator.sign() > 0) }
}

// What a time in text is counted in.
pub table Unit | seconds: u64 {
  second       | 1
  day          | 86_400
}

// Says that the text is a number, and that `nearest` is the nearest Fixed to that times `seconds`.
pub spec fn means(text: [u8], seconds: u64, nearest: Fixed) -> Bool {
  written(text.trim()) is some(number) and number.rounds_to(nearest.units(), Int(seconds), 1)
}

// Reads a number of `unit`s, and returns the nearest Fixed to that many seconds.
pub inline fn parse_fixed(text: Str, unit: Unit = :second) -> Fixed fails Problem {
  claim same as parse_any

  proof bare_text_is_whole(text)
  read_bare(text, unit) else read_short(text, unit) else parse_any(text, unit)
}

fn parse_any(text: Str, unit: Unit) -> Fixed fails Problem {
  claim if succeeds { means(text, unit.seconds, result) }
  claim every nearest: Fixed {
    if means(text, unit.seconds, nearest) { succeeds and result == nearest }
  }

  Numeral.parse(text).scaled(Nat.from_u64(unit.seconds), Nat.from_u64(1)) else fail :too_large(text)
}
