// Reads decimal text exactly, so that a number is rounded only once, after it has been scaled.

part short_numeral

import big { Integer, Nat }
import system
import ./fixed { Fixed, multiply_add }
import ./problem { Problem }

// Timing files that come from Fortran write the exponent with a D.
const exponent_marks = ascii_set("eEdD")

// The number `digits * 10^exponent`.
pub type Numeral { digits: Integer, exponent: Integer }

// Reads text such as "641.928", "-4.33e-14" or "1.5D-26", with any number of digits.
pub fn Numeral.parse(text: Str) -> Numeral fails Problem {
  read_numeral(text.trim()) else fail :not_a_number(text)
}

fn read_numeral(text: Str) -> Numeral? {
  is_negative = text.starts_with("-")
  unsigned = if is_negative { text[1..] } else { text.trim_prefix("+") }
  mark = unsigned.find_in(exponent_marks) else unsigned.size
  exponent_text = if mark < unsigned.size { unsigned[mark + 1..] } else { "0" }
  (whole, after_point) = unsigned[..mark].cut('.')
  places = after_point else ""

  magnitude = try Nat.parse_decimal("{whole}{places}", system.no_limit)
  exponent = try Integer.parse_decimal(exponent_text, system.no_limit)
  Numeral {
    digits: Integer.from_sign_and_magnitude(is_negative, magnitude),
    exponent: exponent.sub_int(places.size),
  }
}

pub fn Numeral.is_positive(self) -> Bool { @digits.sign() > 0 }

// Returns the Fixed that's nearest to `self * multiplier / divisor`, or none if that doesn't fit.
pub fn Numeral.scaled(self, multiplier: Nat, divisor: Nat) -> Fixed? {
  require not multiplier.is_zero(), not divisor.is_zero()

  var numerator = @digits.mul(multiplier.to_integer()).shl(128)
  var denominator = divisor.to_integer()
  if numerator.is_zero() { return Fixed { whole: 0 } }

  // 10^n is more than 2^n, so a count of bits settles an exponent such as 1e999999999, whose power
  // would fill the memory.
  decisive = numerator.magnitude.bit_length() + divisor.bit_length() + 64
  if @exponent.abs().to_int() is some(size) and size <= decisive {
    power = Integer.from_int(10).pow(size)
    if @exponent.negative {
      denominator = denominator.mul(power)
    } else {
      numerator = numerator.mul(power)
    }

    units = numerator.div_rounded(denominator, :half_even) else panic("the divisor isn't 0")
    return Fixed.from_units(units)
  }

  if @exponent.negative { Fixed { whole: 0 } } else { none }
}

// What a time in text is counted in.
pub table Unit | seconds: u64 {
  second       | 1
  day          | 86_400
}

// Reads a number of `unit`s, and returns the nearest Fixed to that many seconds.
pub inline fn parse_fixed(text: Str, unit: Unit = :second) -> Fixed fails Problem {
  tested claim same as parse_any

  read_bare(text, unit) else read_short(text, unit) else parse_any(text, unit)
}

fn parse_any(text: Str, unit: Unit) -> Fixed fails Problem {
  Numeral.parse(text).scaled(Nat.from_u64(unit.seconds), Nat.from_u64(1)) else fail :too_large(text)
}
