// Signed 192-bit fixed point, with 64 bits before the point and 128 after it.

import big { Integer, Nat }

// The number `whole + high / 2^64 + low / 2^128`. The fraction is never negative, so -0.25 has a
// `whole` of -1.
pub data Fixed { whole: Int, high: u64 = 0, low: u64 = 0 }

Fixed is Ordered

// A number from 0 up to 1, with 192 bits after the point.
pub data Fraction { high: u64, middle: u64, low: u64 }

pub Fraction is Ordered

// The exact value, in units of 2^-128.
pub spec fn Fixed.units(self) -> Int { @whole * (1 << 128) + Int(@high) * (1 << 64) + Int(@low) }

// The exact value, in units of 2^-192.
pub spec fn Fraction.units(self) -> Int {
  Int(@high) * (1 << 128) + Int(@middle) * (1 << 64) + Int(@low)
}

pub spec fn fits(units: Int) -> Bool { -(1 << 191) <= units < 1 << 191 }

// Returns the exact sum, or none if it doesn't fit.
pub inline fn Fixed.checked_add(self, other: Fixed) -> Fixed? {
  claim (result is not none) == fits(@units() + other.units())
  claim if result is some(sum) { sum.units() == @units() + other.units() }

  low = i128(@low) + i128(other.low)
  high = i128(@high) + i128(other.high) + (low >> 64)
  whole = try Int.of(i128(@whole) + i128(other.whole) + (high >> 64))
  Fixed { whole, high: u64.wrap(high), low: u64.wrap(low) }
}

// Returns the exact difference, or none if it doesn't fit.
pub inline fn Fixed.checked_sub(self, other: Fixed) -> Fixed? {
  claim (result is not none) == fits(@units() - other.units())
  claim if result is some(difference) { difference.units() == @units() - other.units() }

  low = i128(@low) - i128(other.low)
  high = i128(@high) - i128(other.high) + (low >> 64)
  whole = try Int.of(i128(@whole) - i128(other.whole) + (high >> 64))
  Fixed { whole, high: u64.wrap(high), low: u64.wrap(low) }
}

// Returns the exact sum, which has to fit.
pub inline fn Fixed.add(self, other: Fixed) -> Fixed {
  @checked_add(other) else panic("a sum doesn't fit in 192 bits")
}

// Returns the exact difference, which has to fit.
pub inline fn Fixed.sub(self, other: Fixed) -> Fixed {
  @checked_sub(other) else panic("a difference doesn't fit in 192 bits")
}

// Adds modulo 1, for phases whose whole turns don't matter.
internal inline fn Fixed.add_fractions(self, other: Fixed) -> Fixed {
  claim result.units() == (@units() + other.units()).floor_mod(1 << 128)

  low = @low +% other.low
  Fixed { whole: 0, high: @high +% other.high +% u64(low < @low), low }
}

// Subtracts modulo 1.
internal inline fn Fixed.sub_fractions(self, other: Fixed) -> Fixed {
  claim result.units() == (@units() - other.units()).floor_mod(1 << 128)

  Fixed { whole: 0, high: @high -% other.high -% u64(@low < other.low), low: @low -% other.low }
}

pub fn Fixed.is_negative(self) -> Bool { @whole < 0 }

pub fn Fixed.abs(self) -> Fixed {
  if @is_negative() { Fixed { whole: 0 }.sub(self) } else { self }
}

// Returns the exact product, which has to fit.
internal fn Fixed.times_count(self, count: Int) -> Fixed {
  require count >= 0
  claim result.units() == @units() * count

  (first_carry, low) = multiply_add(@low, u64(count), 0, 0)
  (second_carry, high) = multiply_add(@high, u64(count), first_carry, 0)
  Fixed { whole: Int(i128(@whole) * count + second_carry), high, low }
}

// Returns the product, rounded down to a unit. It always fits, since the factor is less than 1.
internal fn Fixed.times(self, factor: Fraction) -> Fixed {
  claim 0 <= @units() * factor.units() - result.units() * (1 << 192) < 1 << 192

  first = shifted_product(@low, factor, Fraction { high: 0, middle: 0, low: 0 })
  second = shifted_product(@high, factor, first)
  third = shifted_product(u64.wrap(@whole), factor, second)

  // A negative `whole` was read as 2^64 too large, which added `factor` to these three words.
  excess = if @is_negative() { factor } else { Fraction { high: 0, middle: 0, low: 0 } }
  spec dropped = @units() * factor.units() - (third.units() - excess.units()) * (1 << 192)
  prove 0 <= dropped < 1 << 192
  prove -(1 << 191) * factor.units() <= @units() * factor.units() <= (1 << 191) * factor.units()
  signed_difference(third, excess)
}

// Subtracts one row of three words from another, and reads the result as a signed number.
inline fn signed_difference(a: Fraction, b: Fraction) -> Fixed {
  claim if fits(a.units() - b.units()) { result.units() == a.units() - b.units() }

  low = i128(a.low) - i128(b.low)
  high = i128(a.middle) - i128(b.middle) + (low >> 64)
  whole = i128(a.high) - i128(b.high) + (high >> 64)
  Fixed { whole: Int.wrap(whole), high: u64.wrap(high), low: u64.wrap(low) }
}

// One row of a long multiplication: `word * factor + carried`, without its lowest word.
internal inline fn shifted_product(word: u64, factor: Fraction, carried: Fraction) -> Fraction {
  claim result.units() == (Int(word) * factor.units() + carried.units()) / (1 << 64)

  (first_carry, _) = multiply_add(word, factor.low, carried.low, 0)
  (second_carry, low) = multiply_add(word, factor.middle, carried.middle, first_carry)
  (high, middle) = multiply_add(word, factor.high, carried.high, second_carry)
  Fraction { high, middle, low }
}

// Returns the high and low words of `a * b + c + d`, which always fits in two.
internal inline fn multiply_add(a: u64, b: u64, c: u64, d: u64) -> (u64, u64) {
  claim Int(result.0) * (1 << 64) + Int(result.1) == Int(a) * Int(b) + Int(c) + Int(d)

  low = i128(a *% b) + i128(c) + i128(d)
  (a.mul_high(b) +% u64.wrap(low >> 64), u64.wrap(low))
}

// Returns the nearest integer, which has to fit. A half goes up.
pub fn Fixed.nearest(self) -> Int {
  claim -(1 << 127) <= @units() - result * (1 << 128) < 1 << 127

  @whole + Int(@high >> 63)
}

// Returns what lies past `whole`, which is from 0 up to 1.
pub fn Fixed.fraction(self) -> Fixed { Fixed { ..self, whole: 0 } }

// Returns the number minus the nearest integer, which is from -1/2 up to 1/2.
pub fn Fixed.residual(self) -> Fixed {
  claim -(1 << 127) <= result.units() < 1 << 127
  claim (@units() - result.units()) % (1 << 128) == 0

  Fixed { ..self, whole: -Int(@high >> 63) }
}

// Returns the number to about 15 digits. For a phase, take its `fraction` or `residual` first.
pub fn Fixed.to_float(self) -> F64 {
  word = 18_446_744_073_709_551_616.0
  if not @is_negative() { return F64(@whole) + (F64(@high) + F64(@low) / word) / word }

  // The words are complemented, so that a number just below 0 isn't lost in -1 + 0.999….
  -(F64(~@whole) + (F64(~@high) + (F64(~@low) + 1.0) / word) / word)
}

// Returns the number in decimal, rounded to this many places. 39 are enough to read it back.
pub fn Fixed.to_decimal(self, places: Size) -> Text {
  half = Integer.from_int(1).shl(127)
  scaled = @to_units().abs().mul(Integer.from_int(10).pow(places)).add(half).shr(128)
  sign = if @is_negative() and not scaled.is_zero() { "-" } else { "" }
  digits = scaled.decimal().pad_start(places + 1, '0')
  point = digits.size - places
  if places == 0 { "{sign}{digits}" } else { "{sign}{digits[..point]}.{digits[point..]}" }
}

// Returns the number in units of 2^-128.
internal fn Fixed.to_units(self) -> Integer {
  claim result.value() == @units()

  Integer.from_int(@whole).shl(128).add(Nat.from_limbs([@low, @high]).to_integer())
}

// Returns this many units of 2^-128, or none if that doesn't fit.
internal fn Fixed.from_units(units: Integer) -> Fixed? {
  claim (result is not none) == fits(units.value())
  claim if result is some(number) { number.units() == units.value() }

  whole = units.shr(128)
  words = units.sub(whole.shl(128)).magnitude.low_limbs(2)
  Fixed { whole: try whole.to_int(), high: words[1], low: words[0] }
}

// Shifting a word up by `64 - down` bits leaves its two parts in two words.
pub proof fn word_splits(word: u64, down: Int) {
  require 1 <= down <= 63
  claim Int(word >> down) * (1 << 64) + Int(word <<% (64 - down)) == Int(word) * (1 << (64 - down))
}

// The parts of two neighboring words don't overlap.
pub proof fn words_join(high: u64, low: u64, down: Int) {
  require 1 <= down <= 63
  claim Int((high <<% (64 - down)) | (low >> down)) == Int(high <<% (64 - down)) + Int(low >> down)
}
