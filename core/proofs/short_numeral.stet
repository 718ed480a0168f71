// Why a short number is read just as big integers would read it. None of this is built.

part of numeral

spec fn value_of(digits: [u8]) -> Int { value_of_digits(digits, 10) }

// Says that the text is a number with no sign or space, and that `nearest` is the nearest to it.
spec fn means_bare(text: [u8], unit: Unit, nearest: Fixed) -> Bool {
  is_bare(text)
    and written_bare(text) is some(number)
    and number.rounds_to(nearest.units(), Int(unit.seconds), 1)
}

spec fn is_bare(text: [u8]) -> Bool {
  text.size > 0 and text[0] is '.' | '0'..='9' and text[text.size - 1] is '.' | '0'..='9'
}

proof fn bare_text_is_whole(text: [u8]) {
  claim if is_bare(text) { written(text.trim()) == written_bare(text) }
}

// Says that `digits * 10^-places` units are less than half of 2^-128 s from `units`.
spec fn is_nearest(units: Int, digits: Int, places: Int, unit: Unit) -> Bool {
  power = big.power(10, places)
  places >= 0 and 2 * magnitude(units * power - digits * unit.seconds * (1 << 128)) < power
}

// A place value, in units of 2^-256.
spec fn units_in(value: PlaceValue) -> Int {
  Int(value[0]) * (1 << 256)
    + Int(value[1]) * (1 << 192)
    + Int(value[2]) * (1 << 128)
    + Int(value[3]) * (1 << 64)
    + Int(value[4])
}

proof fn place_is_rounded_down(places: Int, unit: Unit) {
  require 0 <= places <= max_places

  spec power = big.power(10, places)

  claim 0
      <= unit.seconds * (1 << 256) - units_in(place_values[Int(unit)][places]) * power
      < power by {
    cases places
  }
}

proof fn tens_are_twos_and_fives(places: Int) {
  require places >= 0
  decreases places
  claim big.power(10, places) == big.power(2, places) * big.power(5, places)
    and big.power(5, places) % 2 == 1

  if places > 0 { tens_are_twos_and_fives(places - 1) }
}

proof fn product_is_nearest(digits: u64, places: Int, unit: Unit) {
  require 0 <= places <= max_places

  spec value = units_in(place_values[Int(unit)][places])
  spec units = (digits * value + (1 << 127)) / (1 << 128)

  claim is_nearest(units, digits, places, unit)

  place_is_rounded_down(places, unit)
  tens_are_twos_and_fives(places)
  prove big.power(5, places) < 1 << 63
  big.exponents_add(2, places, 128 - places)
  spec scale = unit.seconds * big.power(2, 128 - places)
  prove unit.seconds * (1 << 128) == scale * big.power(2, places)
  is_far_from_a_tie(units, digits, value, scale, big.power(2, places), big.power(5, places))
}

// The exact number is `digits * scale / fives`, which is further from a tie than `value` can move
// it.
proof fn is_far_from_a_tie(units: Int, digits: u64, value: Int, scale: Int, twos: Int, fives: Int) {
  require twos > 0,
    0 < fives < 1 << 63,
    fives % 2 == 1,
    magnitude(units * (1 << 128) - digits * value) <= 1 << 127
  require 0 <= scale * twos * (1 << 128) - value * (twos * fives) < twos * fives
  claim 2 * magnitude(units * (twos * fives) - digits * (scale * twos)) < twos * fives

  spec short = scale * (1 << 128) - value * fives
  product_is_bounded(units * (1 << 128) - digits * value, 1 << 127, fives, fives)
  product_is_bounded(digits, (1 << 64) - 1, short, 1 << 63)
  prove 2 * magnitude(units * fives - digits * scale) < fives
}

proof fn values_join(first: [u8], second: [u8]) {
  decreases second.size
  claim value_of(first + second) == value_of(first) * big.power(10, second.size) + value_of(second)

  if second.size > 0 { values_join(first, second[..second.size - 1]) }
}

proof fn parts_add_up(whole: [u8], places: [u8], unit: Unit, part: Fixed, sum: Fixed) {
  require is_nearest(part.units(), value_of(places), places.size, unit)
  require sum.units() == part.units() + value_of(whole) * unit.seconds * (1 << 128)
  claim is_nearest(sum.units(), value_of(whole + places), places.size, unit)

  values_join(whole, places)
}

proof fn few_digits_fit(digits: [u8]) {
  require are_digits(digits), every i in 0..digits.size - max_digits { digits[i] == '0' }
  claim value_of(digits) < 1 << 64
}

// Where a number's point is, where its places begin and end, and its exponent.
spec data Parts { point: Int, first_place: Int, end: Int, exponent: Int }

spec fn Parts.are_of(self, text: [u8]) -> Bool {
  0 <= @point <= @first_place <= @end <= text.size
    and are_digits(text[..@point])
    and are_digits(text[@first_place..@end])
    and (@point == @end or (text[@point] == '.' and @first_place == @point + 1))
}

spec fn Parts.digits(self, text: [u8]) -> [u8] {
  require 0 <= @point <= @first_place <= @end <= text.size

  text[..@point] + text[@first_place..@end]
}

spec fn is_exponent(text: [u8], exponent: Int) -> Bool {
  text.size > 1
    and text[0] is 'e' | 'E' | 'd' | 'D'
    and text[text.size - 1] is '0'..='9'
    and integer_in(text[1..]) == exponent
}

proof fn leading_zeros_dont_count(text: [u8], parts: Parts, first: Int) {
  require parts.are_of(text), 0 <= first <= text.size, every i in 0..first { text[i] is '0' | '.' }
  require parts.digits(text).size <= max_digits or parts.end - first <= max_digits
  claim value_of(parts.digits(text)) < 1 << 64

  few_digits_fit(parts.digits(text))
}

proof fn parts_spell(text: [u8], parts: Parts, unit: Unit, nearest: Fixed) {
  spec places = parts.end - parts.first_place - parts.exponent

  require parts.are_of(text), parts.digits(text).size > 0
  require if parts.end == text.size {
    parts.exponent == 0
  } else {
    is_exponent(text[parts.end..], parts.exponent)
  }

  require is_nearest(nearest.units(), value_of(parts.digits(text)), places, unit)

  claim means_bare(text, unit, nearest)

  prove every i in 0..parts.end {
    text[i] is '0'..='9' or (i == parts.point and text[i] == '.')
  }

  prove whole_in(text[..parts.end]) == text[..parts.point]
  prove places_in(text[..parts.end]) == text[parts.first_place..parts.end]
  prove written_bare(text) == Written { digits: value_of(parts.digits(text)), exponent: -places }
}

spec fn byte_in(word: u64, at: Int) -> Int {
  if 0 <= at < 8 { Int((word >> (8 * at)) & 255) } else { 0 }
}

spec fn pair_in(word: u64, at: Int) -> Int { 10 * byte_in(word, at) + byte_in(word, at + 1) }

spec fn four_in(word: u64, at: Int) -> Int { 100 * pair_in(word, at) + pair_in(word, at + 2) }

spec fn has_digits(word: u64) -> Bool {
  every at in 0..8 { byte_in(word, at) <= 9 }
}

// The number whose digits are the word's first `count` bytes.
spec fn value_in(word: u64, count: Int) -> Int {
  decreases count

  if count <= 0 { 0 } else { 10 * value_in(word, count - 1) + byte_in(word, count - 1) }
}

proof fn eight_are_written_out(word: u64) {
  claim value_in(word, 8) == 10_000 * four_in(word, 0) + four_in(word, 4)
}

proof fn mask_keeps_digits(loaded: u64, count: Int) {
  require 0 <= count <= 8

  spec word = (loaded ^ zeros) & wanted_bytes(count)

  claim every at in 0..8 {
    if at < 8 - count {
      byte_in(word, at) == 0
    } else {
      byte_in(word, at) > 9 or byte_in(loaded, at) == byte_in(word, at) + 48
    }
  }
}

proof fn word_has_their_value(word: u64, bytes: [u8], from: Int, to: Int) {
  require bytes.size == 8, from >= 0, 0 <= to <= 8, has_digits(word)
  require every at in 0..8 {
    byte_in(word, at) == if at < from { 0 } else { Int(bytes[at]) - 48 }
  }

  decreases to
  claim value_in(word, to) == if to <= from { 0 } else { value_of(bytes[from..to]) }

  if to > 0 { word_has_their_value(word, bytes, from, to - 1) }
}
