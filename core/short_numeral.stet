// Reads a number of ordinary length in machine words, with the answer that big integers would give.
//
// Its digits are multiplied by the value of the last place, which is known to 2^-256, so the
// product is off by less than 2^-192. That never changes how it rounds. In units of 2^-128, the
// exact value is a multiple of 5^-places, so it's at least 5^-places / 2 from any tie, which is
// more than 2^-64.

part of numeral

// 10^19 is the last power of 10 that fits in a u64, and 5^27 is the last power of 5 below 2^63.
const max_digits = 19
const max_places = 27

// What comes before the first digit that counts.
const leading = ascii_set("0.")

// A number with 64 bits before the point and 256 after it. The highest word is first.
type PlaceValue = [u64; 5]

// The seconds in `10^-places` of each unit, rounded down.
const place_values: [[PlaceValue; max_places + 1]; 2] = [
  place_values_of(:second),
  place_values_of(:day),
]

fn place_values_of(unit: Unit) -> [PlaceValue; max_places + 1] {
  var values = [[unit.seconds, 0, 0, 0, 0]; max_places + 1]
  for places in 1..=max_places {
    var remainder: u64 = 0
    for i in 0..5 {
      (values[places][i], remainder) = remainder.div_wide(values[places - 1][i], 10)
    }
  }

  values
}

// Returns none for whatever `parse_any` has to settle: long numbers, large ones, and bad text.
fn read_short(text: Str, unit: Unit) -> Fixed? {
  trimmed = text.trim()
  if trimmed.strip_prefix("-") is some(size) {
    return Fixed { whole: 0 }.checked_sub(try read_bare(size, unit))
  }

  read_bare(trimmed.trim_prefix("+"), unit)
}

// Reads a short number that has no sign and no space around it, as nearly all times are written.
inline fn read_bare(text: [u8], unit: Unit) -> Fixed? {
  whole = read_digits(text, 0, 0)
  has_point = text.get(whole.end) == '.'
  first_place = whole.end + Int(has_point)
  if has_point and read_places(text, first_place) is some(fraction) {
    // The two parts are scaled separately, since a date can have more digits than fit in a word.
    if whole.end > max_digits { return none }
    seconds = try Int.of(try whole.value.checked_mul(unit.seconds))
    part = try in_seconds(fraction, text.size - first_place, unit)
    return Fixed { ..part, whole: try part.whole.checked_add(seconds) }
  }

  digits = read_digits(text, first_place, whole.value)
  count = digits.end - Int(has_point)
  if count == 0 { return none }
  if count > max_digits and digits.end - text.skip(0, leading) > max_digits { return none }
  exponent = if digits.end == text.size { 0 } else { try read_exponent(text[digits.end..]) }
  in_seconds(digits.value, digits.end - first_place - exponent, unit)
}

// Returns the nearest Fixed to the seconds in `digits * 10^-places` units.
inline fn in_seconds(digits: u64, places: Int, unit: Unit) -> Fixed? {
  if not (0 <= places <= max_places) { return none }
  value = place_values[Int(unit)][places]

  // The 1 << 63 is half of the last bit that's kept.
  (first_carry, _) = multiply_add(digits, value[3], digits.mul_high(value[4]), 1 << 63)
  (second_carry, low) = multiply_add(digits, value[2], first_carry, 0)
  (third_carry, high) = multiply_add(digits, value[1], second_carry, 0)
  whole = try (try digits.checked_mul(value[0])).checked_add(third_carry)
  Fixed { whole: try Int.of(whole), high, low }
}

// Reads an exponent of one or two digits, with its mark.
inline fn read_exponent(text: [u8]) -> Int? {
  (mark, size, is_negative) = match text {
    [mark, '-', ones] => (mark, try digit(ones), true)
    [mark, '+', ones] | [mark, ones] => (mark, try digit(ones), false)
    [mark, '-', tens, ones] => (mark, 10 * (try digit(tens)) + (try digit(ones)), true)
    [mark, '+', tens, ones] | [mark, tens, ones] =>
      (mark, 10 * (try digit(tens)) + (try digit(ones)), false)
    else => return none
  }

  if mark is not 'e' | 'E' | 'd' | 'D' { return none }
  if is_negative { -size } else { size }
}

inline fn digit(byte: u8) -> Int? {
  value = byte -% '0'
  if value <= 9 { value } else { none }
}

// `value` is modulo 2^64, so it's only the digits' value if up to `max_digits` of them count.
data Digits { value: u64, end: Size }

// Reads the digits from `start` on, as if they followed those of `before`.
inline fn read_digits(text: [u8], start: Size, before: u64) -> Digits {
  var value = before, end = start
  while end < text.size and digit(text[end]) is some(next) {
    value = value *% 10 +% u64(next)
    end += 1
  }

  Digits { value, end }
}

// Reads the rest of the text a word at a time, if it's from 8 to `max_digits` digits.
inline fn read_places(text: [u8], start: Size) -> u64? {
  count = text.size - start
  if not (8 <= count <= max_digits) { return none }
  var value = try eight_digits(text.load_le64(start) ^ zeros), left = count - 8
  if left >= 8 {
    value = value * 100_000_000 + (try eight_digits(text.load_le64(start + 8) ^ zeros))
    left -= 8
  }

  // The last word overlaps those that were read, so their digits are turned into leading zeros.
  last = (text.load_le64(text.size - 8) ^ zeros) & ~(u64.max_value() >> (8 * left))
  value * powers_of_ten[left] + (try eight_digits(last))
}

const powers_of_ten: [u64; 8] = [1, 10, 100, 1000, 10_000, 100_000, 1_000_000, 10_000_000]
const zeros: u64 = 0x3030_3030_3030_3030

// Returns the number whose digits are the bytes of `word`, lowest first, or none if one is above 9.
inline fn eight_digits(word: u64) -> u64? {
  if (word | (word +% 0x7676_7676_7676_7676)) & 0x8080_8080_8080_8080 != 0 { return none }
  pairs = ((word *% (1 + (10 << 8))) >> 8) & 0x00ff_00ff_00ff_00ff
  fours = ((pairs *% (1 + (100 << 16))) >> 16) & 0x0000_ffff_0000_ffff
  (fours *% (1 + (10_000 << 32))) >> 32
}
