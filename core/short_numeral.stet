// Reads a number of ordinary length in machine words, with the answer that big integers would give.
//
// Its digits are multiplied by the value of the last place, which is known to 2^-256, so the
// product is off by less than 2^-192. That never changes how it rounds. In units of 2^-128, the
// exact value is a multiple of 5^-places, so it's at least 5^-places / 2 from any tie, which is
// more than 2^-64.

part of numeral

// 10^19 is the last power of 10 that fits in a u64, and 5^27 is the last power of 5 below 2^63.
const max_digits = 19
const max_places = 27

// What comes before the first digit that counts.
const leading = ascii_set("0.")

// A number with 64 bits before the point and 256 after it. The highest word is first.
type PlaceValue = [u64; 5]

// The seconds in `10^-places` of each unit, rounded down.
const place_values: [[PlaceValue; max_places + 1]; 2] = [
  place_values_of(:second),
  place_values_of(:day),
]

fn place_values_of(unit: Unit) -> [PlaceValue; max_places + 1] {
  var values = [[unit.seconds, 0, 0, 0, 0]; max_places + 1]
  for places in 1..=max_places {
    var remainder: u64 = 0
    for i in 0..5 {
      (values[places][i], remainder) = remainder.div_wide(values[places - 1][i], 10)
    }
  }

  values
}

// Returns none for whatever `parse_any` has to settle: long numbers, large ones, and bad text.
fn read_short(text: Str, unit: Unit) -> Fixed? {
  claim never panics
  claim if result is some(nearest) { means(text, unit.seconds, nearest) }

  trimmed = text.trim()
  size = try read_bare(without_sign(trimmed), unit)
  if trimmed.starts_with("-") { Fixed { whole: 0 }.checked_sub(size) } else { size }
}

// Reads a short number that has no sign and no space around it, as nearly all times are written.
inline fn read_bare(text: [u8], unit: Unit) -> Fixed? {
  claim never panics
  claim if result is some(nearest) { means_bare(text, unit, nearest) }

  whole = read_digits(text, 0, 0, proof_only([]))
  has_point = text.get(whole.end) == '.'
  first_place = whole.end + Int(has_point)
  if has_point and read_places(text, first_place) is some(fraction) {
    // The two parts are scaled separately, since a date can have more digits than fit in a word.
    if whole.end > max_digits { return none }
    seconds = try Int.of(try whole.value.checked_mul(unit.seconds))
    part = try in_seconds(fraction, text.size - first_place, unit)
    nearest = Fixed { ..part, whole: try part.whole.checked_add(seconds) }
    proof {
      few_digits_fit(text[..whole.end])
      parts_add_up(text[..whole.end], text[first_place..], unit, part, nearest)
      parts_spell(
        text,
        Parts { point: whole.end, first_place, end: text.size, exponent: 0 },
        unit,
        nearest,
      )
    }

    return nearest
  }

  digits = read_digits(text, first_place, whole.value, proof_only(text[..whole.end]))
  count = digits.end - Int(has_point)
  if count == 0 { return none }
  if count > max_digits and digits.end - text.skip(0, leading) > max_digits { return none }
  exponent = if digits.end == text.size { 0 } else { try read_exponent(text[digits.end..]) }
  nearest = try in_seconds(digits.value, digits.end - first_place - exponent, unit)
  spec parts = Parts { point: whole.end, first_place, end: digits.end, exponent }
  proof leading_zeros_dont_count(text, parts, text.skip(0, leading))

  nearest
}

// Returns the nearest Fixed to the seconds in `digits * 10^-places` units.
inline fn in_seconds(digits: u64, places: Int, unit: Unit) -> Fixed? {
  claim never panics
  claim if result is some(nearest) { is_nearest(nearest.units(), digits, places, unit) }

  if not (0 <= places <= max_places) { return none }
  nearest = try times_place_value(digits, place_values[Int(unit)][places])
  proof product_is_nearest(digits, places, unit)
  nearest
}

// Returns the product, rounded to the nearest unit, or none if it doesn't fit.
inline fn times_place_value(digits: u64, value: PlaceValue) -> Fixed? {
  claim never panics
  claim if result is some(product) {
    product.units() == (digits * units_in(value) + (1 << 127)) / (1 << 128)
  }

  // The 1 << 63 is half of the last bit that's kept.
  (first_carry, _) = multiply_add(digits, value[3], digits.mul_high(value[4]), 1 << 63)
  (second_carry, low) = multiply_add(digits, value[2], first_carry, 0)
  (third_carry, high) = multiply_add(digits, value[1], second_carry, 0)
  whole = try (try digits.checked_mul(value[0])).checked_add(third_carry)
  Fixed { whole: try Int.of(whole), high, low }
}

// Reads an exponent of one or two digits, with its mark.
inline fn read_exponent(text: [u8]) -> Int? {
  claim never panics
  claim if result is some(exponent) { is_exponent(text, exponent) and -99 <= exponent <= 99 }

  (mark, size, is_negative) = match text {
    [mark, '-', ones] => (mark, try digit(ones), true)
    [mark, '+', ones] | [mark, ones] => (mark, try digit(ones), false)
    [mark, '-', tens, ones] => (mark, 10 * (try digit(tens)) + (try digit(ones)), true)
    [mark, '+', tens, ones] | [mark, tens, ones] =>
      (mark, 10 * (try digit(tens)) + (try digit(ones)), false)
    else => return none
  }

  if mark is not 'e' | 'E' | 'd' | 'D' { return none }
  if is_negative { -size } else { size }
}

inline fn digit(byte: u8) -> Int? {
  value = byte -% '0'
  if value <= 9 { value } else { none }
}

// `value` is modulo 2^64, so it's only the digits' value if up to `max_digits` of them count.
data Digits { value: u64, end: Size }

// Reads the digits from `start` on, as if they followed the `earlier` ones, whose value is
// `before`.
inline fn read_digits(
  text: [u8],
  start: Size,
  before: u64,
  earlier: ProofOnly<List<u8>>,
) -> Digits {
  proved require start <= text.size, before == value_of(earlier) % (1 << 64)
  claim never panics
  claim start <= result.end <= text.size and are_digits(text[start..result.end])
  claim result.value == value_of(earlier + text[start..result.end]) % (1 << 64)
  claim result.end == text.size or text[result.end] is not '0'..='9'

  var value = before, end = start
  while end < text.size and digit(text[end]) is some(next) {
    // With too many digits the value wraps, so callers have to count them.
    invariant start <= end <= text.size
      and are_digits(text[start..end])
      and value == value_of(earlier + text[start..end]) % (1 << 64)

    value = value *% 10 +% u64(next)
    end += 1
  }

  Digits { value, end }
}

// Reads the rest of the text a word at a time, if it's from 8 to `max_digits` digits.
inline fn read_places(text: [u8], start: Size) -> u64? {
  claim never panics
  claim if result is some(value) {
    start < text.size and are_digits(text[start..]) and value == value_of(text[start..])
  }

  count = text.size - start
  if not (8 <= count <= max_digits) { return none }
  var value = try last_digits(text, start + 8, 8), left = count - 8
  if left >= 8 {
    value = value * 100_000_000 + (try last_digits(text, start + 16, 8))
    proof values_join(text[start..start + 8], text[start + 8..start + 16])
    left -= 8
  }

  spec cut = text.size - left
  proof values_join(text[start..cut], text[cut..])
  value * powers_of_ten[left] + (try last_digits(text, text.size, left))
}

// Reads the `count` digits before `end`. The rest of that word is turned into leading zeros.
inline fn last_digits(text: [u8], end: Size, count: Int) -> u64? {
  proved require 8 <= end <= text.size, 0 <= count <= 8
  claim never panics
  claim if result is some(value) {
    are_digits(text[end - count..end])
      and value == value_of(text[end - count..end])
      and value < 100_000_000
  }

  word = (text.load_le64(end - 8) ^ zeros) & wanted_bytes(count)

  // Each wanted byte is now its digit's value, or above 9 if it wasn't a digit.
  proof mask_keeps_digits(text.load_le64(end - 8), count)
  value = try eight_digits(word)
  proof word_has_their_value(word, text[end - 8..end], 8 - count, 8)
  value
}

inline fn wanted_bytes(count: Int) -> u64 {
  if count >= 8 { u64.max_value() } else { ~(u64.max_value() >> (8 * count)) }
}

const powers_of_ten: [u64; 8] = [1, 10, 100, 1000, 10_000, 100_000, 1_000_000, 10_000_000]
const zeros: u64 = 0x3030_3030_3030_3030

// Returns the number whose digits are the bytes of `word`, lowest first, or none if one is above 9.
inline fn eight_digits(word: u64) -> u64? {
  claim if result is some(value) {
    has_digits(word) and value == value_in(word, 8) and value < 100_000_000
  }

  if (word | (word +% 0x7676_7676_7676_7676)) & 0x8080_8080_8080_8080 != 0 { return none }
  prove has_digits(word)
  proof eight_are_written_out(word)
  pairs = ((word *% (1 + (10 << 8))) >> 8) & 0x00ff_00ff_00ff_00ff
  fours = ((pairs *% (1 + (100 << 16))) >> 16) & 0x0000_ffff_0000_ffff
  (fours *% (1 + (10_000 << 32))) >> 32
}
