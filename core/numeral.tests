import random { Rng }
import ./seconds { Seconds }

test "every usual spelling is read" {
  text = each("-6.25", " -6.250\t", "-625e-2", "-.625E+1", "-0.0625D2", "-625.d-02")
  expect parse_fixed(text) == Fixed { whole: -7, high: 3 << 62 }
  expect parse_fixed("+3") == Fixed { whole: 3 }
  expect parse_fixed("-0") == Fixed { whole: 0 }
}

test "anything else is refused" {
  text = each(
    "",
    ".",
    "-",
    "e5",
    "1e",
    "1e+",
    "1.2.3",
    "--1",
    "-+1",
    "++1",
    ".-5",
    "1 2",
    "1e2.5",
    "1e2e3",
    "nan",
    "inf",
    "0x10",
    "1,5",
    "−1",
  )
  expect parse_fixed(text) fails :not_a_number(_)
}

test "a number is rounded to the nearest unit" {
  expect parse_fixed("0.1")
    == Fixed { whole: 0, high: 0x1999_9999_9999_9999, low: 0x9999_9999_9999_999a }

  // Half a unit is 1.4693…e-39.
  expect parse_fixed("1.469e-39") == Fixed { whole: 0 }
  expect parse_fixed("1.470e-39") == Fixed { whole: 0, low: 1 }
}

test "a number can be rounded up instead, however small it is" {
  (text, low) = each(("0", 0), ("1e-999999999", 1), ("2.9e-39", 1), ("3e-39", 2), ("-1e-999999", 0))
  one = Nat.from_u64(1)
  expect Numeral.parse(text).scaled_up(one, one) == Fixed { whole: 0, low: u64(low) }
  expect Numeral.parse("0.5").scaled_up(one, one) == Fixed { whole: 0, high: 1 << 63 }
}

test "what's written reads back" (x: Fixed) { expect parse_fixed(x.to_decimal(39)) == x }

test "a number that doesn't fit is refused" {
  expect parse_fixed("-9223372036854775808") == Fixed { whole: Int.min_value() }
  expect parse_fixed("9223372036854775808") fails :too_large(_)
  expect parse_fixed("-9223372036854775808.1") fails :too_large(_)
}

test "a huge exponent takes no time" {
  exponent = each("400", "999999999", "99999999999999999999999")
  expect parse_fixed("1e{exponent}") fails :too_large(_)
  expect parse_fixed("1e-{exponent}") == Fixed { whole: 0 }
  expect parse_fixed("0e{exponent}") == Fixed { whole: 0 }
}

test "many digits can cancel a large exponent" {
  zeros = "0".repeat(6000)
  expect parse_fixed("7{zeros}e-6000") == Fixed { whole: 7 }
  expect parse_fixed("0.{zeros}7e6001") == Fixed { whole: 7 }
}

test "days are turned into seconds before they're rounded" {
  expect Seconds.parse_days("55000.1") == Seconds.parse("4752008640")
  expect Seconds.parse_days("2e14") fails :too_large(_)
  expect Seconds.parse("1.5").checked_add(Seconds.parse("-2")) == Seconds.parse("-0.5")
  expect Seconds.parse("9e18").checked_add(Seconds.parse("9e18")) is none
}

fn any_digits(edit rng: Rng, most: Int) -> Text {
  alphabet =
    rng.choice(["0123456789", "0123456789", "09", "9", "05"]) else panic("there's a choice")
  var digits = ""
  for _ in 0..rng.between(0, most) { digits.push(alphabet[rng.below(alphabet.size)]) }
  digits
}

// Returns a number that's on either side of each limit of `read_short`, or now and then bad text.
fn any_numeral(edit rng: Rng) -> Text {
  signs = ["", "", "-", "+"]
  var text = "{signs[rng.below(4)]}{any_digits(edit rng, if rng.chance(0.7) { 6 } else { 21 })}"
  if rng.chance(0.8) {
    text.add(".{"0".repeat(rng.below(2) * rng.below(10))}{any_digits(edit rng, 21)}")
  }

  if rng.chance(0.5) {
    text.add("{Char("eEdD"[rng.below(4)])}{signs[rng.below(4)]}{rng.below(30)}")
  }

  if rng.chance(0.1) {
    text.insert(rng.between(0, text.size), ["/", ":", ".", " ", "-", "e", "0", "é"][rng.below(8)])
  }

  text
}

test "a short number is read just as big integers read it" (seed: u64, unit: Unit) {
  var rng = random.new(seed)
  for _ in 0..50 {
    text = any_numeral(edit rng)
    expected = parse_any(text, unit) catch _ {
      expect read_short(text, unit) is none
      continue
    }

    expect parse_fixed(text, unit) == expected
  }
}

test "dates and uncertainties need no big integers" {
  text = each(
    "60957.123456789012345",
    "-3.5",
    "64e-6",
    "1.25D-05",
    "0.0000371",
    "0.000037123456789012345",
    "7",
    ".5",
    "1e-27",
  )
  unit = each(Unit.all)
  expect read_short(text, unit) == parse_any(text, unit)
}

// Each is as near to a tie as 19 digits and that many places can come, on one side or the other.
test "a short number that's nearly a tie is rounded the right way" {
  text = each(
    "9999988218445227526e-19",
    "9999992708068444349e-19",
    "8740880406353246656e-27",
    "6160280787494409594e-27",
  )
  expect read_short(text, :second) == parse_any(text, :second)
}
