import random
import ./exact { Rate, Star, any_star, any_time, integer, seconds_of, units_of }

// These answers were worked out with Python's exact fractions.
test "a millisecond pulsar keeps 30 places after a trillion turns" {
  model = Model.new(Seconds.parse_days("55000"), [
    "641.92822458211", "-4.330987e-14", "1.5e-26", "-2e-36", "3e-50",
  ])
  later = model.phase_at(Seconds.parse_days("73262.123456789012345678"))
  earlier = model.phase_at(Seconds.parse_days("45288.5"))
  expect later.to_decimal(30) == "1012864769035.772635784525991438408143742346"
  expect earlier.to_decimal(30) == "-538625041589.275722086882826207964658586518"
}

test "the count starts from the phase at the epoch" {
  crab = Model.new(
    Seconds.parse_days("48442.5"),
    ["29.946923", "-3.77535D-10", "1.1147D-20"],
    phase: "0.25",
  )
  expect crab.phase_at(crab.epoch).to_decimal(2) == "0.25"
  expect crab.phase_at(Seconds.parse_days("61412.75")).to_decimal(30)
    == "33324966622.912429179388863232000000000000"
}

test "the phase is within its stated error of the exact polynomial" (seed: u64) {
  var rng = random.new(seed)
  star = any_star(edit rng)
  model = star.model()
  for _ in 0..5 {
    time = any_time(edit rng, model.reach())
    error = units_of(model.phase_at(seconds_of(time))).sub(star.phase(time))
    expect error.abs().compare(integer(2 * (star.rates.size + 1))) <= 0
  }
}

test "the reach is as long as the count of turns allows" {
  epoch = Seconds.parse("0")
  expect Model.new(epoch, ["0.001"]).reach() == 1 << 62
  expect Model.new(epoch, ["716"]).reach() == 1 << 52
  expect Model.new(epoch, ["716", "1e-3", "1e-6"]).reach() == 1 << 27
  expect Model.new(epoch, ["2e18"]).reach() == 2
}

// Says whether the sizes of the phase's terms, each times its power, come to under 2^62 turns.
fn has_room(star: Star, seconds: Int) -> Bool {
  weighted = List.filled_by(star.rates.size, i => Rate {
    ..star.rates[i],
    digits: star.rates[i].digits.abs() * (i + 1),
  })

  Star { rates: weighted }.phase(integer(seconds).shl(128)).shr(128 + 62).is_zero()
}

test "rates of any sizes get the longest reach that has room, and are only refused if none has" (
  seed: u64,
) {
  var rng = random.new(seed)
  most_places = (1 << rng.between(0, 7)) - 1
  star = Star {
    rates: List.filled_by(rng.between(1, 8), i => Rate {
      digits: rng.between(if i == 0 { 1 } else { 1 - (1 << 60) }, (1 << 60) - 1),
      places: rng.between(most_places / 2, most_places),
    }),
  }

  if not has_room(star, 2) {
    expect star.model() fails :too_large(_)
    return
  }

  reach = star.model().reach()
  expect has_room(star, reach) and (reach == 1 << 62 or not has_room(star, 2 * reach))
}

test "the last time in reach is right, and the next is refused" (seed: u64) {
  var rng = random.new(seed)
  star = any_star(edit rng)
  model = star.model()
  for sign in [-1, 1] {
    edge = integer(model.reach()).shl(128).mul_int(sign)
    last = edge.sub_int(sign)
    error = units_of(model.phase_at(seconds_of(last))).sub(star.phase(last))
    expect error.abs().compare(integer(2 * (star.rates.size + 1))) <= 0
    expect model.phase_at(seconds_of(edge)) fails :out_of_reach
  }
}

test "a distance that doesn't fit is refused" {
  expect Model.new(Seconds.parse("-9e18"), ["1"])
    .phase_at(Seconds.parse("9e18")) fails :out_of_reach
  expect Model.new(Seconds.parse("0"), ["1"])
    .phase_at(Seconds.parse("-9223372036854775808")) fails :out_of_reach
}

test "a bad rate is named" {
  epoch = Seconds.parse("0")
  expect Model.new(epoch, []) fails :no_spin
  expect Model.new(epoch, [each("0", "-30")]) fails :no_spin
  expect Model.new(epoch, ["30", "fast"]) fails :not_a_number("fast")
  expect Model.new(epoch, ["30", "1e30", "0"]) fails :too_large("1e30")
  expect Model.new(epoch, ["30"], phase: "5e18") fails :too_large("5e18")
}
