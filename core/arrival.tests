import big { Integer }
import random
import ./exact {
  Rate, Star, Widths, any_span, any_star, any_time, any_widths, integer, seconds_of, units_of,
}
import ./model { Arrival, Model, TurnRange }
import ./problem { Problem }
import ./seconds { Seconds }

fn arrival_for(rates: [Str], time: Str, uncertainty: Str) -> Arrival {
  Model.new(Seconds.parse("0"), rates).arrival(Seconds.parse(time), Seconds.parse(uncertainty))
}

fn exact_turn(star: Star, time: Integer) -> Int? {
  star.phase(time).add(integer(1).shl(127)).shr(128).to_int()
}

test "a nanosecond shows after 500 billion turns" {
  late = arrival_for(["500"], "1000000000.000000001", "1e-6")
  expect late.turn == 500_000_000_000 and not late.is_ambiguous
  expect (late.offset - 1e-9).abs() < 1e-24 and (late.phase_offset - 5e-7).abs() < 1e-21

  early = arrival_for(["500"], "-1000000000.000000001", "1e-6")
  expect early.turn == -500_000_000_000 and early.offset == -late.offset
}

test "the offset uses the frequency at the arrival" {
  // At 2 s the phase is 0.0625 + 20 - 2 + 4 - 2 turns, and the frequency is 10 - 2 + 6 - 4 Hz.
  model = Model.new(Seconds.parse("0"), ["10", "-1", "3", "-3"], phase: "0.0625")
  expect model.arrival(Seconds.parse("2"), Seconds.parse("0"))
    == Arrival { turn: 20, offset: 0.00625, phase_offset: 0.0625, is_ambiguous: false }

  slowed = arrival_for(["10", "-1"], "6.5", "0")
  expect slowed.turn == 44 and slowed.offset == -0.125 / 3.5
}

test "an uncertainty that reaches half a turn is flagged" {
  time = each("1000000.04", "1000000.06", "-1000000.04", "-1000000.06")
  expect not arrival_for(["10"], time, "0.00999999999999999").is_ambiguous
  expect arrival_for(["10"], time, "0.01").is_ambiguous
  expect arrival_for(["10"], time, "0.01000000000000001").is_ambiguous
}

test "an arrival that's exactly between two turns is flagged" {
  expect arrival_for(["10"], each("0.05", "0.15", "0.25", "-0.35"), "0").is_ambiguous
}

test "an uncertainty of many turns is flagged, even one past the reach" {
  expect arrival_for(
    ["10"],
    each("7", "-7"),
    each("0.1", "1", "1e9", "1e18", "9223372036854775807"),
  ).is_ambiguous
}

test "a star that stops, and turns back within the uncertainty, is flagged" {
  // The phase is 0.6 at 1 s, but below 0.5 at both ends, 0.3 s and 1.5 s.
  expect arrival_for(["1.2", "-1.2"], "0.9", "0.6").is_ambiguous
}

test "a star that stops within the uncertainty is flagged, even if it never leaves its turn" {
  // From one end to the other, the frequency falls from 0.75 Hz to -0.22 Hz, all in turn 0.
  rates = [
    "0.36287865395", "-0.436891049139", "875283177147e-14", "-889732997887e-15",
    "-824807315052e-17", "446239112845e-16", "-525550553962e-19",
  ]
  expect arrival_for(rates, "0.240728003", "1.107635401").is_ambiguous
}

test "an arrival that can't be numbered is refused" {
  expect arrival_for(["10"], "1", "-1e-9") fails :negative_uncertainty
  expect arrival_for(["10"], "1e18", "0") fails :out_of_reach
  expect arrival_for(["0.3", "-0.1"], each("3", "4"), "0") fails :stopped
}

// Says whether the sizes of a star's rates would let it lose half of its speed within `spread`.
fn might_stop(star: Star, time: Integer, spread: Integer) -> Bool {
  most_lost(star, time, spread).mul_int(2).compare(star.frequency(time)) >= 0
}

fn most_lost(star: Star, time: Integer, spread: Integer) -> Integer {
  if star.rates.size == 1 { return integer(0) }
  sizes = Star { rates: star.rates[1..].map(rate => Rate { ..rate, digits: rate.digits.abs() }) }
  sizes.frequency(time.abs().add(spread)).mul(spread).shr(128)
}

test "turns, flags and offsets agree with exact arithmetic" (seed: u64) {
  var rng = random.new(seed)
  star = any_star(edit rng)
  model = star.model()
  time = any_time(edit rng, model.reach() / 2)
  spread = any_span(edit rng, rng.between(-12, 4))
  frequency = star.frequency(time)
  if frequency.negative {
    expect model.arrival(seconds_of(time), seconds_of(spread)) fails :stopped
    return
  }

  arrival = model.arrival(seconds_of(time), seconds_of(spread))
  expect arrival.turn == exact_turn(star, time)
  others = [-4, -3, -2, -1, 1, 2, 3, 4].map(
    quarters => exact_turn(star, time.add(spread.mul_int(quarters).shr(2)))
  )
  expect arrival.is_ambiguous
    == (others.any(turn => turn != arrival.turn) or might_stop(star, time, spread))
  expect (arrival.possible_turns() is none) == might_stop(star, time, spread)
  if arrival.possible_turns() is some(range) {
    expect range.lowest == others[0] and range.highest == others[7]
  }

  late_by = star.phase(time).sub(integer(arrival.turn).shl(128))
  offset = late_by.divide_to_float(frequency) else panic("the star is turning")
  expect (arrival.offset - offset).abs() <= 1e-15 * offset.abs()
  turns = late_by.divide_to_float(integer(1).shl(128)) else panic("the divisor isn't 0")
  expect (arrival.phase_offset - turns).abs() <= 1e-15 * turns.abs()
}

fn allowed_star_might_stop(star: Star, widths: Widths, time: Integer, spread: Integer) -> Bool {
  extra = Star { rates: widths.rates + [Rate { digits: 0, places: 0 }] }
  slowest = star.frequency(time).sub(extra.frequency(time.abs()))
  most_lost(star, time, spread).add(most_lost(extra, time, spread)).mul_int(2).compare(slowest) >= 0
}

fn allowed_turn(star: Star, widths: Widths, halves: [Int], time: Integer) -> Int {
  widths.phase_of(star, halves, time).add(integer(1).shl(127)).shr(128).to_int()
    else panic("a turn fits")
}

// Returns the turn of the allowed star that's furthest ahead at `time`, or behind if `side` is -1.
fn furthest_turn(star: Star, widths: Widths, time: Integer, side: Int) -> Int {
  halves = List.filled_by(widths.rates.size + 1, power => 2 * side * time.sign().pow(power))
  allowed_turn(star, widths, halves, time)
}

test "the range holds every allowed star's turns, and no others" (seed: u64) {
  var rng = random.new(seed)
  star = any_star(edit rng)
  widths = any_widths(edit rng, star)
  stated = star.model()
  model = widths.given_to(stated)
  time = any_time(edit rng, model.reach() / 2)
  spread = any_span(edit rng, rng.between(-20, 12))
  expected = stated.arrival(seconds_of(time), seconds_of(spread)) catch refusal {
    expect model.arrival(seconds_of(time), seconds_of(spread)) fails problem and problem == refusal
    return
  }

  arrival = model.arrival(seconds_of(time), seconds_of(spread))
  expect arrival.turn == expected.turn and arrival.offset == expected.offset
  expect arrival.phase_offset == expected.phase_offset

  far = time.abs().add(spread)
  expect (arrival.possible_turns() is not none)
    == (far.compare(integer(model.reach()).shl(128)) < 0
      and widths.doubt(far).is_under(1 << 41)
      and not allowed_star_might_stop(star, widths, time, spread))
  range = arrival.possible_turns() else {
    expect arrival.is_ambiguous
    return
  }

  expect arrival.is_ambiguous == (range.lowest < range.highest)
  expect range.lowest == furthest_turn(star, widths, time.sub(spread), -1)
  expect range.highest == furthest_turn(star, widths, time.add(spread), 1)
  for quarters in -4..=4 {
    var halves = List<Int>()
    for _ in 0..=widths.rates.size { halves.push(rng.between(-2, 2)) }
    turn = allowed_turn(star, widths, halves, time.add(spread.mul_int(quarters).shr(2)))
    expect range.lowest <= turn <= range.highest
  }
}

// The plain version evaluates the phase in full, at the arrival and at both ends of its
// uncertainty.
fn Model.plain_arrival(self, time: Seconds, uncertainty: Seconds) -> Arrival {
  if uncertainty.value.is_negative() { fail Problem.negative_uncertainty }
  elapsed = @elapsed(time) else fail Problem.out_of_reach
  reading = @read_in_full(elapsed) else fail Problem.stopped
  frequency = reading.frequency
  phase = @phase_after(elapsed)
  turns = @range_by_ends(elapsed, uncertainty.value)
  is_ambiguous = turns != TurnRange { lowest: phase.nearest(), highest: phase.nearest() }
  Arrival {
    turn: phase.nearest(),
    offset: phase.residual().to_float() / frequency,
    phase_offset: phase.residual().to_float(),
    is_ambiguous,
    several_turns: if is_ambiguous { turns } else { none },
  }
}

// Returns a time that's about `turns` after the whole turn that's nearest to `time`.
fn Model.time_near_turn(self, time: Integer, turns: F64) -> Integer {
  var near = copy time
  for _ in 0..2 {
    arrival = @plain_arrival(seconds_of(near), seconds_of(integer(0))) catch _ { return near }
    if arrival.phase_offset == 0.0 { return near }
    seconds = (turns - arrival.phase_offset) * arrival.offset / arrival.phase_offset
    near = near.add(units_of(Seconds.parse("{seconds}").value))
  }

  near
}

fn Model.agrees_with_plain(self, time: Integer, spread: Integer) -> Bool {
  plain = @plain_arrival(seconds_of(time), seconds_of(spread)) catch expected {
    _ = @arrival(seconds_of(time), seconds_of(spread)) catch problem { return problem == expected }
    return false
  }

  @arrival(seconds_of(time), seconds_of(spread)) == plain
}

test "an uncertainty that ends near half a turn is judged as the plain version does" (seed: u64) {
  var rng = random.new(seed)
  model = any_star(edit rng).model()
  time = any_time(edit rng, model.reach())
  for _ in 0..5 {
    spread = any_span(edit rng, rng.between(-30, 2))
    expect model.agrees_with_plain(time, spread)

    miss = any_span(edit rng, rng.between(-70, -10)).mul_int(rng.between(-1, 1))
    half_turn = model.time_near_turn(time, 0.5 - 1e-15).add(miss)
    expect model.agrees_with_plain(half_turn.add(spread), spread)
    expect model.agrees_with_plain(half_turn.sub(spread), spread)
  }
}

test "an uncertainty of many turns that ends near a half turn has the plain version's range" (
  seed: u64,
) {
  var rng = random.new(seed)
  model = any_star(edit rng).model()
  half_turn = model.time_near_turn(any_time(edit rng, model.reach()), 0.5 - 1e-15)
  for _ in 0..5 {
    spread = any_span(edit rng, rng.between(0, 20))
    end = half_turn.add(any_span(edit rng, rng.between(-70, 0)).mul_int(rng.between(-1, 1)))
    expect model.agrees_with_plain(end.add(spread), spread)
    expect model.agrees_with_plain(end.sub(spread), spread)
  }
}

test "an end that's within 2^-64 of a half turn counts both turns" {
  // 2^-64 is 5.42e-20.
  (uncertainty, turns) =
    each(("2.5", 3), ("2.499999999999999999946", 3), ("2.499999999999999999945", 2))
  expect arrival_for(["1"], "0", uncertainty).possible_turns()
    == TurnRange { lowest: -turns, highest: turns }
}

test "a short uncertainty that runs past the reach is flagged" {
  // The reach is 2^62 s, and these times are half a second inside it.
  time = each("4611686018427387903.5", "-4611686018427387903.5")
  expect not arrival_for(["0.001"], time, "0.4").is_ambiguous
  expect arrival_for(["0.001"], time, "0.5").is_ambiguous
}

test "a star that might stop within a short uncertainty is flagged, though it's mid-turn" {
  expect arrival_for(["0.001", "-1"], "0", "0.01").is_ambiguous
}

// The nearer a pulse is to a whole turn, the more bits its offset needs.
test "an arrival near the epoch has the plain version's answer, to the last bit" (seed: u64) {
  var rng = random.new(seed)
  model = any_star(edit rng).model()
  for _ in 0..5 {
    time = any_time(edit rng, min(model.reach(), 1 << 33))
    miss = any_span(edit rng, rng.between(-60, -10)).mul_int(rng.between(-1, 1))
    for near in [time, model.time_near_turn(time, 0.0), model.time_near_turn(time, 0.5 - 1e-15)] {
      expect model.agrees_with_plain(near.add(miss), any_span(edit rng, -20))
    }
  }
}

test "a real star's arrivals seldom need the full evaluation" {
  model = Model.new(
    Seconds.parse("0"),
    each(
      ["641.92822458211", "-4.330987e-14"][..],
      ["29.946923", "-3.77535e-10", "1.1147e-20", "-2e-30", "3e-40"][..],
      ["0.7478"][..],
    ),
    phase: each("0", "-123456789.3"),
  )
  estimator = model.estimator else panic("a real star has an estimator")

  var rng = random.new(1), unsettled = 0
  for i in 0..200 {
    elapsed = seconds_of(any_span(edit rng, 30).mul_int(if i % 2 == 0 { 1 } else { -1 })).value
    estimate = estimator.read(elapsed)
    if estimate is none { unsettled += 1 } else { expect estimate == model.read_in_full(elapsed) }
  }

  expect unsettled <= 1
}

test "an uncertainty that ends exactly on half a turn is flagged, however its floats round" {
  // At 10 Hz, half a turn is 50 ms.
  micros = 499 * each(1..100)
  expect arrival_for(["10"], "{micros}e-6", "{50_000 - micros}e-6").is_ambiguous
}

test "a slow star's uncertainty is judged exactly, from seconds to weeks" {
  (frequency, short, half_turn) = each(
    ("0.1", "4.99999999999", "5"),
    ("1e-5", "49999.9999999", "50000"),
    ("1e-7", "4999999.99999", "5000000"),
  )
  expect not arrival_for([frequency], "1e9", short).is_ambiguous
  expect arrival_for([frequency], "1e9", half_turn).is_ambiguous
}

test "a star is only taken to be stopping if it could lose half of its speed" {
  expect not arrival_for(["0.001", "-1"], "0", "0.000499").is_ambiguous
  expect arrival_for(["0.001", "-1"], "0", "0.000501").is_ambiguous
}

test "a real star's arrivals are judged by the tangent" {
  model = Model.new(Seconds.parse("0"), ["29.946923", "-3.77535e-10", "1.1147e-20", "-2e-30"])
  elapsed = Seconds.parse(each("-1e9", "1234.5", "1e9")).value
  reading = model.read(elapsed) else panic("the star is turning")
  (uncertainty, is_ambiguous) = each(("1e-6", false), ("0.02", true), ("1", true))
  spread = Seconds.parse(uncertainty).value
  range = model.range_by_tangent(elapsed, spread, reading) else panic("the tangent settles it")
  expect (range.lowest < range.highest) == is_ambiguous
  expect model.range_by_ends(elapsed, spread) == range
}
