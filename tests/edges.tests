// Ties, stars that stop, and calls with several things wrong, as a user of the package sees them.

import pulsar { Arrival, Fixed, Model, Problem, Profile, Seconds, TimeProblem, TurnRange }
import ./helpers { exact_star, fold_from }

fn exact_arrival(model: Model, time: Str) -> Arrival {
  model.arrival(Seconds.parse(time), Seconds.parse("0"))
}

test "an arrival that's exactly between two turns gets the later one, and is flagged" {
  (time, turn) = each(("0.5", 1), ("-0.5", 0))
  arrival = exact_arrival(exact_star(["1"]), time)
  expect arrival.turn == turn and arrival.offset == -0.5 and arrival.is_ambiguous
  expect arrival.possible_turns() == TurnRange { lowest: turn - 1, highest: turn }
}

test "it's the given phase that breaks a tie, and not the exact one" {
  model = exact_star(["0.1"])
  just_under_half = Fixed { whole: 0, high: u64.max_value() >> 1, low: u64.max_value() }
  expect model.phase_at(Seconds.parse("5")) == just_under_half

  arrival = exact_arrival(model, "5")
  expect arrival.turn == 0 and arrival.offset == 5.0 and arrival.is_ambiguous
  expect arrival.possible_turns() == TurnRange { lowest: 0, highest: 1 }
}

test "a phase can be just short of its turn, and the arrival still gets that turn" {
  model = exact_star(["10"])
  phase = model.phase_at(Seconds.parse("0.7"))
  expect phase.whole == 6 and phase.nearest() == 7

  arrival = exact_arrival(model, "0.7")
  expect arrival.turn == 7 and not arrival.is_ambiguous
}

test "a star that turns back has phases and a profile, but no arrivals" {
  model = exact_star(["1", "-1"])
  var fold = fold_from(model, "0", "0.25", bins: 8)
  fold.add(List.filled_by(9, i => i32(i + 1)))
  expect fold.profile()
    == Profile { sums: [10, 10, 0, 20, 5, 0, 0, 0], counts: [2, 2, 0, 4, 1, 0, 0, 0] }
  expect model.phase_at(Seconds.parse("1.5")) == Fixed { whole: 0, high: 3 << 61 }  // 0.375
  expect exact_arrival(model, "1.5") fails :stopped
}

test "so does a star that's too slow for fixed point" {
  model = exact_star(["1e-60"])
  expect model.reach() == 1 << 62 and model.phase_at(Seconds.parse("1")) == Fixed { whole: 0 }
  expect exact_arrival(model, "1") fails :stopped

  var fold = fold_from(model, "0", "1", bins: 4)
  fold.add(List.filled(3, u8(1)))
  expect fold.profile().counts == [3, 0, 0, 0]
}

test "with several things wrong, one reason wins" {
  model = exact_star(["1"])
  expect fold_from(model, "3e18", "0", bins: 0) fails :bad_bin_count(0)
  expect fold_from(model, "3e18", "0", bins: 4) fails :bad_interval
  expect fold_from(model, "3e18", "1", bins: 4) fails :out_of_reach
  expect model.arrival(Seconds.parse("3e18"), Seconds.parse("-1")) fails :negative_uncertainty
  expect model.with_uncertainties(["abc", "-1"]) fails :too_many_uncertainties
  expect exact_star(["0", "abc"]) fails :not_a_number("abc")
}

test "a refused batch's message says what was wrong with it" {
  expect "{Problem.already_folded}" == "the batch has a sample that's already been folded"
  expect "{TimeProblem.between_samples}"
    == "the time isn't within a quarter of an interval of any sample's"
  expect "{TimeProblem.before_start}"
    == "the time is more than a quarter of an interval before the fold's start"
}
