// What several files of tests share. It uses only what a user of the package can.

import pulsar { Fixed, Fold, Model, Profile, Seconds }

// A star with no uncertainties, whose epoch and phase are 0.
pub fn exact_star(rates: [Str]) -> Model { Model.new(Seconds.parse("0"), rates) }

// A star of 10 Hz whose phase, F0 and F1 are all uncertain.
pub fn all_uncertain() -> Model {
  exact_star(["10", "0"]).with_uncertainties(["0.001", "0.0002"], phase: "0.05")
}

pub fn fold_from(model: Model, start: Str, interval: Str = "1", bins: Int = 4) -> Fold {
  Fold.new(model, Seconds.parse(start), Seconds.parse(interval), bins)
}

// A fold for an exact star of 1 Hz. Unless it's given another interval, sample n is at n / 4
// seconds, and goes into bin n % 4.
pub fn one_hertz_fold(interval: Str = "0.25") -> Fold {
  fold_from(exact_star(["1"]), "0", interval)
}

// These two give a list of plain numbers a type of sample.
pub fn add(edit fold: Fold, samples: [i16]) { fold.add(samples) }

pub fn add_at(edit fold: Fold, time: Str, samples: [i16]) {
  fold.add_at(Seconds.parse(time), samples)
}

pub fn empty_profile(bins: Size) -> Profile {
  Profile { sums: List.filled(bins, i128(0)), counts: List.filled(bins, 0) }
}

// 128 places show a Fixed exactly. 31 that match put it less than 2^-100 above the exact value.
pub fn is_just_above(turns: Fixed, exact: Str) -> Bool {
  point = exact.find('.') else panic("an exact value is written with a point")
  turns.to_decimal(128).starts_with(exact.pad_end(point + 1 + 31, '0'))
}
