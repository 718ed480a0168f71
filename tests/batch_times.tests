// Batches that say when they start, as a user of the package sees them.

import pulsar { Fold, Model, Profile, Seconds }
import random
import ./helpers {
  add, add_at, all_uncertain, empty_profile, fold_from, is_just_above, one_hertz_fold,
}

fn is_new(fold: Fold) -> Bool { fold.next_sample == 0 and fold.profile() == empty_profile(4) }

test "a batch's time passes over a gap, and a batch with no time follows it" {
  var fold = one_hertz_fold()
  add(edit fold, [1, 2, 3])
  add_at(edit fold, "1.25", [10, 20])
  expect fold.next_sample == 7

  add(edit fold, [100])
  expect fold.profile() == Profile { sums: [1, 12, 23, 100], counts: [1, 2, 2, 1] }
  expect fold.next_sample == 8
}

test "batches with times and no gaps are folded as one" {
  var fold = one_hertz_fold(), whole = one_hertz_fold()
  add_at(edit fold, "0", [1, 2])
  add_at(edit fold, "0.5", [3, 4])
  add_at(edit fold, "1", [5])
  add(edit whole, [1, 2, 3, 4, 5])
  expect fold.profile() == Profile { sums: [6, 2, 3, 4], counts: [2, 1, 1, 1] }
  expect fold.profile() == whole.profile()
}

test "a time may be a quarter of an interval off, and the phase is still the sample's" {
  (time, sample) = each(("0.4375", 2), ("0.5", 2), ("0.5625", 2), ("-0.05", 0), ("-0.0625", 0))
  var fold = one_hertz_fold()
  add_at(edit fold, time, [7])
  expect fold.profile().sums[sample] == 7 and fold.profile().counts.sum() == 1
  expect fold.next_sample == sample + 1
}

test "a time that names no sample is refused" {
  var fold = one_hertz_fold()
  expect add_at(edit fold, each("0.437", "0.563", "0.625"), [7]) fails :between_samples
  expect add_at(edit fold, "0.625", []) fails :between_samples
  expect add_at(edit fold, "-0.25", [7]) fails :before_start
  expect is_new(fold)
}

fn bins_of(fold: Fold, samples: [i16]) -> List<Int?> {
  samples.map(sample => fold.profile().sums.find(i128(sample)).map(bin => Int(bin)))
}

test "a header's date names its sample, even after ten years" {
  model = Model.new(Seconds.parse_days("50000"), ["641.92822458211", "-4.330987e-14"])
  var fold = Fold.new(model, Seconds.parse_days("61000.25"), Seconds.parse("64e-6"), bins: 64)
  samples: List<i16> = [1, 2, 3, 4, 5, 6]
  expect fold.add_at(Seconds.parse_days("61000.291666667"), samples[..3]) fails :between_samples

  fold.add_at(Seconds.parse_days("61000.291666667407"), samples[..3])
  expect fold.next_sample == 56_250_001 + 3 and bins_of(fold, samples[..3]) == [3, 6, 9]

  fold.add_at(Seconds.parse_days("64650.250000000741"), samples[3..])
  expect fold.next_sample == 4_927_500_000_001 + 3 and bins_of(fold, samples[3..]) == [8, 11, 14]
}

// Returns the sample that a header's date names, in a fold that starts at another header's.
fn sample_named(start: Str, interval: Str, day: Str) -> Int {
  model = Model.new(Seconds.parse_days("50000"), ["29.946923", "-3.77535e-10"])
  var fold = Fold.new(model, Seconds.parse_days(start), Seconds.parse(interval), bins: 4)
  fold.add_at(Seconds.parse_days(day), [u8(1)])
  fold.next_sample - 1
}

test "two headers' roundings add up, so nine places can name the wrong sample" {
  expect sample_named("61000.1408596388", "64e-6", "61000.1582846744") == 23_523_798
  expect sample_named("61000.140859639", "64e-6", "61000.158284674") == 23_523_797
}

// Rounds a time, in nanoseconds from day 61000, to a date with this many places.
fn header(nanoseconds: Int, places: Int) -> Text {
  units = nanoseconds.mul_div(10.pow(places), 86_400_000_000_000, :half_even) else panic("it fits")
  "{61_000 * 10.pow(places) + units}e-{places}"
}

test "the places that README.md asks for always name the right sample" (seed: u64) {
  var rng = random.new(seed)
  (interval, places) =
    each((64_000, 10), (2000, 12), (350_000, 9), (35_000, 10), (3500, 11), (350, 12))
  for _ in 0..10 {
    (start, sample) = (rng.below(86_400_000_000_000), rng.below(1_000_000_000))
    day = header(start + sample * interval, places)
    expect sample_named(header(start, places), "{interval}e-9", day) == sample
  }
}

test "a gap can be as long as the reach and the samples' numbers allow" {
  var fold = one_hertz_fold()
  expect add_at(edit fold, "3e18", [7]) fails :out_of_reach
  expect add_at(edit fold, "3e18", []) fails :out_of_reach
  expect is_new(fold)

  add_at(edit fold, "1e18", [7])
  expect fold.profile().sums == [7, 0, 0, 0] and fold.next_sample == 4_000_000_000_000_000_001

  var fine = one_hertz_fold(interval: "1e-6")
  expect add_at(edit fine, "1e13", [7]) fails :too_many_samples
  expect add_at(edit fine, "9223372036854.775806", [7, 8]) fails :too_many_samples
  expect is_new(fine)
}

test "a batch that starts in reach and runs out of it is refused whole" {
  var fold = one_hertz_fold(interval: "1")
  expect add_at(edit fold, "2305843009213693951", [7, 8]) fails :out_of_reach
  expect add_at(edit fold, "2305843009213693952", []) fails :out_of_reach
  expect is_new(fold)

  add_at(edit fold, "2305843009213693951", [7])
  expect fold.profile() == Profile { sums: [7, 0, 0, 0], counts: [1, 0, 0, 0] }
}

test "the smear runs from the earliest sample to the latest, and an empty batch leaves it" {
  var fold = fold_from(all_uncertain(), "-10")
  for time in each(["-10", "20"][..], ["20", "-10"][..], ["20", "-10", "5"][..]) {
    add_at(edit fold, time, [1])
  }

  (smear, profile) = (fold.smear(), fold.profile())
  expect is_just_above(smear, "0.07")

  add_at(edit fold, "50", [])
  expect fold.next_sample == 60 and fold.smear() == smear and fold.profile() == profile
}

test "a batch can go back, and one with no time follows it there" {
  var fold = one_hertz_fold()
  add_at(edit fold, "0.75", [4, 5])
  add_at(edit fold, "0", [1, 2])
  expect fold.next_sample == 2

  add(edit fold, [3])
  expect fold.profile() == Profile { sums: [6, 2, 3, 4], counts: [2, 1, 1, 1] }
}

test "files in any order give the profile and the smear of one long batch" (seed: u64) {
  var rng = random.new(seed)
  recording = List.filled_by(30_000, _ => i16.wrap(rng.next()))

  // This far into an observation, samples are folded in rows.
  late = 1_000_000
  var whole = fold_from(all_uncertain(), "-10", interval: "0.00093")
  var shuffled = copy whole
  whole.skip(late)
  whole.add(recording)

  cuts =
    (List.filled_by(rng.below(6), _ => rng.below(recording.size)) + [0, recording.size]).sorted()
  var files = List.filled_by(cuts.size - 1, i => (cuts[i], cuts[i + 1]))
  rng.shuffle(edit files)
  for (first, end) in files {
    add_at(edit shuffled, "{(late + first) * 930 - 10_000_000}e-6", recording[first..end])
  }

  expect shuffled.profile() == whole.profile() and shuffled.smear() == whole.smear()
}
