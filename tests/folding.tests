// Folding, as a user of the package sees it.

import pulsar { Fold, Profile, Seconds, step_bound }
import random
import ./helpers { empty_profile, exact_star, fold_from }

// The first star is stepped in whole blocks, and the second in short runs.
fn new_fold(is_wild: Bool, bins: Int) -> Fold {
  rates: List<Str> = if is_wild {
    ["300", "0.01", "-1e-4", "1e-5"]
  } else {
    ["29.946923", "-3.77535e-10", "1.1147e-20"]
  }

  start = if is_wild { "-2" } else { "1100000000.0123" }
  fold_from(exact_star(rates), start, "0.001", bins)
}

// A long observation of any of these but i32 is folded in rows.
type SampleType = as_u8 | as_i8 | as_u16 | as_i16 | as_i32

// Returns samples from all over a type's range.
fn noise(count: Size, kind: SampleType = :as_i32) -> List<i32> {
  var rng = random.new(7)
  List.filled_by(count, _ => match kind {
    :as_u8 => i32(u8.wrap(rng.next()))
    :as_i8 => i32(i8.wrap(rng.next()))
    :as_u16 => i32(u16.wrap(rng.next()))
    :as_i16 => i32(i16.wrap(rng.next()))
    :as_i32 => i32.wrap(rng.next())
  })
}

fn add_as(edit fold: Fold, samples: [i32], kind: SampleType) {
  match kind {
    :as_u8 => fold.add(samples.map(sample => u8(sample)))
    :as_i8 => fold.add(samples.map(sample => i8(sample)))
    :as_u16 => fold.add(samples.map(sample => u16(sample)))
    :as_i16 => fold.add(samples.map(sample => i16(sample)))
    :as_i32 => fold.add(samples)
  }
}

fn add_as_at(edit fold: Fold, time: Seconds, samples: [i32], kind: SampleType) {
  match kind {
    :as_u8 => fold.add_at(time, samples.map(sample => u8(sample)))
    :as_i8 => fold.add_at(time, samples.map(sample => i8(sample)))
    :as_u16 => fold.add_at(time, samples.map(sample => u16(sample)))
    :as_i16 => fold.add_at(time, samples.map(sample => i16(sample)))
    :as_i32 => fold.add_at(time, samples)
  }
}

// The plain version, for a star of 7 Hz that gains 2 Hz a second and is sampled each millisecond.
// Its phase is 7t + t^2, which is a whole number of millionths, and is often on a bin's edge.
fn plain_add(edit profile: Profile, sample_number: Int, sample: i32) {
  millionths = (7000 * sample_number + sample_number * sample_number) % 1_000_000
  bin = millionths * profile.counts.size / 1_000_000
  profile.sums[bin] += sample
  profile.counts[bin] += 1
}

type BatchSize = Int where 0 <= it <= 5000
type Slip = Int where -249 <= it <= 249  // How many microseconds a batch's time is off by
type Step = add(BatchSize, SampleType) | skip(u16) | add_at(u16, Slip, BatchSize, SampleType)
type Steps = List<Step> where it.size <= 6

// Each earlier batch is given as the number of its first sample, and the one after its last.
fn is_repeat(batches: [(Int, Int)], start: Int, count: Int) -> Bool {
  batches.any(((first, end)) => max(first, start) < min(end, start + count))
}

// Adds a batch by `add_at` if it has a time, and otherwise by `add`.
fn add_batch(edit fold: Fold, time: Seconds?, samples: [i32], kind: SampleType) {
  if time is some(given) {
    add_as_at(edit fold, given, samples, kind)
  } else {
    add_as(edit fold, samples, kind)
  }
}

test "a fold agrees with the plain version" (steps: Steps, extra_bins: u8) {
  bins = Int(extra_bins) + 1
  var fold = fold_from(exact_star(["7", "2"]), "0", "0.001", bins)
  var expected = empty_profile(bins), next = 0, batches = List<(Int, Int)>()
  for step in steps {
    var time: Seconds? = none
    (first, count, kind) = match step {
      :add(count, kind) => (next, count, kind)
      :add_at(first, slip, count, kind) => {
        time = Seconds.parse("{1000 * Int(first) + slip}e-6")
        (Int(first), count, kind)
      }
      :skip(count) => {
        fold.skip(count)
        next += count
        expect fold.next_sample == next and fold.profile() == expected
        continue
      }
    }

    samples = noise(count, kind)
    if is_repeat(batches, first, count) {
      expect add_batch(edit fold, time, samples, kind) fails :already_folded
    } else {
      add_batch(edit fold, time, samples, kind)
      for i, sample in samples { plain_add(edit expected, first + i, sample) }
      next = first + count
      batches.push((first, next))
    }

    expect fold.next_sample == next and fold.profile() == expected
  }
}

fn profile_by_phases(phases: [F64], samples: [i32], bins: Size) -> Profile {
  var profile = empty_profile(bins)
  for i, phase in phases {
    bin = (phase * F64(bins)).floor().to_int() else panic("a phase is finite")
    profile.sums[bin] += samples[i]
    profile.counts[bin] += 1
  }

  profile
}

test "each sample is in the one bin that its stepped phase names" {
  bins = each(1, 2, 127, 1024, 50_000)
  var fold = new_fold(each(false, true), bins)
  samples = noise(9000)
  fold.add(samples)
  expect fold.profile() == profile_by_phases(fold.phases(0, samples.size), samples, bins)
  expect fold.profile().counts.sum() == samples.size
}

// Rows are only started once an observation is known to be long, as it is by this sample.
const late = 1_000_000

fn late_fold(bins: Int) -> Fold {
  var fold = new_fold(is_wild: false, bins)
  fold.skip(late)
  fold
}

test "each sample of a long observation is in that one bin too, whatever its type" {
  (bins, kind) = (each(1, 2, 127, 1024), each(SampleType.all))
  samples = noise(40_000, kind)
  var fold = late_fold(bins)
  add_as(edit fold, samples, kind)
  expect fold.profile() == profile_by_phases(fold.phases(late, samples.size), samples, bins)
}

// Cuts the samples into these batches, and a last one for the rest. Expects this profile if they're
// all added to one copy of `fresh`, and also if each is added to its own, and those are merged.
fn check_batches(
  fresh: Fold,
  samples: [i32],
  batches: List<(BatchSize, SampleType)>,
  last_kind: SampleType,
  expected: Profile,
) {
  var fold = copy fresh, merged = empty_profile(expected.counts.size), at: Size = 0
  rest = (samples.size, last_kind)
  for (size, kind) in batches.map(((size, kind)) => (Int(size), kind)) + [rest] {
    batch = samples[at..].first_items(size)
    add_as(edit fold, batch, kind)

    var separate = copy fresh
    separate.skip(at)
    add_as(edit separate, batch, kind)
    merged.merge(separate.profile())
    at += batch.size
  }

  expect fold.profile() == expected and merged == expected
}

test "batches of any sizes and types give a long observation the same profile" (
  batches: List<(BatchSize, SampleType)>,
) {
  samples = noise(30_000).map(sample => sample & 127)  // These fit in every type.
  fresh = late_fold(100)
  expected = profile_by_phases(fresh.phases(late, samples.size), samples, 100)
  check_batches(fresh, samples, batches, :as_i16, expected)
}

const recording = noise(13_000)

fn whole_profile(is_wild: Bool) -> Profile {
  var fold = new_fold(is_wild, 100)
  fold.add(recording)
  fold.profile()
}

test "batches of one size give the same profile" {
  is_wild = each(false, true)
  var fold = new_fold(is_wild, 100)
  for batch in recording.chunks(each(1, 3, 4095, 4096, 4097)) { fold.add(batch) }
  expect fold.profile() == whole_profile(is_wild)
}

test "batches of any sizes give the same profile, in one fold or in several" (
  is_wild: Bool,
  sizes: List<BatchSize>,
) {
  batches = sizes.map(size => (size, SampleType.as_i32))
  check_batches(new_fold(is_wild, 100), recording, batches, :as_i32, whole_profile(is_wild))
}

test "a batch that runs out of reach is refused whole" {
  model = exact_star(["716"])
  var fold = fold_from(model, "{model.reach() - 5000}", "1", bins: 8)
  expect fold.add(recording[..5001]) fails :out_of_reach
  expect fold.skip(5001) fails :out_of_reach
  expect fold.next_sample == 0 and fold.profile() == empty_profile(8)

  fold.add(recording[..5000])
  expect fold.profile().counts == [5000, 0, 0, 0, 0, 0, 0, 0]
  expect fold.add(recording[..0]) succeeds
  expect fold.add(recording[..1]) fails :out_of_reach
}

test "sample numbers never wrap" {
  model = exact_star(["716"])
  var fold = fold_from(model, "0", "1e-9", bins: 8)
  fold.skip(Int.max_value() - 2)
  expect fold.add(recording[..3]) fails :too_many_samples
  fold.add(recording[..2])
  expect fold.profile().counts.sum() == 2
}

test "the stated bound is the one that's proved" { expect step_bound == 0.5.powi(32) }
