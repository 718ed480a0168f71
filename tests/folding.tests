// Folding, as a user of the package sees it.

import pulsar { Fold, Model, Profile, Seconds }
import random

// The first star is stepped in whole blocks, and the second in short runs.
fn new_fold(is_wild: Bool, bins: Int) -> Fold {
  rates: List<Str> = if is_wild {
    ["300", "0.01", "-1e-4", "1e-5"]
  } else {
    ["29.946923", "-3.77535e-10", "1.1147e-20"]
  }

  start = if is_wild { "-2" } else { "1100000000.0123" }
  Fold.new(Model.new(Seconds.parse("0"), rates), Seconds.parse(start), Seconds.parse("0.001"), bins)
}

fn noise(count: Size) -> List<i32> {
  var rng = random.new(7)
  List.filled_by(count, _ => i32.wrap(rng.next()))
}

fn empty_profile(bins: Size) -> Profile {
  Profile { sums: List.filled(bins, i128(0)), counts: List.filled(bins, 0) }
}

// The plain version, for a star of 7 Hz that gains 2 Hz a second and is sampled each millisecond.
// Its phase is 7t + t^2, which is a whole number of millionths, and is often on a bin's edge.
fn plain_add(edit profile: Profile, sample_number: Int, sample: i32) {
  millionths = (7000 * sample_number + sample_number * sample_number) % 1_000_000
  bin = millionths * profile.counts.size / 1_000_000
  profile.sums[bin] += sample
  profile.counts[bin] += 1
}

type BatchSize = Int where 0 <= it <= 5000
type Step = add(BatchSize) | skip(u16)
type Steps = List<Step> where it.size <= 6

test "a fold agrees with the plain version" (steps: Steps, extra_bins: u8) {
  bins = Int(extra_bins) + 1
  model = Model.new(Seconds.parse("0"), ["7", "2"])
  var fold = Fold.new(model, Seconds.parse("0"), Seconds.parse("0.001"), bins)
  var expected = empty_profile(bins), next = 0
  for step in steps {
    match step {
      :add(count) => {
        samples = noise(count)
        fold.add(samples)
        for i, sample in samples { plain_add(edit expected, next + i, sample) }
        next += count
      }
      :skip(count) => {
        fold.skip(count)
        next += count
      }
    }

    expect fold.next_sample == next and fold.profile() == expected
  }
}

test "each sample is in the one bin that its stepped phase names" {
  bins = each(1, 2, 127, 1024, 50_000)
  var fold = new_fold(each(false, true), bins), expected = empty_profile(bins)
  samples = noise(9000)
  fold.add(samples)
  for i, phase in fold.phases(0, samples.size) {
    bin = (phase * F64(bins)).floor().to_int() else panic("a phase is finite")
    expected.sums[bin] += samples[i]
    expected.counts[bin] += 1
  }

  expect fold.profile() == expected
  expect fold.profile().counts.sum() == samples.size
}

const recording = noise(13_000)

fn whole_profile(is_wild: Bool) -> Profile {
  var fold = new_fold(is_wild, 100)
  fold.add(recording)
  fold.profile()
}

test "batches of one size give the same profile" {
  is_wild = each(false, true)
  var fold = new_fold(is_wild, 100)
  for batch in recording.chunks(each(1, 3, 4095, 4096, 4097)) { fold.add(batch) }
  expect fold.profile() == whole_profile(is_wild)
}

test "batches of any sizes give the same profile, in one fold or in several" (
  is_wild: Bool,
  sizes: List<BatchSize>,
) {
  var fold = new_fold(is_wild, 100), merged = empty_profile(100), at: Size = 0
  for size in sizes.map(size => Int(size)) + [recording.size] {
    batch = recording[at..].first_items(size)
    fold.add(batch)

    var separate = new_fold(is_wild, 100)
    separate.skip(at)
    separate.add(batch)
    merged.merge(separate.profile())
    at += batch.size
  }

  expected = whole_profile(is_wild)
  expect fold.profile() == expected and merged == expected
}

test "a batch that runs out of reach is refused whole" {
  model = Model.new(Seconds.parse("0"), ["716"])
  var fold = Fold.new(model, Seconds.parse("{model.reach() - 5000}"), Seconds.parse("1"), 8)
  expect fold.add(recording[..5001]) fails :out_of_reach
  expect fold.skip(5001) fails :out_of_reach
  expect fold.next_sample == 0 and fold.profile() == empty_profile(8)

  fold.add(recording[..5000])
  expect fold.profile().counts == [5000, 0, 0, 0, 0, 0, 0, 0]
  expect fold.add(recording[..0]) succeeds
  expect fold.add(recording[..1]) fails :out_of_reach
}

test "sample numbers never wrap" {
  model = Model.new(Seconds.parse("0"), ["716"])
  var fold = Fold.new(model, Seconds.parse("0"), Seconds.parse("1e-9"), 8)
  fold.skip(Int.max_value() - 2)
  expect fold.add(recording[..3]) fails :too_many_samples
  fold.add(recording[..2])
  expect fold.profile().counts.sum() == 2
}
