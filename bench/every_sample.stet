// Checks the optimized package on long observations. Every stepped phase is compared with direct
// evaluation, and every type of sample is folded, in long batches and in ragged ones.

import pulsar { Fold, Model, Profile, Seconds }
import random { Rng }

const batch_size = 1 << 20

// Rows restart within 32 batches, so a star with more is folded across a restart.
data Star { name: Text, rates: List<Text>, start: Text, bins: Int, batches: Int }

const stars: List<Star> = [
  Star {
    name: "millisecond pulsar",
    rates: ["641.92822458211", "-4.330987e-14"],
    start: "1.5e9",
    bins: 128,
    batches: 34,
  },
  Star {
    name: "Crab, before its epoch",
    rates: ["29.946923", "-3.77535e-10", "1.1147e-20", "-2e-30", "3e-40"],
    start: "-1e9",
    bins: 1000,
    batches: 34,
  },
  Star {
    name: "slow pulsar, in two bins that fill up",
    rates: ["0.7478", "-7.5e-16"],
    start: "1e9",
    bins: 2,
    batches: 18,
  },
  Star { name: "on the bins' edges", rates: ["156.25"], start: "-100", bins: 100, batches: 4 },
  Star { name: "in a wide orbit", rates: ["173.7", "2e-7"], start: "10", bins: 64, batches: 8 },
  Star {
    name: "in a tight orbit",
    rates: ["300", "1e-3", "-1e-6", "1e-5"],
    start: "0",
    bins: 64,
    batches: 4,
  },
]

const interval = "64e-6"

data WrongAnswer { what: Text }

type SampleType = as_u8 | as_i8 | as_u16 | as_i16 | as_i32 | largest_u16 | smallest_i16

fn SampleType.sample(self, bits: u64) -> i32 {
  match self {
    :as_u8 => i32(u8.wrap(bits))
    :as_i8 => i32(i8.wrap(bits))
    :as_u16 => i32(u16.wrap(bits))
    :as_i16 => i32(i16.wrap(bits))
    :as_i32 => i32.wrap(bits)
    :largest_u16 => i32(u16.max_value())
    :smallest_i16 => i32(i16.min_value())
  }
}

fn SampleType.add(self, samples: [i32], edit fold: Fold) {
  match self {
    :as_u8 => fold.add(samples.map(sample => u8(sample)))
    :as_i8 => fold.add(samples.map(sample => i8(sample)))
    :as_u16 | :largest_u16 => fold.add(samples.map(sample => u16(sample)))
    :as_i16 | :smallest_i16 => fold.add(samples.map(sample => i16(sample)))
    :as_i32 => fold.add(samples)
  }
}

// Two folds of the same samples, and the profile that both should give.
type Trial { kind: SampleType, whole: Fold, ragged: Fold, expected: Profile }

// Folds a sample for each of `bins`, which are where they should go.
fn Trial.add(edit self, bins: [u32], edit rng: Rng) {
  samples = List.filled_by(bins.size, _ => @kind.sample(rng.next()))
  for i, bin in bins {
    @expected.sums[bin] += samples[i]
    @expected.counts[bin] += 1
  }

  @kind.add(samples, edit @whole)
  var at: Size = 0
  while at < samples.size {
    batch = samples[at..].first_items(rng.between(1, 1 << rng.between(0, 14)))
    @kind.add(batch, edit @ragged)
    at += batch.size
  }
}

// Returns the bins of a fold's next batch, and moves `time` past it. A bin comes from direct
// evaluation, unless the stepping bound lets the sample be in the next one.
fn next_bins(model: Model, fold: Fold, bins: Int, edit time: Seconds) -> List<u32> {
  step = Seconds.parse(interval)
  var found = List<u32>()
  for stepped in fold.phases(fold.next_sample, batch_size) {
    direct = model.phase_at(time).fraction()
    ahead = stepped - direct.to_float()
    if not (ahead - ahead.floor() <= 0.5.powi(32)) {
      fail WrongAnswer { what: "the stepped phase at {time.value.to_decimal(6)} s" }
    }

    bin = direct.high.mul_high(u64(bins))
    is_near_edge = (direct.high +% (1 << 32)).mul_high(u64(bins)) != bin
    stepped_bin = (stepped * F64(bins)).floor().to_int() else panic("a phase is finite")
    found.push(if is_near_edge { u32(stepped_bin) } else { u32(bin) })
    time = time.checked_add(step) else panic("the time fits")
  }

  found
}

fn Star.check(self, edit rng: Rng) {
  model = Model.new(Seconds.parse("0"), @rates.map(rate => rate[..]))
  var time = Seconds.parse(@start)
  empty = Fold.new(model, time, Seconds.parse(interval), @bins)
  var trials = SampleType.all.map(kind => Trial {
    kind,
    whole: empty,
    ragged: empty,
    expected: empty.profile(),
  })

  for batch in 0..@batches {
    bins = next_bins(model, trials[0].whole, @bins, edit time)
    for edit trial in trials {
      trial.add(bins, edit rng)
      if trial.whole.profile() != trial.expected or trial.ragged.profile() != trial.expected {
        fail WrongAnswer { what: "the profile of {@name}, {trial.kind.name}, in batch {batch}" }
      }
    }
  }
}

fn main() {
  var rng = random.new(1)
  for star in stars {
    star.check(edit rng)
    Console.print("{star.name}: {(star.batches * batch_size).with_commas()} samples of each type")
  }
}
