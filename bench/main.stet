// Times the package on an observation's worth of data, and checks the answers at that size.
// Its argument is how many millions of samples to fold for each star.

import pulsar { Fold, Model, Seconds }
import random

const batch_size = 1_000_000
const arrival_count = 1_000_000

data Star { name: Text, rates: List<Text>, start: Text, bins: Int }

const stars: List<Star> = [
  Star {
    name: "millisecond pulsar",
    rates: ["641.92822458211", "-4.330987e-14"],
    start: "1.5e9",
    bins: 128,
  },
  Star {
    name: "Crab, with 5 rates",
    rates: ["29.946923", "-3.77535e-10", "1.1147e-20", "-2e-30", "3e-40"],
    start: "1e9",
    bins: 1000,
  },
  Star { name: "slow pulsar", rates: ["0.7478", "-7.5e-16"], start: "1e9", bins: 1024 },
  Star { name: "in a tight orbit", rates: ["300", "1e-3", "-1e-6", "1e-9"], start: "0", bins: 64 },
]

data WrongAnswer { what: Text }

fn Star.model(self) -> Model { Model.new(Seconds.parse("0"), @rates.map(rate => rate[..])) }

fn nanoseconds_each(started: MonotonicTime, count: Int) -> Text {
  ((Clock.monotonic() - started).float_seconds() * 1e9 / F64(count)).to_fixed(2)
}

fn time_folding(star: Star, batch: [i16], batches: Int) {
  var fold = Fold.new(star.model(), Seconds.parse(star.start), Seconds.parse("64e-6"), star.bins)
  started = Clock.monotonic()
  for _ in 0..batches { fold.add(batch) }
  profile = fold.profile()
  Console.print("{star.name}: {nanoseconds_each(started, batches * batch.size)} ns a sample")

  if profile.counts.sum() != batches * batch.size { fail WrongAnswer { what: "the count" } }
  if profile.sums.sum() != i128(batch.sum(sample => Int(sample))) * batches {
    fail WrongAnswer { what: "the sum" }
  }
}

// Tests run vector code a lane at a time, so this checks the real instructions' bins against direct
// evaluation. None of these samples is within the stepping bound of a bin's edge.
fn check_bins(star: Star, batch: [i16]) {
  model = star.model()
  interval = Seconds.parse("64.000123e-6")
  var time = Seconds.parse(star.start).checked_add(interval) else panic("the time fits")
  var fold = Fold.new(model, time, interval, star.bins), sums = List.filled(star.bins, i128(0))
  fold.add(batch)
  for sample in batch {
    bin = model.phase_at(time).high.mul_high(u64(star.bins))
    sums[Int(bin)] += sample
    time = time.checked_add(interval) else panic("the time fits")
  }

  if fold.profile().sums != sums { fail WrongAnswer { what: "the bins of {star.name}" } }
}

fn time_arrivals(name: Str, model: Model) {
  uncertainty = Seconds.parse("1e-6")
  gap = Seconds.parse("1577.880123")  // A millionth of 50 years
  var time = model.epoch, ambiguous = 0
  started = Clock.monotonic()
  for _ in 0..arrival_count {
    ambiguous += Int(model.arrival(time, uncertainty).is_ambiguous)
    time = time.checked_add(gap) else panic("the time fits")
  }

  Console.print(
    "{name}: {nanoseconds_each(started, arrival_count)} ns an arrival, {ambiguous} ambiguous"
  )
}

fn batches_asked_for() -> u32? {
  match Env.args() {
    [] => 1000
    [arg] if arg.to_int() is some(millions) and millions > 0 => u32.of(millions)
    else => none
  }
}

fn main() -> u8 {
  batches = batches_asked_for() else {
    Log.line("usage: bench [MILLIONS OF SAMPLES]")
    return 2
  }

  var rng = random.new(1)
  batch = List.filled_by(batch_size, _ => i16.wrap(rng.next()))
  for star in stars {
    time_folding(star, batch, batches)
    check_bins(star, batch[..20_000])
  }

  time_arrivals(stars[0].name, stars[0].model())
  time_arrivals("with uncertainties", stars[0].model().with_uncertainties(["2e-11", "1e-19"]))
  0
}
