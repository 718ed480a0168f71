// Times a searcher's check of candidates: one observation is folded for each of 300 trial stars,
// and then 3 million arrivals are read from text and numbered for one of them.
//
// It logs the times, and prints digests of all the answers, so that two builds can be compared.

import pulsar { Arrival, Fold, Model, Profile, Seconds }
import random { Rng }

const sample_count = 10_000_000
const batch_size = 10_000
const star_count = 300
const arrival_count = 3_000_000

const epoch = "50000"
const days_in_30_years = 10_957

data Trial { rates: List<Text>, bins: Int }

// An arrival as a timing file has it: a Modified Julian Date, and seconds.
data Pulse { day: Text, uncertainty: Text }

// Returns a star of 1 to 700 Hz, which slows down at any rate from a recycled pulsar's to the
// Crab's.
fn any_trial(edit rng: Rng, rate_count: Int) -> Trial {
  var rates: List<Text> = ["{rng.between(1, 699)}.{rng.below(1_000_000_000_000).zero_pad(12)}"]
  var exponent = rng.between(10, 16)
  for order in 1..rate_count {
    sign = if order % 2 == 1 { "-" } else { "" }
    rates.push("{sign}{rng.between(1, 4)}.{rng.below(1_000_000).zero_pad(6)}e-{exponent}")
    exponent += rng.between(10, 12)
  }

  Trial { rates, bins: if rng.chance(0.5) { 64 << rng.below(5) } else { rng.between(64, 1024) } }
}

fn any_pulse(edit rng: Rng) -> Pulse {
  places = rng.below(1_000_000_000_000_000).zero_pad(15)
  Pulse {
    day: "{50_000 + rng.below(days_in_30_years)}.{places}",
    uncertainty: "{rng.between(1, 99)}.{rng.below(10)}e-6",
  }
}

fn Trial.model(self) -> Model {
  Model.new(Seconds.parse_days(epoch), @rates.map(rate => rate[..]))
}

fn Trial.fold(self, observation: [i16]) -> Profile {
  start = Seconds.parse_days("{50_000 + days_in_30_years}.5")
  var fold = Fold.new(@model(), start, Seconds.parse("64e-6"), @bins)
  for batch in observation.chunks(batch_size) { fold.add(batch) }
  fold.profile()
}

type Digest { hash: u64 = 0 }

fn Digest.add(edit self, word: u64) {
  @hash = (@hash.rotate_left(23) ^ word) *% 0x9e37_79b9_7f4a_7c15
}

fn Digest.add_profile(edit self, profile: Profile) {
  for sum in profile.sums { @add(u64.wrap(sum)) }
  for count in profile.counts { @add(u64.wrap(count)) }
}

fn Digest.add_arrival(edit self, arrival: Arrival) {
  @add(u64.wrap(arrival.turn) ^ u64(arrival.is_ambiguous) << 63)
  @add(arrival.offset.bits())
  @add(arrival.phase_offset.bits())
}

fn log_time(what: LogLine, spent: Duration, count: Int) {
  each_ns = spent.float_seconds() * 1e9 / F64(count)
  Log.line("{what}: {spent.ms()} ms, {each_ns.to_fixed(3)} ns each")
}

fn fold_all(trials: [Trial], edit rng: Rng) {
  observation = List.filled_by(sample_count, _ => i16.wrap(rng.next()))
  var digest = Digest {}
  started = Clock.monotonic()
  for trial in trials { digest.add_profile(trial.fold(observation)) }
  log_time("samples", Clock.monotonic() - started, trials.size * sample_count)
  Console.print("profiles {digest.hash.hex(16)}")
}

// The text is made up a page at a time, and making it isn't timed.
fn number_arrivals(star: Model, edit rng: Rng) {
  var digest = Digest {}, spent = 0s
  for _ in 0..arrival_count / 1000 {
    pulses = List.filled_by(1000, _ => any_pulse(edit rng))
    started = Clock.monotonic()
    for pulse in pulses {
      time = Seconds.parse_days(pulse.day)
      digest.add_arrival(star.arrival(time, Seconds.parse(pulse.uncertainty)))
    }

    spent += Clock.monotonic() - started
  }

  log_time("arrivals", spent, arrival_count)
  Console.print("arrivals {digest.hash.hex(16)}")
}

fn main() {
  var rng = random.new(1)
  trials = List.filled_by(star_count, i => any_trial(edit rng, 5 - i % 4))
  fold_all(trials, edit rng)
  number_arrivals(trials[0].model(), edit rng)
}
