// Finds a faint pulsar in noise by folding, and numbers some pulses from 30 years after its epoch.

import math { tau }
import pulsar { Fold, Model, Profile, Seconds }
import random { Rng }

const bins = 24
const batches = 50
const batch_size = 4000

// Stands in for a telescope, and finds each sample's phase by direct evaluation. The pulse is a
// quarter as strong as the noise, so it can't be seen in any one turn.
fn observe(star: Model, edit time: Seconds, interval: Seconds, edit rng: Rng) -> List<i16> {
  var samples = List<i16>()
  for _ in 0..batch_size {
    from_peak = star.phase_at(time).fraction().to_float() - 0.4
    pulse = 25.0 * (8.0 * ((tau * from_peak).cos() - 1.0)).exp()
    level = (pulse + 100.0 * rng.normal()).round().to_int() else panic("a level is finite")
    samples.push(i16(level))
    time = time.checked_add(interval) else panic("the observation is only seconds long")
  }

  samples
}

fn draw(profile: Profile) {
  for bin in 0..bins {
    mean = profile.mean(bin) else panic("so many samples reach every bin")
    bar = "#".repeat((2.0 * mean + 8.0).to_int_clamped(0, 70))
    Console.print("{(F64(bin) / F64(bins)).to_fixed(2)} |{bar}")
  }
}

fn main() {
  // The rates are F0 in Hz and F1 in Hz a second, at the Modified Julian Date 50000.
  star = Model.new(Seconds.parse_days("50000"), ["641.92822458211", "-4.330987e-14"])
  start = Seconds.parse_days("61000")
  Console.print("By MJD 61000 the star has turned {star.phase_at(start).to_decimal(20)} times.\n")

  interval = Seconds.parse("64e-6")
  var fold = Fold.new(star, start, interval, bins), time = copy start, rng = random.new(1)
  for _ in 0..batches { fold.add(observe(star, edit time, interval, edit rng)) }
  Console.print("The profile of {fold.next_sample.with_commas()} samples:")
  draw(fold.profile())

  Console.print("")
  for (day, uncertainty) in [("61000.25", "2e-6"), ("61001.5", "2e-6"), ("61001.5", "700e-6")] {
    arrival = star.arrival(Seconds.parse_days(day), Seconds.parse(uncertainty))
    offset = (arrival.offset * 1e6).to_fixed(3)
    flag = if arrival.is_ambiguous { " (ambiguous)" } else { "" }
    Console.print("MJD {day} ± {uncertainty} s: turn {arrival.turn}, offset {offset} µs{flag}")
  }
}
