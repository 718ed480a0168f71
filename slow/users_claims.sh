#!/bin/sh
# Releases a user's program that makes each of the package's calls under a claim of its own. That
# proves the package's claims again, without proofs/found/, and without knowing that the code which
# they call returns. So it can fail where `stet prove` passes here.
#
# Run it from the project's top after changing a claim or a proof.
set -e
package=$PWD
folder=$(mktemp -d)
trap 'rm -rf "$folder"' EXIT

cd "$folder"
stet new user tool empty > /dev/null
cd user
stet add "$package" sky/pulsar > /dev/null
cat > src/main.stet <<'END'
import sky/pulsar { Arrival, Fixed, Fold, Model, Profile, Seconds }

fn star_at(epoch: Seconds, rates: [Str]) -> Model {
  claim if succeeds { result.epoch == epoch }

  Model.new(epoch, rates)
}

fn turns_at_epoch(star: Model) -> Fixed {
  claim never panics
  claim succeeds

  star.phase_at(star.epoch)
}

fn number_pulse(star: Model, time: Seconds, uncertainty: Seconds) -> Arrival {
  claim never panics
  claim if uncertainty.value.is_negative() { fails }

  star.arrival(time, uncertainty)
}

fn begin(star: Model, day: Str, interval: Str) -> Fold {
  claim if succeeds { result.next_sample == 0 }

  Fold.new(star, Seconds.parse_days(day), Seconds.parse(interval), bins: 4)
}

fn add_each_type(edit fold: Fold) {
  claim if succeeds { fold.next_sample == old fold.next_sample + 6 }

  fold.add([u8(1)])
  fold.add([i8(2)])
  fold.add([u16(3)])
  fold.add([i16(4)])
  fold.add([i32(5)])
  fold.skip(1)
}

fn add_file(edit fold: Fold, time: Seconds, samples: [i16]) {
  claim if succeeds { fold.next_sample >= samples.size }
  claim if fails { fold.next_sample == old fold.next_sample }

  fold.add_at(time, samples)
}

fn doubled_profile(fold: Fold) -> Profile {
  claim result.counts.size > 0

  var profile = fold.profile()
  profile.merge(fold.profile())
  profile
}

fn first_phases(fold: Fold) -> List<F64> {
  claim if succeeds { result.size == 3 }

  fold.phases(0, 3)
}

fn with_doubt(star: Model) -> Model {
  claim if succeeds { result.epoch == star.epoch }

  star.with_uncertainties(["1e-6"])
}

fn doubt_at_epoch(star: Model) -> Fixed {
  claim never panics

  star.doubt_at(star.epoch)
}

fn seconds_kept(star: Model) -> Int {
  claim if succeeds { 0 <= result < star.reach() }

  star.count_kept_for() else 0
}

fn smear_of(fold: Fold) -> Fixed {
  claim never panics

  fold.smear()
}

fn main() {
  star = with_doubt(star_at(Seconds.parse_days("50000"), ["1"]))
  var fold = begin(star, "50001", "0.25")
  add_each_type(edit fold)
  pulse = number_pulse(star, Seconds.parse_days("50001"), Seconds.parse("0"))
  Console.print("{turns_at_epoch(star).whole} {pulse.turn}")
  Console.print("{doubled_profile(fold).sums} {first_phases(fold).size}")
  Console.print("{doubt_at_epoch(star).whole} {seconds_kept(star)} {smear_of(fold).to_decimal(6)}")
  add_file(edit fold, Seconds.parse_days("50002"), [6, 7])
  Console.print("{fold.next_sample}")
}
END
stet release

printed=$(out/main)
echo "$printed"
test "$printed" = "0 86400
[12, 4, 6, 8] 3
0 499999 0.000001
345602"
