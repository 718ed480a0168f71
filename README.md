# pulsar

This is a Stet package for counting a pulsar's turns over decades. You give it a star's spin rate, and how that rate changes. It folds your samples into a pulse profile, and gives each pulse's arrival a turn number and a timing offset.

After 600 billion turns, a double has only four decimal places left for the phase. This package keeps 64 bits of turns and 128 bits of fraction, and reads its rates and times from decimal text, so nothing is lost on the way in. Its main rules are [proved](#whats-proved) for every input, and the rest are [only tested](#whats-only-tested).

## Fold samples and number an arrival
Make a project, and add this package to it:

```sh
stet new search tool empty
cd search
stet add PATH/TO/THIS/FOLDER sky/pulsar
```

Save this as src/main.stet. In each example, a comment after a `print` shows what it prints.

```stet
import sky/pulsar { Fold, Model, Seconds }

fn main() {
  // The epoch is MJD 50000. F0 is in Hz, F1 is in Hz a second, and more rates can follow.
  star = Model.new(Seconds.parse_days("50000"), ["641.92822458211", "-4.330987e-14"])

  // An observation starts 30 years later. Its samples can come in batches of any size.
  start = Seconds.parse_days("61000")
  var fold = Fold.new(star, start, interval: Seconds.parse("256e-6"), bins: 4)
  samples: List<i16> = [3, 1, 40, 2, 0, 1, 2, 4, 38, 1]
  fold.add(samples[..3])
  fold.add(samples[3..])
  profile = fold.profile()
  Console.print("{profile.sums} {profile.counts}")  // [78, 3, 1, 10] [2, 3, 1, 4]

  // A pulse was timed to within 2 microseconds.
  pulse = star.arrival(Seconds.parse_days("61000.25"), uncertainty: Seconds.parse("2e-6"))
  if pulse.is_ambiguous {
    Console.print("it could belong to another turn")
  } else {
    Console.print("turn {pulse.turn}, {pulse.offset.to_fixed(9)} s")  // turn 610102430732, -0.000686741 s
  }
}
```

Then run it:

```sh
stet run src/main.stet
```

The profile has the exact sum and count of the samples in each bin. The arrival has the nearest turn, and its offset is positive if the pulse was late for that turn. It's flagged as ambiguous unless there's just one turn that it could belong to. For real data, use `stet build` or `stet release`, since `stet run` doesn't optimize.

For a larger example, demo/main.stet finds a faint pulsar in noise and draws its profile. Run it from this folder with `stet build demo/main.stet -o tmp/demo && tmp/demo`.

## Check your times first
Each of these mistakes can give a wrong answer with no warning.

- **Times have to be at the barycenter already.** The package knows nothing of clocks, orbits or dispersion.
- **Read a date in days with `Seconds.parse_days`.** Dates and lengths of time share one type, so `Seconds.parse("61000.25")` is accepted, and means that many seconds.
- **A header's date with too few places can put a file at the wrong sample.** See [How exact a batch's time has to be](#how-exact-a-batchs-time-has-to-be).

## Uncertain rates
A star's phase and rates can each have an *uncertainty*, which is the half-width of a hard interval, with both ends included. If you have a standard deviation, pass a multiple of it. A star with every value in its interval is *allowed*.

The *doubt* at a time is how many turns an allowed star can be from the one that you stated. The *smear* of a fold is how many turns the pulse could have drifted, from the earliest sample folded to the latest.

```stet
import sky/pulsar { Fold, Model, Seconds }

fn main() {
  star = Model.new(Seconds.parse_days("50000"), ["641.92822458211", "-4.330987e-14"])
    .with_uncertainties(["1e-11", "1e-19"])

  // After 30 years, the count of turns is still sure.
  start = Seconds.parse_days("61000")
  Console.print(star.phase_at(start).to_decimal(10))  // 610088565082.7972911104
  Console.print("give or take {star.doubt_at(start).to_decimal(3)}")  // give or take 0.055

  // The doubt grows to half a turn in 97 years, and then the count is lost.
  Console.print("kept for {star.count_kept_for() else 0} s")  // kept for 3063858403 s
  late = star.arrival(Seconds.parse_days("100000"), uncertainty: Seconds.parse("2e-6"))
  if late.possible_turns() is some(turns) {
    Console.print("{turns.lowest} to {turns.highest}")  // 2773129526061 to 2773129526063
  }

  // The pulse can hardly drift in ten samples.
  var fold = Fold.new(star, start, interval: Seconds.parse("256e-6"), bins: 4)
  samples: List<i16> = [3, 1, 40, 2, 0, 1, 2, 4, 38, 1]
  fold.add(samples)
  Console.print("smear {fold.smear().to_decimal(15)}")  // smear 0.000000000000242
}
```

Uncertainties are all 0 on a new model. One that you give replaces its old value, so `"0"` removes it, and one that you leave out keeps its value. The result, or the refusal, is as if you'd given them all at once. They never change a phase, a profile, or an arrival's turn and offset, which follow the stated rates alone.

At t seconds before or after the epoch, the doubt is `dPhase + dF0 t + dF1 t²/2 + …`. A doubt of 2^41 turns or more is refused. The smear adds up how much each rate's term of the doubt varies over the fold, with t signed.

`count_kept_for` gives the greatest whole number of seconds from the epoch at which the doubt is below a limit, or none if it isn't below that even at the epoch. The limit is above 0, and at most 0.5 turns.

An arrival's possible turns are those that any allowed star has within the arrival's own uncertainty. It has no range of them, and is flagged, if an allowed star might stop in that time, if the doubt at either end is refused, or if either end is [out of reach](#reach-and-refusals).

## Files that have times
An observation often comes as several files, with gaps between them. Give `add_at` each file's time. That time *names* the sample that's within a quarter of an interval of it, and the batch is folded from there, with the samples' own phases.

```stet
import sky/pulsar { Fold, Model, Problem, Seconds }

fn main() {
  star = Model.new(Seconds.parse_days("50000"), ["641.92822458211", "-4.330987e-14"])
  start = Seconds.parse_days("61000")
  var fold = Fold.new(star, start, interval: Seconds.parse("256e-6"), bins: 4)
  samples: List<i16> = [3, 1, 40, 2, 0, 1, 2, 4, 38, 1]
  fold.add_at(start, samples)

  // The next file starts an hour later, and its header has rounded that date to 12 places.
  fold.add_at(Seconds.parse_days("61000.041666666667"), samples)
  Console.print("next is sample {fold.next_sample}")  // next is sample 14062510

  // The first file is given again by mistake.
  fold.add_at(start, samples) catch Problem(:already_folded) {
    Console.print("that's a repeat")  // that's a repeat
  }
}
```

Batches can touch, and can come in any order. A fold carries on from the end of its last batch, so `add` can follow `add_at`. With either call, a batch that has any sample that this fold has already folded is refused whole, as `already_folded`.

`skip` passes over samples, whether or not they've been folded, and those that haven't can still be folded later. An empty batch just makes the sample that it names the next one, even if that's been folded. So to trim an overlap, give an empty batch at the file's time, skip the repeats, and add the rest.

### How exact a batch's time has to be
Text can't show whether it was rounded, so `add_at` takes a time as it's written. Three errors add up: that of the fold's start, that of the batch's time, and that of the interval times the sample's number.

| Their total | What `add_at` does |
|-|-|
| Under a quarter of an interval | It names the right sample. |
| Under three quarters | It names the right sample or refuses the time, and never names a wrong one. |
| Three quarters or more | It can name a wrong sample, with no warning. |

If the start and the batch's time are both rounded dates in days, together they can be out by a whole unit of their last place, which is 86,400 s / 10^places. That has to be under a quarter of the interval. So **a date needs ten places at 64 µs, and twelve at 2 µs.**

| An interval of at least | 350 µs | 35 µs | 3.5 µs | 0.35 µs |
|-|-|-|-|-|
| Places that each date needs | 9 | 10 | 11 | 12 |

That's for an exact interval. A rounded one needs enough digits for the last file too: an error of 1e-13 s comes to 10 µs by sample 100 million.

## Sharing out an observation
To fold an observation in parts, give every Fold the same `start`, `skip` each to its own part, and `merge` their profiles.

- **`merge` only adds up the bins.** It doesn't check that the two profiles are of one star, and a sample that's in both is counted twice.
- **The parts' smears don't add up to the whole's,** since none of them covers the time between two parts. For the whole's smear, make one more Fold, and give it just the earliest sample and the latest.

## Reach and refusals
A model's *reach* is how many seconds from its epoch it can be used, before its count of turns might not fit. For the star above, that's 140 million years, and uncertainties don't change it. A time is *in reach* if it's less than that from the epoch. A sample is *usable* if its time is in reach, and its number is from 0 to 2^63 - 2. A batch with any sample that isn't usable is refused whole.

A call that's refused fails with a `Problem`, and changes nothing. Too many uncertainties, too much doubt or a bad limit is a `DoubtProblem` instead, and a time that names no sample is a `TimeProblem`. NOTES.md has the finer rules, such as which turn wins a tie.

## Calls
| Call | What it does |
|-|-|
| `Seconds.parse(text)` | Reads seconds, such as `64e-6` or `1.5D-3`. |
| `Seconds.parse_days(text)` | Reads days, such as the date `55000.25`. |
| `Model.new(epoch, rates, phase: "0")` | Makes a star whose phase is `phase + F0 t + F1 t²/2 + …`, at t seconds from the epoch. |
| `model.with_uncertainties(rates, phase: none)` | Returns the model with these uncertainties. |
| `model.phase_at(time)` | Returns the count of turns, as a `Fixed`. |
| `model.reach()` | Returns the reach, in seconds. |
| `model.arrival(time, uncertainty)` | Returns the `turn`, the `offset` in seconds, the `phase_offset` in turns, and `is_ambiguous`. |
| `arrival.possible_turns()` | Returns the `lowest` and `highest` turn, or none if there's no range. |
| `model.doubt_at(time)` | Returns the doubt, in turns. |
| `model.count_kept_for(limit: "0.5")` | Returns for how many seconds, within reach, the doubt is below the limit. |
| `Fold.new(model, start, interval, bins)` | Starts a profile of 1 to 2^24 bins, where sample n is at `start + n * interval`. |
| `fold.add(samples)` | Folds the next samples. |
| `fold.add_at(time, samples)` | Folds a batch from the sample that `time` names. |
| `fold.skip(count)` | Passes over samples. |
| `fold.profile()` | Returns each bin's `sums` and `counts`, with `mean(bin)`. |
| `fold.smear()` | Returns the smear, in turns. |
| `fold.phases(first, count)` | Returns the phases that decide those samples' bins. |
| `profile.merge(other)` | Adds another profile to this one. |

Samples are u8, i8, u16, i16 or i32, so scale and round floats first. A `Fixed` has `whole`, `fraction()`, `nearest()`, `residual()`, `to_float()` and `to_decimal(places)`.

## Accuracy and speed
`phase_at` evaluates the polynomial *directly*. A fold is faster, since it *steps* from each sample's phase to the next.

- **Direct evaluation** of a model with n rates is within 2(n + 1) × 2^-128 turns of the exact polynomial. Times are rounded to 2^-128 s as they're read.
- **A doubt or a smear** is never below its exact value, and is less than 2^-100 turns above it. Without uncertainties it's exactly 0.
- **A stepped phase** is ahead of the direct one by between 0 and `step_bound`, which is 2^-32 turns, modulo a whole turn. It's never behind, so a sample that's exactly on a bin's edge goes into the bin that starts there.
- **Stepping** takes only additions, and restarts from direct evaluation every 4,096 samples. It restarts sooner if F3 or a later rate would take it past the bound.
- **A long fold** lays its samples out in rows that span nearly a whole number of turns, so that each column stays in one bin for many rows, and adds the rows with vector instructions. The few samples that come near a bin's edge are checked on their own, so each sample is still in the bin that its stepped phase names.
- **Reading a number and numbering an arrival** use shorter arithmetic wherever that's sure to give the same answer, to the last bit.

These times are for one core of a shared Intel Xeon, and can be twice as long when it's busy.

| Job | Time |
|-|-|
| Folding a long observation of 8-bit or 16-bit samples into up to 1,024 bins | About 0.1 ns a sample, which is near the speed of reading them from memory |
| Folding i32 samples, fewer than about 30,000 between gaps, or a star in a tight orbit | About 1 ns a sample |
| Folding for a model that has to restart every four samples | About 50 ns a sample |
| Finding the sample that a batch's time names | About 500 ns, however long the gap |
| Jumping to a batch that's thousands of samples away | 2 to 3 µs more |
| A million batches of one sample, each with its time and a gap after it | About 0.4 s forward or backward, and 3 s shuffled |
| `fold.profile()` | 5 to 50 µs, so don't call it after every small batch |
| Reading a date or an uncertainty | 10 to 15 ns, or about 200 ns if it has far more digits than a word holds |
| An arrival within 136 years of the epoch | 20 to 30 ns for two to five rates, or two to three times that if its uncertainty spans thousands of turns |
| An arrival for a model with uncertainties | About 400 ns for two rates |

A fold takes about 56 bytes a bin and 32 a gap, and each profile takes 24 a bin.

To time it yourself, run `stet build bench/main.stet -o tmp/bench && tmp/bench`. bench/candidates.stet times a check of 300 trial stars on 10 million samples, and then 3 million arrivals. That takes about 0.5 s, and under 1 MB besides the samples.

## What's proved
These hold for every input, and on every path, with the shortcuts included. They rest on the proofs of Stet's `big`, `sorted` and `std` packages. Three things apply to all of them:

- A time or an interval is the value that was read, which is rounded to 2^-128 s. So a time that's written exactly on a limit, such as a quarter of an interval from a sample, can fall on either side of it.
- The reach is the one that `model.reach()` gives. That it's as long as it could be is only tested.
- `phase_at`, `doubt_at`, `arrival` and `smear` are proved never to overflow or panic. For the other calls, the proofs say what happens if they don't panic.

The rules:

- **Arithmetic.** 192-bit sums and differences are exact. If one doesn't fit, and only then, `checked_add` and `checked_sub` return none. Multiplying by a fraction loses less than 2^-128, and multiplying by a count loses nothing.
- **Reading.** A time is read to the nearest 2^-128 s, and is refused only if it isn't a number or doesn't fit. A model's phase and rates are each rounded once, to the nearest value that it can hold.
- **Phases.** `phase_at` refuses just the times that are out of reach. Its answer is as close to the exact polynomial as "Accuracy and speed" says.
- **Turn numbers.** An arrival's turn is the nearest to the phase that `phase_at` gives. It's refused just if the uncertainty is negative, the time is out of reach, or the star isn't turning forward by more than rounding could explain.
- **The doubt.** No allowed star's exact phase is further from the stated star's than the doubt, going by the uncertainties as they're written. For up to 67 million rates, the doubt is less than 2^-100 above its exact value, and is given at any time in reach where that's under 2^40 turns. A new model's doubt is exactly 0.
- **Adding uncertainties.** Those that are given replace their old values, the rest are kept as they were written, and the doubt goes by them all. Nothing else in the model changes.
- **Possible turns.** If an arrival has a range, then every allowed star's exact turn is in it, at every time within the arrival's uncertainty. The range is no wider than the doubt at the two ends of that uncertainty calls for, with 2^-64 turns more for rounding. There's no range only if an end is out of reach, or its doubt is refused, or the package judges that an allowed star might stop. That it doesn't judge so needlessly, and flag good arrivals, is only tested.
- **Ambiguity.** An arrival is flagged just if it has no range, or more than one turn in it.
- **Keeping the count.** If `count_kept_for` accepts its limit, then the doubt that `doubt_at` gives is below the limit at every whole second up to the answer, and at no later one.
- **Stepping.** A stepped phase is ahead of the direct one by between 0 and 2^-32 turns, modulo a whole turn. Within a fold, it depends on nothing but the sample's number.
- **Folding.** A new fold is empty. `add` puts each sample in the one bin that holds its stepped phase, so splitting samples into batches can't change a profile. Each bin's count and sum are exact, and never wrap. `profile` returns those totals, and `merge` adds them exactly. `add` always ends.
- **Repeats.** A fold knows just which samples it has folded, and a batch with any of them is refused. No other batch is refused as `already_folded`. So whatever calls are made, a fold's counts add up to the number of different samples that it has folded.
- **A batch's time.** `add_at` is accepted just if its time is within a quarter of an interval of a usable sample's, the rest of the batch is usable too, and none of it is a repeat. It folds the batch as `add` does, from that sample on. If it's accepted after a gap, it leaves the fold exactly as `skip` and `add` would. If the errors of the start, the time and the interval add up to under a quarter of an interval, the time names the right sample, and if to under three quarters, it names no other. How many places that takes is only tested.
- **Smear.** Splitting samples into batches can't change a smear, and nor can swapping two batches that have times and don't overlap. A `skip` or an empty batch leaves it as it was. Its value, and when it's refused, are only tested.
- **Gaps and refusals.** `Fold.new` is refused just if the bins aren't from 1 to 2^24, the interval isn't above 0, or the start is out of reach. `skip` and `phases` are refused just if they'd go past the last usable sample, and `add` just if it would, or has a repeat. A refused batch or `skip` changes nothing, and an accepted `skip` changes no bin.

The claims are in the functions that they describe, and the longer arguments are in core/proofs/. To prove them, run `stet prove --thorough` in this folder.

If a function of yours has a claim and calls this package, your release proves that call's claims again, which takes about a minute the first time.

## What's only tested
To run the tests, run `stet test --thorough --scripts` in this folder.

- **Floats and printing.** An arrival's `offset` and `phase_offset` are only tested, and so are `mean`, `to_float` and `to_decimal`, and that `fold.phases` is still within the bound once it's rounded to floats. Offsets are compared with big integers to 15 digits, for generated stars of up to 8 rates, and with the full evaluation, to the last bit.
- **The smear's accuracy.** It's compared with exact fractions, for generated stars on either side of the epoch and across it.
- **Setting up.** Tests check that `Model.new` accepts valid input and refuses an F0 that isn't above 0, and that the reach is the longest power of two that has room. They check which uncertainties and limits are accepted, and which `Problem` or `TimeProblem` most refusals give. They also check that uncertainties which are given bit by bit get the same refusal, or the same answers to the last bit, as they would all at once.
- **The shortcuts.** Tests check that they're taken for real stars. If they weren't, the answers would be right but slow.
- **A user's program.** test/readme.sh follows the commands above in an empty folder, and runs and releases each of the examples. slow/users_claims.sh releases a program with claims of its own on the main calls. The gate doesn't run that one, so run it after changing a claim or a proof.
- **The optimized build.** test/every_sample.sh folds 100 million samples of each of the five types, in long batches and in ragged ones, and compares every phase and profile with direct evaluation. test/full_size.sh checks the totals of two billion samples. test/candidates.sh checks that bench/candidates.stet gets the answers that it did before there were shortcuts. test/any_order.sh gives a million batches in each of three orders, repeats them all, and then fills their gaps.

## What's checked at run time
- A row's columns are sorted by the three-distance theorem, which isn't proved here. Their order is checked each time, and a wrong one would panic.
- Floats choose how many bits an arrival's 128-bit estimate keeps. `Model.new` checks that they leave room, and does without the estimate if not.
- Indexes, and sums that aren't meant to wrap, are checked wherever they aren't proved. That includes a profile's own counts and sums, which would panic sooner than wrap.
