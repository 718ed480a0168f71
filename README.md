# pulsar

A Stet package that counts a pulsar's turns over decades, and folds samples into a pulse profile. After 600 billion turns a double has only four decimal places left for the phase. This package keeps 64 bits of turns and 128 bits of fraction, and reads its rates and times from decimal text, so nothing is lost on the way in.

Add it to your project with `stet add PATH/TO/THIS/FOLDER sky/pulsar`, and then:

```stet
import sky/pulsar { Fold, Model, Seconds }

fn main() {
  // F0 in Hz, F1 in Hz a second, and as many more as you have, at the epoch MJD 50000.
  star = Model.new(Seconds.parse_days("50000"), ["641.92822458211", "-4.330987e-14"])
    .with_uncertainties(["1e-11", "1e-19"])

  // 30 years later.
  start = Seconds.parse_days("61000")
  Console.print(star.phase_at(start).to_decimal(10))  // 610088565082.7972911104
  Console.print("give or take {star.doubt_at(start).to_decimal(3)}")  // give or take 0.055

  // A pulse that was timed to within 2 microseconds.
  pulse = star.arrival(Seconds.parse_days("61000.25"), uncertainty: Seconds.parse("2e-6"))
  if pulse.is_ambiguous {
    Console.print("it could belong to another turn")
  } else {
    Console.print("turn {pulse.turn}, {pulse.offset.to_fixed(9)} s")  // turn 610102430732, -0.000686741 s
  }

  // The doubt grows to half a turn in 97 years, and then the count is lost.
  Console.print("kept for {star.count_kept_for() else 0} s")  // kept for 3063858403 s
  late = star.arrival(Seconds.parse_days("100000"), uncertainty: Seconds.parse("2e-6"))
  if late.possible_turns() is some(turns) {
    Console.print("{turns.lowest} to {turns.highest}")  // 2773129526061 to 2773129526063
  }

  // Samples come in batches of any size.
  var fold = Fold.new(star, start, interval: Seconds.parse("256e-6"), bins: 4)
  samples: List<i16> = [3, 1, 40, 2, 0, 1, 2, 4, 38, 1]
  fold.add(samples[..3])
  fold.add(samples[3..])
  profile = fold.profile()
  Console.print("{profile.sums} {profile.counts}")  // [78, 3, 1, 10] [2, 3, 1, 4]
  Console.print("smear {fold.smear().to_decimal(15)}")  // smear 0.000000000000242

  // The next file starts an hour later, and its header has rounded that date to 12 places.
  fold.add_at(Seconds.parse_days("61000.041666666667"), samples)
  Console.print("next is sample {fold.next_sample}")  // next is sample 14062510
}
```

demo/main.stet finds a faint pulsar in noise, and draws its profile: `stet build demo/main.stet -o tmp/demo && tmp/demo`.

## Calls
| Call | What it does |
|-|-|
| `Seconds.parse(text)`, `Seconds.parse_days(text)` | Read a time or a length of time, such as `64e-6`, `1.5D-3` or `55000.25`. |
| `Model.new(epoch, rates, phase: "0")` | Makes the polynomial `phase + F0 t + F1 t²/2 + F2 t³/6 + …`, where t is the seconds since the epoch. |
| `model.with_uncertainties(rates, phase: none)` | Returns the model with these uncertainties, each the half-width of a hard interval, with both ends included. Pass a multiple of a standard deviation if that's what you have. One that's left out keeps its value, which is 0 on a new model. One that's given replaces it, so `"0"` removes it. The result, or the refusal, is as if they'd all been given at once. A star with every value in its interval is *allowed*. They change no reach, phase or profile. |
| `model.phase_at(time)` | Returns the count of turns as a `Fixed`, which has `whole`, `fraction()`, `nearest()`, `residual()`, `to_float()` and `to_decimal(places)`. |
| `model.reach()` | Says how many seconds from its epoch the model can be used before its count of turns might not fit. For the star above, that's 140 million years. |
| `model.arrival(time, uncertainty)` | Returns the nearest `turn`, the `offset` from it in seconds (positive if late), the `phase_offset` in turns, and `is_ambiguous`, which is true unless there's just one possible turn. The turn and the offsets follow the stated rates alone. |
| `arrival.possible_turns()` | Returns the `lowest` and `highest` turn that any allowed star has within the arrival's uncertainty. It's none if that runs out of reach, if the doubt at either end is refused, or if an allowed star might stop. |
| `model.doubt_at(time)` | Returns how many turns an allowed star can be from the stated one: `dPhase + dF0 t + dF1 t²/2 + …`, at t seconds before or after the epoch. A doubt of 2^41 turns or more is refused. |
| `model.count_kept_for(limit: "0.5")` | Returns the greatest whole number of seconds from the epoch, within reach, at which the doubt is below `limit` turns, or none if there's none. The limit is above 0, and at most 0.5. |
| `Fold.new(model, start, interval, bins)` | Starts a profile of 1 to 2^24 bins. Sample n is at `start + n * interval`. A fold takes about 56 bytes a bin and 32 a gap, and each profile 24 a bin. |
| `fold.add(samples)` | Folds the next samples, which are u8, i8, u16, i16 or i32. Scale and round floats first. A batch with any sample that this fold has already folded is refused whole, as `already_folded`. |
| `fold.add_at(time, samples)` | Folds a batch from the sample that `time` names, and carries on from its end. A time names the sample that's within a quarter of an interval of it, and the phases are still the samples' own. **A time with too few places can name the wrong sample:** see "How exact a batch's time has to be". Batches can touch and can come in any order, but one that overlaps another is refused, as in `add`. An empty batch just makes the named sample the next one, even if that's been folded. |
| `fold.skip(count)` | Passes over samples, whether or not they've been folded. Those that haven't can still be folded later. To trim an overlap, give an empty batch at the file's time, skip the repeats, and add the rest. |
| `fold.profile()` | Returns each bin's exact `sums` and `counts`, with `mean(bin)`. |
| `fold.smear()` | Returns how many turns the pulse could have drifted, from the earliest sample folded to the latest. That adds up how much each rate's term of the doubt varies, with t signed. |
| `profile.merge(other)` | Adds another profile, so a sample that's in both is counted twice. To share out an observation, give every Fold the same `start`, and `skip` each to its own part. |
| `fold.phases(first, count)` | Returns the stepped phases that decide those samples' bins. |

A call that's refused fails with a `Problem`, and changes nothing. Too many uncertainties, too much doubt or a bad limit is a `DoubtProblem` instead, and a time that names no sample is a `TimeProblem`. Times have to be at the barycenter already, since the package knows nothing of clocks, orbits or dispersion.

## How exact a batch's time has to be
Text can't show whether it was rounded, so `add_at` takes a time as it's written. Three errors add up: that of the fold's start, that of the batch's time, and that of the interval times the sample's number.

| Their total | What `add_at` does |
|-|-|
| Under a quarter of an interval | It names the right sample. |
| Under three quarters | It names the right sample or refuses the time, and never names a wrong one. |
| Three quarters or more | It can name a wrong sample, with no warning. |

If the start and the batch's time are both rounded dates in days, together they can be out by a whole unit of their last place, which is 86,400 s / 10^places. That has to be under a quarter of the interval. So **a date needs ten places at 64 µs, and twelve at 2 µs.**

| An interval of at least | 350 µs | 35 µs | 3.5 µs | 0.35 µs |
|-|-|-|-|-|
| Places that each date needs | 9 | 10 | 11 | 12 |

That's for an exact interval. A rounded one needs enough digits for the last file too: an error of 1e-13 s comes to 10 µs by sample 100 million.

## Accuracy and speed
- **Direct evaluation** of a model with n rates is within 2(n + 1) × 2^-128 turns of the exact polynomial. Times are rounded to 2^-128 s as they're read.
- **A doubt or a smear** is never below its exact value, and is less than 2^-100 turns above it. Without uncertainties it's exactly 0.
- **A stepped phase** is ahead of the direct one by between 0 and `step_bound`, which is 2^-32 turns, modulo a whole turn. It's never behind, so a sample that's exactly on a bin's edge goes into the bin that starts there.
- **Stepping** takes only additions, and restarts from direct evaluation every 4,096 samples. It restarts sooner if F3 or a later rate would take it past the bound.
- **A long fold** lays its samples out in rows that span nearly a whole number of turns, so that each column stays in one bin for many rows, and adds the rows with vector instructions. The few samples that come near a bin's edge are checked on their own, so each sample is still in the bin that its stepped phase names.
- **Reading a number and numbering an arrival** use shorter arithmetic wherever that's sure to give the same answer, to the last bit.

These times are for one core of a shared Intel Xeon, and can be twice as long when it's busy.

| Job | Time |
|-|-|
| Folding a long observation of 8-bit or 16-bit samples into up to 1,024 bins | About 0.1 ns a sample, which is near the speed of reading them from memory |
| Folding i32 samples, fewer than about 30,000 between gaps, or a star in a tight orbit | About 1 ns a sample |
| Folding for a model that has to restart every four samples | About 50 ns a sample |
| Finding the sample that a batch's time names | About 500 ns, however long the gap |
| A million batches of one sample, each with its time and a gap after it | About 0.4 s forward or backward, and 3 s shuffled |
| `fold.profile()` | 5 to 50 µs, so don't call it after every small batch |
| Reading a date or an uncertainty | 10 to 15 ns, or about 200 ns if it has far more digits than a word holds |
| An arrival within 136 years of the epoch | 20 to 30 ns for two to five rates, or two to three times that if its uncertainty spans thousands of turns |
| An arrival for a model with uncertainties | About 400 ns for two rates |

To time it yourself: `stet build bench/main.stet -o tmp/bench && tmp/bench`. bench/candidates.stet times a check of 300 trial stars on 10 million samples, and then 3 million arrivals. That takes about 0.5 s, and under 1 MB besides the samples.

## What's proved
These hold for every input, and on every path, with the shortcuts included. They rest on the proofs of Stet's `big`, `sorted` and `std` packages. Three things apply to all of them:

- A time or an interval is the value that was read, which is rounded to 2^-128 s. So a time that's written exactly on a limit, such as a quarter of an interval from a sample, can fall on either side of it.
- A time is *in reach* if it's less than `model.reach()` from the epoch. That the reach is as long as it could be is only tested. A sample is *usable* if its time is in reach, and its number is from 0 to 2^63 - 2.
- `phase_at`, `doubt_at`, `arrival` and `smear` are proved never to overflow or panic. For the other calls, the proofs say what happens if they don't panic.

The rules:

- **Arithmetic.** 192-bit sums and differences are exact. If one doesn't fit, and only then, `checked_add` and `checked_sub` return none. Multiplying by a fraction loses less than 2^-128, and multiplying by a count loses nothing.
- **Reading.** A time is read to the nearest 2^-128 s, and is refused only if it isn't a number or doesn't fit. A model's phase and rates are each rounded once, to the nearest value that it can hold.
- **Phases.** `phase_at` refuses just the times that are out of reach. Its answer is as close to the exact polynomial as "Accuracy and speed" says.
- **Turn numbers.** An arrival's turn is the nearest to the phase that `phase_at` gives. It's refused just if the uncertainty is negative, the time is out of reach, or the star isn't turning forward by more than rounding could explain.
- **The doubt.** No allowed star's exact phase is further from the stated star's than the doubt, going by the uncertainties as they're written. For up to 67 million rates, the doubt is less than 2^-100 above its exact value, and is given at any time in reach where that's under 2^40 turns. A new model's doubt is exactly 0.
- **Adding uncertainties.** Those that are given replace their old values, the rest are kept as they were written, and the doubt goes by them all. Nothing else in the model changes.
- **Possible turns.** If an arrival has a range, then every allowed star's exact turn is in it, at every time within the arrival's uncertainty. The range is no wider than the doubt at the two ends of that uncertainty calls for, with 2^-64 turns more for rounding. There's no range only if an end is out of reach, or its doubt is refused, or the package judges that an allowed star might stop. That it doesn't judge so needlessly, and flag good arrivals, is only tested.
- **Ambiguity.** An arrival is flagged just if it has no range, or more than one turn in it.
- **Keeping the count.** If `count_kept_for` accepts its limit, then the doubt that `doubt_at` gives is below the limit at every whole second up to the answer, and at no later one.
- **Stepping.** A stepped phase is ahead of the direct one by between 0 and 2^-32 turns, modulo a whole turn. Within a fold, it depends on nothing but the sample's number.
- **Folding.** A new fold is empty. `add` puts each sample in the one bin that holds its stepped phase, so splitting samples into batches can't change a profile. Each bin's count and sum are exact, and never wrap. `profile` returns those totals, and `merge` adds them exactly. `add` always ends.
- **Repeats.** A fold knows just which samples it has folded, and a batch with any of them is refused. No other batch is refused as `already_folded`. So whatever calls are made, a fold's counts add up to the number of different samples that it has folded.
- **A batch's time.** `add_at` is accepted just if its time is within a quarter of an interval of a usable sample's, the rest of the batch is usable too, and none of it is a repeat. It folds the batch as `add` does, from that sample on. If it's accepted after a gap, it leaves the fold exactly as `skip` and `add` would. If the errors of the start, the time and the interval add up to under a quarter of an interval, the time names the right sample, and if to under three quarters, it names no other. How many places that takes is only tested.
- **Smear.** Splitting samples into batches can't change a smear, and nor can swapping two batches that have times and don't overlap. A `skip` or an empty batch leaves it as it was. Its value, and when it's refused, are only tested.
- **Gaps and refusals.** `Fold.new` is refused just if the bins aren't from 1 to 2^24, the interval isn't above 0, or the start is out of reach. `skip` and `phases` are refused just if they'd go past the last usable sample, and `add` just if it would, or has a repeat. A refused batch or `skip` changes nothing, and an accepted `skip` changes no bin.

The claims are in the functions that they describe, and the longer arguments are in core/proofs/.

If a function of yours has a claim and calls this package, your release proves that call's claims again, which takes about a minute the first time.

## What's only tested
- **Floats and printing:** an arrival's `offset` and `phase_offset`, `mean`, `to_float`, `to_decimal`, and that `fold.phases` is still within the bound once it's rounded to floats. Offsets are compared with big integers to 15 digits, for generated stars of up to 8 rates, and with the full evaluation, to the last bit.
- **The smear's accuracy,** against exact fractions, for generated stars on either side of the epoch and across it.
- **Setting up:** which uncertainties and limits are accepted, that uncertainties which are given bit by bit get the same refusal, or the same answers to the last bit, as they would all at once, that `Model.new` accepts valid input and refuses an F0 that isn't above 0, that the reach is the longest power of two that has room, and which `Problem` or `TimeProblem` most refusals give.
- **That the shortcuts are taken** for real stars. If they weren't, the answers would be right but slow.
- **That a user can release a program.** test/readme.sh adds the package to an empty project, and releases and runs the example above. slow/users_claims.sh does that for a program with claims of its own on the main calls. The gate doesn't run it, so run it after changing a claim or a proof.
- **The optimized build.** test/every_sample.sh folds 100 million samples of each of the five types, in long batches and in ragged ones, and compares every phase and profile with direct evaluation. test/full_size.sh checks the totals of two billion samples. test/candidates.sh checks that bench/candidates.stet gets the answers that it did before there were shortcuts. test/any_order.sh gives a million batches in each of three orders, repeats them all, and then fills their gaps.

## What's checked at run time
- A row's columns are sorted by the three-distance theorem, which isn't proved here. Their order is checked each time, and a wrong one would panic.
- Floats choose how many bits an arrival's 128-bit estimate keeps. `Model.new` checks that they leave room, and does without the estimate if not.
- Indexes, and sums that aren't meant to wrap, are checked wherever they aren't proved. That includes a profile's own counts and sums, which would panic sooner than wrap.
