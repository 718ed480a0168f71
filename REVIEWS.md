# Reviews

## 2027-01-08, of 5f8ca3f
**No bug was found.**

### What was tried
An optimized caller of the public calls was compared with exact fractions in Python.
- **6,000 generated stars** of 1 to 13 rates, with and without uncertainties, at 90,000 times: phases, doubts, turns, offsets, possible turns and how long the count is kept. The times took in half turns, both sides of the epoch and the ends of the reach. 90,000 numbers were read and printed too.
- **5,500 folds,** with 120 million samples of mixed types in 20,000 batches, and 10,000 more batches that had to be refused. Their times went forward, went back, overlapped, were a quarter of an interval off, and ran to the last sample. Every next sample, smear and profile was right. In 81 folds a sample was within `step_bound` of a bin's edge, so those two bins were only checked through the totals.
- **Extremes:** 300 million of the largest or smallest samples in one bin, 2^24 bins, 1,000 rates, a million digits, huge exponents and malformed text. The slowest was 1,000 uncertainties, at 5 s.
- **Gaps** of 5,000 to 10^9 samples took about the same time as each other, and so did going back. That's 2 to 3 µs a batch more than a gap of one sample.
- **As a user:** README.md's example, an observation shared between two folds, and a profile merged with itself.

### For the owner to decide
None of these breaks a stated rule, but each could hurt a user.
1. **A coarsely rounded header can name the wrong sample, with no warning.** A fold starts on day 61000, with an interval of 64e-6. To eight places, sample 1000000 is on day 61000.00074074, and `add_at` folds that batch from sample 999999. Of 1,000 such headers, 445 named the wrong sample, 518 were refused and 37 were right. With nine places none was wrong, and with ten all were right. A header is only safe from this if it's less than three quarters of an interval out. Should a time with too few digits be refused?
2. **Samples that are given twice are counted twice** (the open question in NOTES.md). With F0 = 1, an interval of 0.25 and 4 bins, adding 7, 7, 7, 7 at time 0 twice gives each bin a count of 2 and a sum of 14. `merge` does the same, and also adds the profiles of two different stars.
3. **A time that's written exactly a quarter of an interval off is often refused,** though the ticket says "ends included". With a start of 0 and an interval of 64e-6, 80e-6 names sample 1, but 48e-6 is refused. The ticket also says to judge the times as they're read, so their rounding to 2^-128 s decides it.
4. **An observation that's shared between folds has no smear for the whole.** With F0 = 1 ± 0.001 and an interval of 0.25, two folds of 400 samples each give 0.09975, while one fold with their merged profile gives 0.19975. Adding the two falls short, by more if there's a gap between them.
5. **A phase's `whole` can be a turn short** (in NOTES.md). With F0 = 10, the phase at 0.7 s has a `whole` of 6, and not 7. A user has to know to call `nearest()`.
6. **A star that has nearly stopped gets a huge offset, and no flag** (in NOTES.md). With F0 = 1 and F1 = -1, an exact arrival at 0.999999 s is 500,000 s late for turn 0, which was at 0 s. No real pulsar comes near this.

## 2027-01-08, of d23154d
**No bug was found.** This review looked where the one above didn't.

### What was tried
- **Many ties:** 4,000 folds of 800 million samples, for stars in step with the sampling, such as 625 Hz at 64 µs, in 1 to 65,537 bins. Two thirds were compared with exact integers, and 110 million of their samples were exactly on a bin's edge. Only five samples differed. Each was under 2^-33 turns short of an edge and went into the next bin, as `step_bound` allows. The other third started where stepping's own rounding picks the bin, and there ragged i16 batches gave the same profile as one i32 batch.
- **Copies and threads:** a fold that was copied partway, run on and then put back, and an observation in 64 parts on four cores. Neither changed a profile.
- **Other builds:** without AVX-512, as Wasm and as JavaScript. All gave the native build's answers, to the last bit, for 100 folds and 10,000 arrivals.
- **Very long folds:** five billion samples for each of three stars, across the epoch and past sample 2^32. u16 and i32 gave the same profile, with the right totals, in 14 MB.
- **Changing one argument, for time:** 2,400 mixes of star, interval, bins, batch size, sample type and gaps. The median was 2.6 ns a sample. The worst was 200 ns, for batches of one sample with a gap after each.
- **45,000 arrivals built from a known turn and offset,** as near as 1e-18 to a turn or 1e-25 to a half turn, and at the ends of the 136-year shortcut. Half were for orbits written as up to 40 rates. Every turn and range was right, and every offset to 15 digits. 35 had no range (4, below).
- **Printing:** 300,000 numbers, with the largest and the smallest, were read back exactly from 39 places.
- **slow/users_claims.sh,** which the gate doesn't run, passes.

### For the owner to decide
None of these breaks a stated rule, but each could hurt a user.
1. **Nine places aren't safe for a header, if the fold's start is a rounded header too.** The review above found no wrong sample at nine places, but its start was exact. Take a first file at 12170.272792 s into day 61000, with an interval of 64e-6. Its header says 61000.140859639, and that of sample 23523798 says 61000.158284674. A fold that starts at the first puts the second at sample 23523797, with no warning. Of 1,000 such pairs, 191 named the wrong sample and 455 were refused. Ten places were always right at 64 µs, but at 2 µs they named the wrong sample 405 times. README.md's "three quarters of an interval" has to cover both roundings together.
2. **A second `with_uncertainties` drops the first, and its flags.** The epoch is day 50000, F0 is 29.946923 ± 1e-6, and F1 is -3.77535e-10 ± 2e-15. An arrival on day 50030 ± 1e-5 s is flagged, with six possible turns. After `.with_uncertainties([], phase: "0.01")`, which reads as adding doubt, it has one turn and no flag. README.md does say "in place of any that it had".
3. **A date that's read by `parse` in place of `parse_days` gets a confident answer.** For README.md's star without uncertainties, an arrival at `Seconds.parse("61000.25")` is turn -2773091176534, unflagged, where that day's is 610102430732. Dates and lengths of time share one type, so nothing catches the slip.
4. **A good arrival can be flagged because the star "might stop"** (a gap that README.md names). One example is a star that turns once in about 80 s, in an orbit written as 40 rates, more than an orbit from its epoch, with an uncertainty of tens of seconds. Its speed never changes by 1%, but the rule ignores the rates' signs. Only 2 of those 35 arrivals had a single possible turn, so the rest would have been flagged anyway.
