# Reviews

## 2027-01-08, of 5f8ca3f
**No bug was found.**

### What was tried
An optimized caller of the public calls was compared with exact fractions in Python.
- **6,000 generated stars** of 1 to 13 rates, with and without uncertainties, at 90,000 times: phases, doubts, turns, offsets, possible turns and how long the count is kept. The times took in half turns, both sides of the epoch and the ends of the reach. 90,000 numbers were read and printed too.
- **5,500 folds,** with 120 million samples of mixed types in 20,000 batches, and 10,000 more batches that had to be refused. Their times went forward, went back, overlapped, were a quarter of an interval off, and ran to the last sample. Every next sample, smear and profile was right. In 81 folds a sample was within `step_bound` of a bin's edge, so those two bins were only checked through the totals.
- **Extremes:** 300 million of the largest or smallest samples in one bin, 2^24 bins, 1,000 rates, a million digits, huge exponents and malformed text. The slowest was 1,000 uncertainties, at 5 s.
- **Gaps** of 5,000 to 10^9 samples took about the same time as each other, and so did going back. That's 2 to 3 µs a batch more than a gap of one sample.
- **As a user:** README.md's example, an observation shared between two folds, and a profile merged with itself.

### For the owner to decide
None of these breaks a stated rule, but each could hurt a user.
1. **A coarsely rounded header can name the wrong sample, with no warning.** A fold starts on day 61000, with an interval of 64e-6. To eight places, sample 1000000 is on day 61000.00074074, and `add_at` folds that batch from sample 999999. Of 1,000 such headers, 445 named the wrong sample, 518 were refused and 37 were right. With nine places none was wrong, and with ten all were right. A header is only safe from this if it's less than three quarters of an interval out. Should a time with too few digits be refused?
2. **Samples that are given twice are counted twice** (the open question in NOTES.md). With F0 = 1, an interval of 0.25 and 4 bins, adding 7, 7, 7, 7 at time 0 twice gives each bin a count of 2 and a sum of 14. `merge` does the same, and also adds the profiles of two different stars.
3. **A time that's written exactly a quarter of an interval off is often refused,** though the ticket says "ends included". With a start of 0 and an interval of 64e-6, 80e-6 names sample 1, but 48e-6 is refused. The ticket also says to judge the times as they're read, so their rounding to 2^-128 s decides it.
4. **An observation that's shared between folds has no smear for the whole.** With F0 = 1 ± 0.001 and an interval of 0.25, two folds of 400 samples each give 0.09975, while one fold with their merged profile gives 0.19975. Adding the two falls short, by more if there's a gap between them.
5. **A phase's `whole` can be a turn short** (in NOTES.md). With F0 = 10, the phase at 0.7 s has a `whole` of 6, and not 7. A user has to know to call `nearest()`.
6. **A star that has nearly stopped gets a huge offset, and no flag** (in NOTES.md). With F0 = 1 and F1 = -1, an exact arrival at 0.999999 s is 500,000 s late for turn 0, which was at 0 s. No real pulsar comes near this.
