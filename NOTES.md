# Notes

## Rules that must always hold
1. I never lose a turn or a fine fraction of one, however many decades lie between my observations. A number that doesn't fit is refused, and never wrapped.
2. Every sample that I fold goes into exactly one bin, and no fold ever counts one twice. My batch is refused as a repeat only if it has one.
3. How I batch my samples changes neither my profile nor my smear, and nor does the order of batches that have times and don't overlap. After a gap, giving my batch's time leaves the fold just as skipping the gap and adding the batch would, unless it's refused.
4. A refused batch leaves my fold as it was.
5. A stepped phase is always within the stated bound of the directly evaluated one.
6. No allowed star's exact phase is further from the stated star's than the doubt. A star is *allowed* if its phase and each of its rates are within their uncertainties.
7. If my arrival has a range of turns, every allowed star's turn is in it, at every time within my uncertainty. It's flagged as ambiguous unless that range is a single turn, so it's always flagged if my uncertainty spans two turn numbers.
8. An uncertainty that I gave stays until I give another for the same value.

## Other rules

### Numbers and models
- White space around a number is ignored. A time that's too small for fixed point is 0, so an interval of 1e-50 s is refused.
- Times are on a scale with no leap seconds, and glitches aren't modeled.
- F0 has to be above 0 as it's written, however small that is.
- A phase that should be a whole number can be a few units of 2^-128 short of it, or more by the rounding of its time. Its `whole` is then the turn before, and its fraction is 1 as a float. `nearest()` gives the turn.

### Uncertainties
- The rates' uncertainties go by position, so only the last ones can be left out. To change F1's, give F0's again too.
- An uncertainty is negative if it's written so, however small it is. The uncertainties are too large to hold if, like the rates, their terms don't fit at 2 s from the epoch.
- `count_kept_for` goes by its limit exactly as that's written.
- A smear of samples at two or more times is refused if the doubt at the earliest or the latest is.

### Arrivals
- If the phase that `phase_at` gives is exactly between two turns, the arrival gets the later one. The exact phase can be a half while the given one is just short of it, so with an F0 of 0.1, an arrival at 5 s gets turn 0. Coming within 2^-64 turns of a half makes both turns possible, even if every uncertainty is 0.
- An allowed star *might stop* if the largest allowed sizes of the rates, whatever their signs, could take away half of the slowest allowed speed within the arrival's uncertainty. So an arrival can be flagged even though no star leaves its turn.
- An offset in seconds is the offset in turns divided by the spin frequency at the arrival. For a star that has nearly stopped that can be huge, and it isn't flagged for that.
- An arrival is refused at a time when the model has stopped or is turning backward, but phases and folds carry on there. A speed of up to 2^-64 turns in the model's reach counts as stopped.

### Folds
- A copy of a fold remembers the samples that were folded before it was made, and from then on only its own.
- A batch's time is judged exactly, against the start and the interval as they were read. It may itself be just out of reach, if the sample that it names isn't.
- An empty batch is refused if its time names a sample that couldn't be folded, though `skip` can stop at the first of those.
- A bin with no samples has no mean.

### Refusals
- If several things are wrong, one reason wins. A new fold's bins come before its interval, and that before its start. An arrival's uncertainty comes before its time, the number of uncertainties before their values, and a rate that isn't a number before an F0 that isn't above 0. A repeat is only refused as `already_folded` if there's no other reason to refuse it.
- A negative count or sample number, or merging profiles with different numbers of bins, is the caller's bug, and panics.
