# Notes

## Open questions
None.

## Rules that must always hold
1. I never lose a turn or a fine fraction of one, however many decades lie between my observations. A number that doesn't fit is refused, and never wrapped.
2. Every sample that I fold goes into exactly one bin.
3. How I batch my samples changes neither my profile nor my smear, and nor does the order of batches that have times and don't overlap.
4. A stepped phase is always within the stated bound of the directly evaluated one.
5. If my arrival's uncertainty spans two turn numbers, it's flagged as ambiguous.
6. If my arrival has a range of turns, every allowed star's turn is in it, at every time within my uncertainty. So an unflagged arrival has one turn for them all. A star is *allowed* if its phase and each of its rates are within their uncertainties.
7. No allowed star's exact phase is further from the stated star's than the doubt.
8. After a gap, giving my batch's time leaves the fold just as skipping the gap and adding the batch would, unless it's refused.
9. A refused batch leaves my fold as it was.
10. No fold ever counts a sample twice, and my batch is refused as a repeat only if it has one.
11. An uncertainty that I gave stays until I give another for the same value.

## Other rules
- An uncertainty is the half-width of a hard interval, with both ends included. Pass a multiple of a standard deviation if that's what you have.
- The rates' uncertainties go by position, so only the last ones can be left out. To change F1's, give F0's again too.
- An uncertainty is negative if it's written so, however small it is. The uncertainties are too large to hold if, like the rates, their terms don't fit at 2 s from the epoch.
- A doubt of 2^41 turns or more is refused. So is a smear of samples at two or more times, if the doubt at the earliest or the latest is.
- How long the count is kept goes by the doubt as the model gives it, which is rounded up, and by the limit exactly as it's written.
- A phase that's exactly between two turns gets the later one. Coming within 2^-64 turns of such a phase makes both turns possible, even if every uncertainty is 0.
- An arrival has no range of turns, and is flagged, if its uncertainty runs past the model's reach, if the doubt at either end is refused, or if an allowed star might stop within it, even one that never leaves its turn. That's judged by whether the largest allowed sizes of the rates could take away half of the slowest allowed speed at the arrival, whatever their signs.
- An offset in seconds is the offset in turns divided by the spin frequency at the arrival, even for a star that has nearly stopped.
- A phase that should be a whole number can be a few units of 2^-128 short of it, or more by the rounding of its time. Its `whole` is then the turn before, and its fraction is 1 as a float. `nearest()` gives the turn.
- F0 has to be above 0 as it's written, however small that is. An arrival is refused at a time when the model has stopped or is turning backward, but phases and folds carry on there. A speed of up to 2^-64 turns in the model's reach counts as stopped.
- A batch with any sample out of reach is refused whole. A repeat is only refused as `already_folded` if there's no other reason to refuse it.
- A copy of a fold remembers the samples that were folded before it was made, and from then on only its own.
- A batch's time is judged exactly, against the start and the interval as they were read. It may itself be just out of reach, if the sample that it names isn't.
- An empty batch is refused if its time names a sample that couldn't be folded, though `skip` can stop at the first of those. The last sample that can be numbered is 2^63 - 2.
- White space around a number is ignored. A time that's too small for fixed point is 0, so an interval of 1e-50 s is refused.
- Times are on a scale with no leap seconds, and glitches aren't modeled.
- A bin with no samples has no mean.
- A negative count or sample number, or merging profiles with different numbers of bins, is the caller's bug, and panics.
