# Notes

## Open questions
- **Whose uncertainty makes an arrival ambiguous?** SPEC.md speaks only of the arrival's, so the spin rates are taken as exact. A searcher who doubts them has to add that doubt to each arrival's uncertainty.
- **Should an arrival be flagged if the star might stop within its uncertainty?** It is now, even if the phase never leaves its turn, since the two ends can't settle that. The alternative is to search for the phase's extremes.
- **What is the "stated bound"?** SPEC.md gives no number. It's 2^-32 of a turn here, which is under a picosecond for a millisecond pulsar.
- **What is a sample?** Here it's an integer of up to 32 bits, since sums of floats would depend on their order. Floats have to be scaled and rounded first.
- **How exact should an offset in seconds be?** It's the offset in turns divided by the spin frequency at the arrival, as is usual in pulsar timing. For a star that's nearly stopped, that can be far from the real time to the turn. The alternative is to solve for that time, and refuse an arrival whose turn is never reached.
- **Should `merge` refuse profiles that hold the same samples?** Nothing stops that now, and they're counted twice. A profile would have to keep its samples' numbers and its fold, which would also stop a searcher from adding up different channels or days.
- **Which clock?** Times are taken to be at the solar system's barycenter already, on a scale with no leap seconds. Orbits, dispersion and glitches aren't modeled.

## Rules that must always hold
1. I never lose a turn or a fine fraction of one, however many decades lie between my observations. A number that doesn't fit is refused, and never wrapped.
2. Every sample that I fold goes into exactly one bin.
3. How I split my data into batches never changes my profile.
4. A stepped phase is always within the stated bound of the directly evaluated one.
5. If my arrival's uncertainty spans two turn numbers, it's flagged as ambiguous.

## Other rules
- An uncertainty is the half-width of a hard interval, with both ends included. Pass a multiple of a standard deviation if that's what you have.
- A phase that's exactly between two turns gets the later one. An uncertainty that comes within 2^-64 turns of such a phase is ambiguous, even if it's 0.
- An arrival is also flagged if its uncertainty runs past the model's reach, or if the star might stop within it. A star is taken to be stopping if the sizes of its rates would let it lose half of its speed in that time, whatever their signs.
- A phase that should be a whole number can be a few units of 2^-128 short of it, or more by the rounding of its time. Its `whole` is then the turn before, and its fraction is 1 as a float. `nearest()` gives the turn.
- F0 has to be above 0 as it's written, however small that is. An arrival is refused at a time when the model has stopped or is turning backward, but phases and folds carry on there. A speed of up to 2^-64 turns in the model's reach counts as stopped.
- A batch with any sample out of reach is refused whole.
- White space around a number is ignored. A time that's too small for fixed point is 0, so an interval of 1e-50 s is refused.
- A bin with no samples has no mean.
- A negative count or sample number, or merging profiles with different numbers of bins, is the caller's bug, and panics.
