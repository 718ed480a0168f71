# Notes

## Open questions
- **Whose uncertainty makes an arrival ambiguous?** SPEC.md speaks only of the arrival's, so the spin rates are taken as exact. A searcher who doubts them has to add that doubt to each arrival's uncertainty.
- **What is the "stated bound"?** SPEC.md gives no number. It's 2^-32 of a turn here, which is under a picosecond for a millisecond pulsar.
- **What is a sample?** Here it's an integer of up to 32 bits, since sums of floats would depend on their order. Floats have to be scaled and rounded first.
- **Which clock?** Times are taken to be at the solar system's barycenter already, on a scale with no leap seconds. Orbits, dispersion and glitches aren't modeled.

## Rules that must always hold
1. I never lose a turn or a fine fraction of one, however many decades lie between my observations. A number that doesn't fit is refused, and never wrapped.
2. Every sample that I fold goes into exactly one bin.
3. How I split my data into batches never changes my profile.
4. A stepped phase is always within the stated bound of the directly evaluated one.
5. If my arrival's uncertainty spans two turn numbers, it's flagged as ambiguous.
