# Notes

## Open questions about the spec
- **Is an equal strength "below" a peak whose margin is 0?** We say no. Two ramps have a strength of exactly 1 at every delay, so their delay is out of reach. The other reading would name delay 0 for them, whatever the true one is.

## Rules that must always hold
1. At the finest level, my product sums and pair counts are exactly what a direct calculation gives.
2. A missing sample costs me only the pairs that it's in. It's never read as a zero, never shifts the samples after it, and never makes the samples beside it count for more.
3. I'm never told a best delay unless it has enough pairs, clears my threshold, and stands out by its margin on both sides.
4. A constant stream is reported as having no defined correlation, and never gets a number.
5. A correlation is always between -1 and 1, however large my samples are.
6. Memory grows with the logarithm of the longest delay, and not at all with the number of samples.
7. My forgetting time never passes over a delay at which some level has enough pairs and a correlation.

## Other rules
- A sample is a 32-bit whole number, or missing.
- A stream has forgotten its past at the first delay at which its correlation with itself falls to 1/e.
- A pair of blocks weighs as much as its thinner side, even though that costs a sparse record with a burst the delays that fit inside the burst.
- The threshold is on the strength of the averages. Among the points that clear it, the highest correlation wins, even against a stronger, longer echo.
- A mirror image shows on the curve, but is never the best delay.
- If delays tie for best, the finer one wins, then the shorter, and then the positive one.
- A best delay needs a neighbor one step to either side, on its own level, that has enough pairs and a correlation that's no higher than its own. Without a correlation, a neighbor can't show that the curve falls away.
- If the best point lacks such a neighbor, as the last delay of a level and a point on a slope do, or doesn't stand out, the best qualifying point of the next level takes its place, of those at most one of that level's steps away. That repeats until a point has both neighbors and stands out. If there's none to take its place, the delay is out of reach.
- The forgetting time draws its straight line across the delays that it passes over, and from 1 at delay 0 if it passes over all before the crossing.
