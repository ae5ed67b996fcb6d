# Notes

## Open questions about the spec
None.

## Rules that must always hold
1. At the finest level, my product sums and pair counts are exactly what a direct calculation gives.
2. A missing sample costs me only the pairs that it's in. It's never read as a zero, never shifts the samples after it, and never makes the samples beside it count for more.
3. I'm never told a best delay or an echo unless it has enough pairs, clears my threshold, isn't put down to gaps, and stands out by its margin on both sides. An echo may do so upright or inverted.
4. A constant stream is reported as having no defined correlation, and never gets a number.
5. A correlation is always between -1 and 1, however large my samples are.
6. Memory grows with the logarithm of the longest delay, and not at all with the number of samples.
7. My forgetting time never passes over a delay at which some level has enough pairs and a correlation, unless the curve has a point with 0 pairs there. Then it always does, on every level, and so does the corrected time.
8. No echo is listed twice, and none is left out: every peak is listed, or is the same echo as one that is. If I'm told a best delay, that very point is listed.
9. Allowing for noise never makes my forgetting time's crossing end at an earlier delay. With a noise of 0, my corrected curve and forgetting time are exactly the plain ones.
10. Multiplying a stream's samples by a positive whole number never moves a plain correlation by more than 0.001, with or without gaps.
11. I'm never told that streams are too weak before `max_delay` has been reached with enough pairs, both ways.

## Other rules
### Points
- The mean of a block with gaps is rounded to a multiple of 1 / scale, and its variance to one of 1 / scale². The scale is 16,384 × √width, rounded down to a power of two, or the width if that's more.
- A point that's put down to gaps keeps its correlation and strength. It can still be a neighbor, let a peak stand out, and judge a forgetting time. A strength of 0 is never put down to gaps.

### Peaks
- A peak's two neighbors are one step to either side, on its own level. Each needs enough pairs and a correlation, since without one it can't show that the curve falls away.
- An equal strength is never "below" a peak, even one whose margin is 0. So two ramps, whose strength is 1 at every delay, have no best delay and no echoes.
- A peak with a strength of 0 is upright.

### The best delay
- A mirror image shows on the curve, and can be listed as an inverted echo, but is never the best delay.
- If delays tie for best, the finer one wins, then the shorter, and then the positive one.
- If the best point isn't a peak, as the last delay of a level and a point on a slope aren't, the best qualifying point of the next level takes its place, of those at most one of that level's steps away. That repeats until a point is a peak. If there's none to take its place, the delay is out of reach.
- A point of any level can show that `max_delay` has been reached. It needs enough pairs, but no correlation.

### Echoes
- A point that isn't a peak is dropped, and nothing takes its place.
- A peak's span is the delays strictly between the nearest point on each side that lets it stand out. Two peaks are the same echo if both are upright or both inverted, and either one's delay is in the other's span.
- Peaks are taken in turn: first the best delay, if two streams have one, and then by correlation, farthest from 0 first, with ties as for the best delay. Each is listed, unless it's the same echo as one that's already listed.
- An echo's estimate is delay + resolution × (later − earlier) / (2 × (own − lower)), from its own correlation and its neighbors', turned if it's inverted. If all three are equal, it's the delay.

### The forgetting time and noise
- The forgetting time draws its straight line across the delays that it passes over, and from 1 at delay 0 if it passes over all before the crossing.
- A stream's variance is the mean squared distance of its samples from their mean. It and noise² are each rounded to the nearest float before they're compared.
- A stream can be all noise even if it has too few pairs.
