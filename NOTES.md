# Notes

## Open questions about the spec
None.

## Rules that must always hold
1. At the finest level, my product sums and pair counts are exactly what a direct calculation gives.
2. A missing sample costs me only the pairs that it's in. It's never read as a zero, never shifts the samples after it, and never makes the samples beside it count for more.
3. I'm never told a best delay unless it has enough pairs, clears my threshold, isn't put down to gaps, and stands out by its margin on both sides.
4. A constant stream is reported as having no defined correlation, and never gets a number.
5. A correlation is always between -1 and 1, however large my samples are.
6. Memory grows with the logarithm of the longest delay, and not at all with the number of samples.
7. My forgetting time never passes over a delay at which some level has enough pairs and a correlation, unless the curve has a point with 0 pairs there. Then it always does, on every level, and so does the corrected time.
8. Every echo that I'm told of has enough pairs, clears my threshold, isn't put down to gaps, and stands out on both sides, upright or inverted.
9. No echo is listed twice, and none is left out: every peak is listed, or is the same echo as one that is.
10. If I'm told a best delay, that very point is in the list of echoes.
11. With a noise of 0, my corrected curve and forgetting time are exactly the plain ones.
12. Allowing for noise never makes my forgetting time's crossing end at an earlier delay.
13. Multiplying a stream's samples by a positive whole number never moves a plain correlation by more than 0.001, with or without gaps.
14. I'm never told that streams are too weak before `max_delay` has been reached with enough pairs, both ways.

## Other rules
- A sample is a 32-bit whole number, or missing.
- A stream has forgotten its past at the first delay at which its correlation with itself falls to 1/e.
- The mean of a block with gaps is rounded to a multiple of 1 / scale, and its variance to one of 1 / scale². The scale is 16,384 × √width, rounded down to a power of two, or the width if that's more.
- A pair of blocks weighs as much as its thinner side, even though that costs a sparse record with a burst the delays that fit inside the burst.
- The threshold is on the strength of the averages. Among the points that clear it, the highest correlation wins, even against a stronger, longer echo.
- A point that's put down to gaps keeps its correlation and strength. It can still be a neighbor, let a peak stand out, and judge a forgetting time. A strength of 0 is never put down to gaps.
- A mirror image shows on the curve, and can be listed as an inverted echo, but is never the best delay.
- If delays tie for best, the finer one wins, then the shorter, and then the positive one.
- A best delay needs a neighbor one step to either side, on its own level, that has enough pairs and a correlation that's no higher than its own. Without a correlation, a neighbor can't show that the curve falls away.
- An equal strength is never "below" a peak, even one whose margin is 0. So two ramps, whose strength is 1 at every delay, have no best delay and no echoes.
- If the best point lacks such a neighbor, as the last delay of a level and a point on a slope do, or doesn't stand out, the best qualifying point of the next level takes its place, of those at most one of that level's steps away. That repeats until a point has both neighbors and stands out. If there's none to take its place, the delay is out of reach.
- A point of any level can show that `max_delay` has been reached. It needs enough pairs, but no correlation.
- The forgetting time draws its straight line across the delays that it passes over, and from 1 at delay 0 if it passes over all before the crossing.
- Any point of any level is a peak if it passes what a best delay must. One that fails is dropped, and nothing takes its place. For one stream, only the delays from 0 up exist, so 0 is never a peak.
- A point with a negative strength is judged with the sign of every correlation and strength turned, and such a peak is inverted. Any other is upright, even with a strength of 0.
- A peak's span is the delays strictly between the nearest point on each side that lets it stand out. Two peaks are the same echo if both are upright or both inverted, and either one's delay is in the other's span.
- Peaks are taken in turn: first the best delay, if two streams have one, and then by correlation, farthest from 0 first, with ties as for the best delay. Each is listed, unless it's the same echo as one that's already listed.
- The echoes are constant or have too few pairs only where no point has enough pairs and a correlation. Otherwise they're a list, which may be empty, in order of delay, and the finer first at equal delays.
- An echo's estimate is delay + resolution × (later − earlier) / (2 × (own − lower)), from its own correlation and its neighbors', turned if it's inverted. If all three are equal, it's the delay.
- A sensor's noise is a standard deviation in the samples' units, and is any finite number from 0 up. The signal's share is 1 − noise² / variance, where the variance is the mean squared distance from their mean of all the samples that are present.
- A corrected answer divides each correlation after delay 0, at every level, by the signal's share, and changes nothing else. The quotient stops at -1 and 1, in the curve and in the forgetting time. With no samples, or a variance of 0, it's the plain answer.
- A stream is all noise if its variance is above 0 but no more than noise², even if it has too few pairs. Each of the two is rounded to the nearest float before they're compared.
