# Reviews

## 2027-01-07, of ba96619
One bug, and five things for the owner to decide.

I called the built library from a throwaway program, with:
- README's three examples, and the noise ticket's forgetting times.
- 1,200 known echoes, of either sign and direction, with other settings, large offsets and scales, and the streams swapped.
- 1,000 known echoes under random gaps, outages, bursts and every kth sample.
- 1,500 short streams that are full of ties, gaps and extreme samples.
- The ends of the settings and of the noise, and 30,000 delays a level, where the slowest answer took 2 s, after 14 s of adding.

Nothing panicked. Below, settings are the defaults and `max_delay` is 1000, unless it says otherwise. Positions count from 0, and *draws*, *noise* and *slow* are as in TICKET.md.

### Bug: with gaps, a stream of small counts gets the wrong curve and corrected time
Take 2,000,000 samples of a counter. Position i is 1 if slow(1, 160) at i is above 0 and draws(777) at i is a multiple of 5, and is otherwise 0. It begins 0, 0, 0, 1, 0. Its noise is 0.2828, or 282.8 once every sample is multiplied by 1000.

| Missing | Samples | Correlation at 32 | At 36 | Corrected forgetting time |
|-|-|-|-|-|
| none | 0 and 1 | 0.066 | 0.064 | 79.7, between 72 and 80 |
| multiples of 4 | 0 and 1000 | 0.065 | 0.063 | 79.9, between 72 and 80 |
| multiples of 4 | 0 and 1 | 0.065 | **0.046** | **53.8, between 52 and 56** |
| multiples of 7 | 0 and 1000 | 0.067 | 0.063 | 79.9, between 72 and 80 |
| multiples of 7 | 0 and 1 | 0.067 | **0.054** | **67.4, between 64 and 72** |

**The right answer** is about 0.063 and 80 in every row. A correlation doesn't depend on the samples' units, and Pearson's correlation of the pairs that are present at delay 36 is 0.063 with either pattern of gaps. Random gaps lower it too: to 0.055, with samples missing where draws(4242) is a multiple of 4.

**A small case.** Repeat none, 1, 0, 0, none, 0, 0, 0 a thousand times, with a `max_delay` of 64. At delay 40, the blocks of 4 average 1/3 and 0, so the correlation is (1/36) / (5/36) = 0.2. The program gives **0.111**, and gives 0.1999 with 1000 in place of 1.

README does say that a block's average is rounded. But it also says that `correlation` is on one scale across the curve, and rule 2 in NOTES.md says that a missing sample costs only its pairs. Nothing warns that whole-number counts need scaling.

### For the owner to decide
Each of these follows the written rules, and could still mislead a user.

1. **Should a stream that's logged in bursts get a forgetting time from between the bursts?** 2,000,000 samples of slow(1, 16) forget in 10.1. Keep only the first 10 of every 1000, and the time is **481, between 64 and 896**. With a `max_delay` of 500, it's **longer than 64**, where the true correlation is 0. Rule 7 requires this. README warns of every kth sample, but not of regular bursts, and its advice can't be followed for them.
2. **Should bursts be able to give a wrong best delay, or a second echo?** Take 200,000 pairs, and keep the first 10 of every 100. At i, the first stream is slow(1, 600) at i + d, plus 17 times noise(777) at i. The second is slow(1, 600) at i, plus 17 times noise(4242) at i. With d = 150, the best delay is **64, at resolution 32**. With d = 250, the one path is listed as **two echoes, 104 and 192**. Without the gaps, each has one echo, at 144 and at 256.
3. **Should gaps be able to make a perfect copy too weak?** Take 400,000 pairs of noise(1) and its exact copy 300 later. Keep the first stream where draws(777) is odd, and the second where draws(4242) is. The answer is `:too_weak`. The strength is 0.31, on 12,173 pairs, and a `min_strength` of 0.2 finds it. README's limits don't say that gaps lower a long echo's strength.
4. **Should an echo near `max_delay` be found as readily as the others?** Take 100,000 pairs, in which the second stream is noise(1) delayed by 864, plus noise(777). With a `max_delay` of 900, the answer is `:too_weak`, though a delay of 832 is found, with a strength of 0.70. So is 864, with a `max_delay` of 1000.
5. **Should pure noise get a corrected time?** With its true noise of 577.6, 20,000 samples of noise(seed) are all noise for only four of the seeds 1 to 8. The others get a time, such as 1.45 for seed 3. For seed 1 it's 0.48, which is earlier than the plain 0.63.

## 2027-01-07, a second review, of da6cb40
One more bug, and four more things for the owner to decide. The code hasn't changed since the review above, so its findings still stand.

I added the package to a throwaway project, and tried:
- Streams that repeat, ring or carry a hum, with and without gaps. Also differences, single spikes, and a sensor that's nearly stuck.
- One stream's echo at every delay up to 1000, and an exact copy at every delay up to 200, with 4 to 7, 16 and 17 delays a level.
- Asking 12,000 times while samples arrive, which never changed the final answers.
- 2^33 extreme samples on 32 levels. The sums at delay 1 were exact, and the next `add` failed with `Full`.

Nothing panicked. Below, streams have 20,000 samples unless it says otherwise, and the rest is as above. At position i, *tone(a, p)* is a × sin(2πi / p), rounded.

### Bug: missing samples make up a best delay between unrelated streams that repeat
The first stream repeats 0, 2000, and the second repeats 0, 0, 2000, 2000.

| Missing from the first | From the second | Best delay |
|-|-|-|
| nothing | nothing | `:too_weak` |
| position 5000 | position 5320 | **320, with a strength of 1, on 615 pairs** |
| position 5000 | position 4360 | **−640, with a strength of 1, on 302 pairs** |

`echoes` lists the same points. A `min_strength` of 1 still finds 320.

**The right answer** is `:too_weak` and no echoes, in every row. The streams don't agree at any delay, and the one that's named is just the distance between the two gaps. In the second row, Pearson's correlation of the pairs that are present is within 0.0002 of 0, at every delay from −1000 to 1000. SPEC.md says that missing samples are left out pair by pair, and rule 2 in NOTES.md says that one costs only its pairs, and never makes the samples beside it count for more.

**With noise too.** The first stream is tone(10000, 16) plus noise(1), missing where i modulo 400 is 0 to 9. The second is tone(10000, 8) plus noise(777), missing where it's 300 to 309. Pearson's correlation is always within 0.022 of 0, and without the gaps the answer is `:too_weak`. With them, the best delay is **−96, with a strength of 0.50**, and there are **four echoes**. Periods of 20 and 25 give a false delay of 256, though most of the tones and gaps that I tried gave none.

README's warnings don't cover this: the samples aren't small counts, and at least 97.5% of them are present.

### For the owner to decide
These follow the written rules. None of the streams has a gap.

6. **Should an exact copy of a signal that rings or hums get the wrong delay?** README warns of extra echoes, and that a short echo can win, but each case here has only one path.
   - Take slow(1, 100), with its sign turned where i modulo 20 is 10 or more. At i, the first stream is that at i + 100, and the second is that at i. The best delay is **60, at resolution 4**, where Pearson's correlation is 0.61. At 100 it's 1. Of the true delays 10, 20 and so on up to 1000, 23 are missed by more than the resolution, and 19 are `:too_weak`.
   - Do the same with slow(1, 200), turned where i modulo 50 is 25 or more, and a delay of 730. The answer is `:too_weak`, and the upright copy is listed only as an **inverted echo at 704**. A `delays_per_level` of 1024 finds both 100 and 730 exactly.
   - Copy noise(1) plus tone(500, 20) with a delay of 730. That's a 50 Hz hum, at a sample a millisecond, and it's weaker than the signal. The best delay is **10, at resolution 2**, and the real path is one of 24 echoes.
7. **Should the defaults miss a third of one stream's loud echoes?** At i, take noise(1) at i plus noise(1) at i + d, so that the echo is as loud as the original. `Autocorrelator.echoes` is **empty for 344 of the delays from 2 to 1000**. It finds 20, but not 21 or 730, though Pearson's correlation is 0.50 for each. Such an echo's strength is about 0.5 at best, and less between the steps. A `min_strength` of 0.25 misses only 23. README suggests lowering it only for several echoes.
8. **Should the answer be `:too_weak` while the longer delays still lack pairs?** Take 9,000 pairs of noise(1) and its exact copy 900 later. The answer is `:too_weak`, which README's example prints as "they don't agree at any delay". But the curve has a strength of 0.96 at 896, on 126 pairs, and 11,000 pairs find it. README says that long delays need long streams, but the answer doesn't tell a caller to wait.
9. **Should README warn that one wild sample can decide an answer?** slow(1, 160) forgets in 96.0. With 2147483647 at position 5000, as a sensor's error code might be, it forgets in **0.63**. One sample of 1,000,000 makes an exact copy of noise(1), 300 later, `:too_weak`. That's how Pearson's correlation behaves, but the limits don't say to pass `none` for such a sample.
