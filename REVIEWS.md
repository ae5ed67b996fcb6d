# Reviews

## 2027-01-07, of ba96619
One bug, and five things for the owner to decide.

I called the built library from a throwaway program, with:
- README's three examples, and the noise ticket's forgetting times.
- 1,200 known echoes, of either sign and direction, with other settings, large offsets and scales, and the streams swapped.
- 1,000 known echoes under random gaps, outages, bursts and every kth sample.
- 1,500 short streams that are full of ties, gaps and extreme samples.
- The ends of the settings and of the noise, and 30,000 delays a level, where the slowest answer took 2 s, after 14 s of adding.

Nothing panicked. Below, settings are the defaults and `max_delay` is 1000, unless it says otherwise. Positions count from 0, and *draws*, *noise* and *slow* are as in TICKET.md.

### Bug: with gaps, a stream of small counts gets the wrong curve and corrected time
Take 2,000,000 samples of a counter. Position i is 1 if slow(1, 160) at i is above 0 and draws(777) at i is a multiple of 5, and is otherwise 0. It begins 0, 0, 0, 1, 0. Its noise is 0.2828, or 282.8 once every sample is multiplied by 1000.

| Missing | Samples | Correlation at 32 | At 36 | Corrected forgetting time |
|-|-|-|-|-|
| none | 0 and 1 | 0.066 | 0.064 | 79.7, between 72 and 80 |
| multiples of 4 | 0 and 1000 | 0.065 | 0.063 | 79.9, between 72 and 80 |
| multiples of 4 | 0 and 1 | 0.065 | **0.046** | **53.8, between 52 and 56** |
| multiples of 7 | 0 and 1000 | 0.067 | 0.063 | 79.9, between 72 and 80 |
| multiples of 7 | 0 and 1 | 0.067 | **0.054** | **67.4, between 64 and 72** |

**The right answer** is about 0.063 and 80 in every row. A correlation doesn't depend on the samples' units, and Pearson's correlation of the pairs that are present at delay 36 is 0.063 with either pattern of gaps. Random gaps lower it too: to 0.055, with samples missing where draws(4242) is a multiple of 4.

**A small case.** Repeat none, 1, 0, 0, none, 0, 0, 0 a thousand times, with a `max_delay` of 64. At delay 40, the blocks of 4 average 1/3 and 0, so the correlation is (1/36) / (5/36) = 0.2. The program gives **0.111**, and gives 0.1999 with 1000 in place of 1.

README does say that a block's average is rounded. But it also says that `correlation` is on one scale across the curve, and rule 2 in NOTES.md says that a missing sample costs only its pairs. Nothing warns that whole-number counts need scaling.

### For the owner to decide
Each of these follows the written rules, and could still mislead a user.

1. **Should a stream that's logged in bursts get a forgetting time from between the bursts?** 2,000,000 samples of slow(1, 16) forget in 10.1. Keep only the first 10 of every 1000, and the time is **481, between 64 and 896**. With a `max_delay` of 500, it's **longer than 64**, where the true correlation is 0. Rule 7 requires this. README warns of every kth sample, but not of regular bursts, and its advice can't be followed for them.
2. **Should bursts be able to give a wrong best delay, or a second echo?** Take 200,000 pairs, and keep the first 10 of every 100. At i, the first stream is slow(1, 600) at i + d, plus 17 times noise(777) at i. The second is slow(1, 600) at i, plus 17 times noise(4242) at i. With d = 150, the best delay is **64, at resolution 32**. With d = 250, the one path is listed as **two echoes, 104 and 192**. Without the gaps, each has one echo, at 144 and at 256.
3. **Should gaps be able to make a perfect copy too weak?** Take 400,000 pairs of noise(1) and its exact copy 300 later. Keep the first stream where draws(777) is odd, and the second where draws(4242) is. The answer is `:too_weak`. The strength is 0.31, on 12,173 pairs, and a `min_strength` of 0.2 finds it. README's limits don't say that gaps lower a long echo's strength.
4. **Should an echo near `max_delay` be found as readily as the others?** Take 100,000 pairs, in which the second stream is noise(1) delayed by 864, plus noise(777). With a `max_delay` of 900, the answer is `:too_weak`, though a delay of 832 is found, with a strength of 0.70. So is 864, with a `max_delay` of 1000.
5. **Should pure noise get a corrected time?** With its true noise of 577.6, 20,000 samples of noise(seed) are all noise for only four of the seeds 1 to 8. The others get a time, such as 1.45 for seed 3. For seed 1 it's 0.48, which is earlier than the plain 0.63.
