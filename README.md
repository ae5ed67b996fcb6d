# lags
This Stet package finds out whether one signal follows another, and by how long. The delay can be anything from a millisecond to an hour, and you don't have to know which. You might use it to time water between two thermometers on a pipe, or to find the echoes of a sound.

You give it samples as they arrive, and tell it which ones are missing. At any time, you can ask for the delay at which two streams agree best, a list of every echo, the time that one stream takes to forget its past, or the whole correlation curve.

It's a multiple-tau correlator: it compares single samples at short delays, and averages of longer and longer blocks at long ones. So it needs little memory, however long it runs, and it gives long delays less precisely than short ones.

## Find a delay
Make a program, and add this package to it. DIR is the folder that this file is in, and you can use another word for `scope`.

```sh
stet new finder tool empty
cd finder
stet add DIR scope/lags
```

Put this in src/main.stet. It makes up a signal, and a copy that comes 300 samples later and loses one sample in 50.

```stet
import random
import scope/lags { Correlator, Settings }

fn main() {
  var rng = random.new(1)
  signal = List.filled_by(20_000, _ => i32(rng.between(-1000, 1000)))

  var correlator = Correlator.new(Settings { max_delay: 1000 })
  for now in 300..signal.size {
    echo: i32? = if now % 50 == 0 { none } else { signal[now - 300] }  // none is a missing sample.
    correlator.add(signal[now], echo)
  }

  match correlator.best_delay() {
    :found(best) => Console.print("{best.delay} samples, give or take {best.resolution}")
    :constant => Console.print("a stream never changes")
    :too_few_pairs => Console.print("not enough samples yet")
    :too_weak => Console.print("they don't agree at any delay")
    :out_of_reach => Console.print("the delay is too long, or the curve too flat, to tell")
  }
}
```

`stet run src/main.stet` prints `288 samples, give or take 32`. Your own samples have to be 32-bit whole numbers, taken at a steady rate. Before you rely on an answer, read the [limits](#limits) for what you're doing.

## What's proved, and what's only tested
Stet proves these for any samples, gaps and settings, in every call that returns:
- At the shortest delays, where single samples are compared, the sums of products and the counts of pairs are exactly those of a direct calculation.
- You're never given a best delay or an echo unless it has enough pairs, is as strong as you asked, and stands out from the curve on both sides.
- A stream that never changes gets no correlation, delay or forgetting time.
- The best delay, the echoes and the forgetting time follow from the measured correlations by the rules in the reference and in NOTES.md.
- Adding a sample takes no more memory, and the number of delays that are kept grows only with the logarithm of the longest.

It isn't proved that an answer is your streams' true delay or memory, and it can be far off, as the limits say. That known delays and memories are found is only tested. So are the last step that turns exact sums into a correlation, and which delays the curve shows. [The proofs in detail](#the-proofs-in-detail) has the full lists.

To run the checks yourself, run `stet prove` and `stet test --scripts` in this folder.

## More examples
demo/main.stet draws a curve, and finds both a delay and a forgetting time. In this folder, build it with `stet build demo/main.stet -o tmp/demo`, and run `tmp/demo`.

A signal can arrive by several paths, and `echoes` lists them all. Here it comes after 5 samples, and again, inverted, after 730.

```stet
import random
import scope/lags { Correlator, Settings }

fn main() {
  var rng = random.new(1)
  signal = List.filled_by(20_000, _ => i32(rng.between(-1000, 1000)))

  var correlator = Correlator.new(Settings { max_delay: 1000, min_strength: 0.3 })
  for now in 730..signal.size {
    correlator.add(signal[now], signal[now - 5] - signal[now - 730])
  }

  match correlator.echoes() {
    :found(echoes) => {
      for echo in echoes {
        kind = if echo.point.strength is some(strength) and strength < 0.0 {
          "inverted"
        } else {
          "upright"
        }

        Console.print("{kind} at {echo.point.delay}, estimated at {echo.estimate.to_fixed(0)}")
      }
    }
    :constant => Console.print("a stream never changes")
    :too_few_pairs => Console.print("not enough samples yet")
  }
}
```

That prints `upright at 5, estimated at 5` and `inverted at 704, estimated at 729`.

A sensor's noise makes a stream seem to forget too soon. If you know its standard deviation, you can allow for it. This signal has a memory of 200 samples, under noise that's as strong as it is.

```stet
import random
import scope/lags { Autocorrelator, Settings }

fn main() {
  var correlator = Autocorrelator.new(Settings { max_delay: 1000 })
  var rng = random.new(1), signal = 0.0
  for _ in 0..1_000_000 {
    signal = 0.995 * signal + 100.0 * rng.normal()
    reading = (signal + 1000.0 * rng.normal()).round().to_int() else panic("it's finite")
    correlator.add(i32(reading))
  }

  match correlator.corrected_forgetting_time(noise: 1000.0) {
    :corrected(:found(crossing)) => Console.print("{crossing.time.to_fixed(0)} samples")
    :corrected(:longer_than(delay)) => Console.print("more than {delay} samples")
    :corrected(:constant) => Console.print("the stream never changes")
    :corrected(:too_few_pairs) => Console.print("not enough samples yet")
    :all_noise => Console.print("the stream is all noise")
  }
}
```

That prints `200 samples`, where `forgetting_time` gives 63.

## Reference
### Calls and settings
Samples are 32-bit whole numbers, taken at a steady rate. Scale fractions first, and pass `none` for a sample that's missing. Delays are counted in samples, and a positive one means that the second stream follows the first.

| `Correlator` | `Autocorrelator` | What it does |
|-|-|-|
| `new(settings)` | `new(settings)` | Takes all the memory that it will need. |
| `add(first, second)` | `add(sample)` | Takes the next sample of each stream. |
| `curve()` | `curve()` | Returns a `Point` for each delay, in order: both ways for two streams, and from 0 for one. |
| `exact_sums(delay)` | `exact_sums(delay)` | Returns the whole-number `pairs` and `products`, or none beyond the finest level. |
| `best_delay()` | | Returns `:found(point)`, or the reason that no delay can be named. |
| `echoes()` | `echoes()` | Returns `:found(list)`, with an `Echo` for each path in order of delay, or else `:constant` or `:too_few_pairs`. The list may be empty. |
| | `forgetting_time()` | Returns `:found(crossing)`, whose `time` is where the correlation first falls to 1/e, or else `:longer_than(delay)`, `:constant` or `:too_few_pairs`. |
| | `corrected_curve(noise)` | Returns `:corrected(points)`, the curve without a sensor's noise, or else `:all_noise`. |
| | `corrected_forgetting_time(noise)` | Returns `:corrected(answer)`, with any of `forgetting_time`'s answers, or else `:all_noise`. |

| Setting | Default | What it means |
|-|-|-|
| `max_delay` | | The longest delay to look for, from 1 to 2^32. The curve goes a step past it. |
| `delays_per_level` | 16 | At least 4. Delays below this can be named exactly, and longer ones to about 2 parts in this many. Time and memory grow with it. |
| `min_pairs` | 150 | The fewest pairs that a best delay, an echo or a forgetting time may rest on. At least 2. |
| `min_strength` | 0.4 | The least strength that a best delay or an echo may have, from 0 to 1. For an inverted echo, the sign is ignored. |

### Reading a point
The finest level pairs single samples. Each level above it pairs averages of blocks that are twice as long, and so reaches twice as far.

| Field | What it is |
|-|-|
| `delay` | The delay, in samples. |
| `resolution` | The length of the blocks. The point blends the delays that are less than this far from its own. |
| `pairs` | How many pairs of finished blocks the point rests on. If their weights are uneven, it's the number of equal ones that they're worth: (sum of weights)² / (sum of weights²), rounded. |
| `correlation` | How well single samples agree, from -1 to 1. It's on one scale across the curve, so plot this. |
| `strength` | How well the blocks' averages agree, from -1 to 1. A sharp echo at a long delay is faint in `correlation`, and shows here. |
| `is_from_gaps` | Whether that strength is put down to missing samples. Such a point is never a best delay or an echo. |

At the finest level, both numbers are Pearson's correlation of the pairs that are present. Both are none where either stream is constant over the pairs. A block with gaps has the average of the samples that it has, to within 1/10,000 of their standard deviation, so small counts need no scaling. A pair of blocks weighs as much as the number of samples on its thinner side, so a nearly empty block counts for little.

A stream that repeats can cancel within its blocks, so that only its gaps move their averages. So **where either stream cancels, a point is put down to gaps unless its pairs of full blocks alone have at least half its strength,** with the same sign. A stream cancels if its averages have less than half the variance that white noise would give them, which is its samples' variance / `resolution`. The rule is the same for one stream or two.

The best delay is the point with the highest `correlation`, of those that have `min_pairs` and `min_strength` and aren't put down to gaps. Every level offers its short delays too, so one that noise hides at the finest level is still found, at a coarser resolution.

It also has to stand out. A point's margin is 5 × (1 − `strength`²) / √`pairs`. It stands out if its level has a point at a lower delay, and one at a higher delay, whose strengths are each below its own by at least that margin. Those two need `min_pairs` pairs and a correlation, and may be any number of steps away, even beyond delay 0. A point that doesn't stand out, or may only be on the slope up to a peak, gives way to a nearby one of the next level (see NOTES.md). If none will do, the answer is `:out_of_reach`.

If no point is strong enough, the answer is `:too_few_pairs` until each direction has a point at or beyond `max_delay` with `min_pairs` pairs. Only then is it `:too_weak`.

The forgetting time rests on every level too. Each delay after 0 is judged by the finest point at exactly that delay, of any level, that has `min_pairs` pairs and a correlation. A delay with no such point is passed over, and so is one at which the curve has a point with 0 pairs. With no gaps, those points are the curve's own.

### Reading an echo
Any point of any level is a peak if it passes what a best delay must: `min_pairs`, `min_strength`, not being put down to gaps, two neighbors that are no higher, and standing out on both sides. A point with a negative strength is judged with every sign turned, and such a peak is inverted. One stream has only the delays from 0 up, so 0 is never its echo.

Most echoes make a peak on several levels, and each is listed once: by the best delay if that's one of them, or else by the peak whose `correlation` is farthest from 0. NOTES.md says when two peaks are the same echo.

| Field | What it is |
|-|-|
| `point` | The peak, with its true signs, so an inverted echo's `correlation` and `strength` are negative. |
| `estimate` | Its delay between the steps, from how its neighbors' correlations compare. It's never more than half a `resolution` from the point's `delay`. |

The answer is `:constant` if no point has a correlation, though one has two pairs. Otherwise it's `:too_few_pairs` until some point has `min_pairs` pairs and a correlation, which for one stream has to be after delay 0.

### Allowing for noise
`noise` is a standard deviation in the samples' own units. Its type, `Noise`, is any finite number from 0 up, so check a figure from outside with `Noise.of`. You can pass a different one each time, and carry on adding samples.

The signal's share is 1 − `noise`² / variance, where the variance is that of all the samples so far, without the missing ones. Each `correlation` after delay 0, at every level, is divided by that share, and stops at -1 or 1 if it would pass them. Delay 0 and every other field stay as measured. The corrected time follows the plain one's rules, on those correlations.

If the variance is above 0 but no more than `noise`², both calls return `:all_noise`. With no samples, or a variance of 0, they give the plain answers.

### Limits
The examples here use the default settings and a `max_delay` of 1000, unless they say otherwise.

#### Feeding it samples
- **One wild sample can decide an answer.** A stream of 20,000 samples that forgets in 96 seems to forget in 0.63 if one of them is 2147483647, as a sensor's error code might be. Pass such a sample as `none`.
- **`add` fails with `Full` before a sum could overflow.** That's after 2^36 samples, which is two years of milliseconds, or as few as 2^33 if `max_delay` is above 800 million. The answers so far stay as they are, so read them, and start a new correlator.

#### Finding a delay
These apply to echoes too.
- **Long delays need long streams.** With the defaults, a delay can be named once the streams are 10 to 20 times as long as it is. It takes as long, for `max_delay`, to be told `:too_weak`. Keep adding samples, or ask for a shorter `max_delay`.
- **`:out_of_reach` can mean that the curve is too flat,** and not only that the delay is too long. A longer `max_delay` gives the curve more room to fall.
- **An echo between two steps of the curve is weaker,** since the two share it. That matters near `max_delay`, where no coarser level can take it whole. A noisy copy at 864 is `:too_weak` with a `max_delay` of 900, and is found with 1000. Set `max_delay` well above the delay that you expect, or lower `min_strength`.
- **Few pairs make the margin wide.** At a strength of 0.5, it's 0.04 for 10,000 pairs, 0.31 for 150 and 0.84 for 20. So with a low `min_pairs`, a real echo may not stand out until you add more samples.
- **The thresholds and the margin aren't a test of significance.** Unrelated streams that drift slowly can agree by chance, unless they're many times longer than their forgetting times. A trend counts as memory too. If in doubt, pass each sample's difference from the one before. That has a cost: in a stream that doesn't drift, it can hide a long echo.
- **`resolution` isn't an error bar.** The best delay is where the measured curve is highest. If noisy streams drift slowly, its top is nearly flat, and noise can put that several steps from the true delay, even though it stands out. Look at the curve to see how flat it is.
- **A short echo can beat a stronger, longer one,** since a sharp echo at a long delay is faint in `correlation`. To find the strongest, raise `min_strength`, or compare the strengths that `echoes` lists.
- **Averages can't always show the delay of a signal that rings or hums.** Even an exact copy, by a single path, can then get a wrong best delay (60 for 100, or 10 for 730), be `:too_weak`, or be listed as inverted. Set `delays_per_level` above the true delay, so that single samples are compared there. That costs [time and memory](#time-and-memory).

#### Listing echoes
- **Several echoes share the strength.** Lower `min_strength` to find them all, though that lets in more chance peaks.
- **The defaults miss many of one stream's echoes.** An echo that's as loud as its original has a strength of only about 0.5, and less between two steps. In white noise, it's listed at a delay of 20 but not at 21, where its strength is 0.24, and about a third of all delays are missed. A `min_strength` of 0.2 finds nearly all of them.
- **Echoes within a step or two of each other can merge, or cancel.** The steps are longer at long delays. Raise `delays_per_level` to shorten them.
- **A stream that repeats or rings can have an echo at every half period,** inverted and upright by turns. Read such a series as the stream's period, and not as separate paths.
- **An echo's `estimate` is no error bar.** It only places the top of the measured curve between its steps, and noise can move that top. Look at the curve, and see whether the estimate holds as you add samples.

#### Finding a delay or an echo when samples are missing
- **Gaps lower a long echo's strength,** since a block and its echo then average different samples. An exact copy at 300 is `:too_weak` if each stream loses half of its samples at random, as its strength is only 0.33. Lower `min_strength`: 0.2 finds that one.
- **If gaps leave no pairs as far apart as `max_delay`,** unrelated streams stay `:too_few_pairs`, and are never `:too_weak`. Ask for a `max_delay` that fits inside the stretches that you have.
- **Echoes that gaps make up can't always be told from real ones.** That takes pairs of full blocks. Where nearly every block has a gap, a real echo is lost if a stream cancels, as it does under a loud hum, and a few full pairs can let a made-up one through by chance. One also gets through if the dropouts are so long that neither stream cancels. Raise `delays_per_level` to get shorter blocks, which may fit between the gaps.
- **Regular bursts can give a wrong delay, or list one path as two echoes.** Take a slow, noisy signal and its copy, and keep only the first 10 of every 100 pairs. A true delay of 150 gets a best delay of 64, and one of 250 is listed as echoes at 104 and 192. Record without breaks if you can, which gives 144 and 256. Otherwise, don't rely on a delay that's longer than a burst.
- **A burst outweighs a sparse record.** At the delays that fit inside it, a stretch with every sample counts almost as if it were the whole record. If it's short, those delays have too few pairs, or agree by chance. Thin it to the usual rate.

#### Measuring a forgetting time
- **A forgetting `time` is no finer than the points that it rests on.** If few samples are present, those are coarse ones, and each blends the delays around it. See how far apart `after` and `by` are, and add more samples to bring them closer.
- **Across a stretch where the curve has no pairs, only a crossing's two ends mean anything, and not its `time`.** A stream that forgets in 10.1, logged for the first 10 of every 1000 samples, crosses somewhere between 9 and 960. Log in bursts that are longer than the stream's memory.
- **If your stream has only every kth sample, pass just those samples,** and multiply the time by k. With `none` between them, a coarse point can put the time too early, or too late, since its pairs of samples aren't at its own delay.

#### Correcting for a sensor's noise
- **The noise that you allow for has to be unrelated from one sample to the next.** Noise that drifts, or that the sensor smooths, has a memory of its own, which is taken for the signal's. Turn any smoothing off, or pass samples that are farther apart than that memory.
- **A corrected answer is only as good as your figure for the noise.** With noise as strong as the signal, a figure that's 5% off moves the time by about 10%. Try both ends of the range that the figure could be in. A corrected curve that stays at 1 after delay 0 suggests that it's too high.
- **Pure noise can still get a corrected time.** About half the time, it happens to vary a little more than its true figure, and the excess is taken for a signal. Of two such streams of 20,000 samples, one is `:all_noise`, and the other gets a time of 1.45. Ask again with a figure that's 2% higher, and don't trust a time if that makes it `:all_noise`.

### Time and memory
With a `max_delay` of an hour of milliseconds, an hour of paired samples took 0.95 s, in under 1 MB, with 1% of one stream missing (bench/hour.stet). It took 0.5 s with no gaps, and 4.3 s with 25% missing.

Time and memory grow almost in proportion to `delays_per_level`. 1024 in place of 16 makes adding 30 to 50 times slower, and takes about 20 times the memory. With 1% missing, that hour took 43 s and 14 MB.

### The proofs in detail
These hold for any samples, gaps and settings, in every call that returns.
- **Exact sums.** For one stream or two, at every delay of the finest level, the product sums and pair counts equal a direct calculation (direct.stet). Missing samples are left out pair by pair.
- **Points.** At every level, a point's `pairs`, and the whole-number covariance and variances behind its `correlation` and `strength`, equal a direct calculation over the blocks' rounded averages and their weights (measured.stet). So does whether it's put down to gaps, which it never is if the streams have none. At the finest level, `pairs` is the count that `exact_sums` gives. A point has no correlation exactly when one of its streams has a variance of 0 there. A curve's points are in order of delay.
- **Rounding** moves a block's average by at most 1/10,000 of its samples' standard deviation.
- **Constant streams.** If a stream's samples are all equal, no point has a correlation or a strength, and no best delay, list of echoes or forgetting time is given.
- **The range.** Before it's rounded to a float, each correlation and strength is between -1 and 1.
- **The best delay** is a measured point with at least `min_pairs` pairs and `min_strength` strength. It isn't put down to gaps, and it stands out by its margin on both sides. Both of its neighbors have `min_pairs` pairs, and neither has a higher correlation. It's chosen from every delay of every level, or a reason is given, by exactly the rules above and in NOTES.md. If it takes the place of the highest qualifying point, it's less than twice its own resolution from that one. The answer is never `:too_weak` before each direction has a point at or beyond `max_delay` with `min_pairs` pairs.
- **Every echo** is a measured point that passes the same tests, with its signs turned if it's inverted. Its `estimate` is the formula in NOTES.md. For one stream, its delay is above 0.
- **The list of echoes** never has two peaks that NOTES.md calls the same echo. Every peak of every level is listed, or is the same echo as a listed one whose turn came first. If there's a best delay, that very point is listed. The list is in order of delay, and the finer first at equal delays. The answer is `:constant` or `:too_few_pairs` exactly where "Reading an echo" says.
- **The forgetting time** judges every delay after 0 at which some level has `min_pairs` pairs and a correlation, by the finest such point, but passes over those where the curve has 0 pairs (which points the curve has is only tested). It's found exactly when one of those has fallen to 1/e. `by` is the first that has, `after` is the judged delay before it (or else 0), and `time` is on the straight line between them. If none has, `longer_than` gives the last judged delay.
- **The corrected answers** follow the rules under "Allowing for noise", including when a stream is all noise. The whole numbers behind the variance equal a direct calculation over the samples that are present. With a noise of 0, or an empty or constant stream, both answers are exactly the plain ones. Allowing for noise never makes a crossing where there was none, or makes its `by` earlier. Its `time` can still be earlier, within the same crossing.
- **Memory.** The levels reach a step past `max_delay`. There are at most 1 + log2(`max_delay`) of them, each of at most `delays_per_level` + 1 delays in each direction, and `add` allocates no memory.
- **`add`** never fails with `Full` in the first 2^33 samples, and changes nothing when it fails.

Margins, estimates, times and corrections are proved as worked out in floats, with their rounding.

The proofs take the claims of Stet's `big` package as given. They stop before the last step of a correlation or a variance, which is one division by `big`, and for a correlation a square root. That this gives the right float is tested.

These are checked at run time, on every call: that a correlation's float is between -1 and 1, that no sum overflows, that the settings and the noise are in range, and that the signal's share is above 0 and at most 1.

The rest is only tested:
- Each point's `correlation` and `strength` as floats, against a separate plain calculation. That includes that a variance is 0 only where a stream is constant.
- That multiplying a stream's samples never moves a correlation by more than 0.001.
- Which delays `curve` returns, and that each comes from the finest level that reaches it.
- That a stream with no gaps has the forgetting time that its curve alone gives.
- That rounding never puts a forgetting `time` outside its crossing.
- That an echo's `estimate` is within half a step of its delay.
- That gaps don't give white noise a delay that it doesn't have, and that lone gaps and short dropouts don't give tones one.
- That known echoes are found, from a millisecond to an hour, and that known memories are measured.
- The default settings, and exactly where `Full` begins.
