// The forgetting time, worked out slowly from the rules' words. It shares no code with the package.

import lags { ForgettingTime }
import ./direct { Samples }

// The correlation of the finest level that has enough pairs at a delay, unless the finest of all
// has none. It's for four delays to a level, and a max_delay of 20.
fn judged(samples: [Samples], delay: Int, min_pairs: Int) -> F64? {
  for at, resolution in [1, 2, 4, 8].filter(step => delay % step == 0 and delay <= 4 * step) {
    here = direct.expected(samples, delay, resolution)
    if at == 0 and here.pairs == 0 { return none }
    if here.pairs >= min_pairs and here.correlation is not none { return here.correlation }
  }

  none
}

// Checks an answer against those correlations, once they allow for this much noise.
pub fn expect_direct_time(
  answer: ForgettingTime,
  samples: [Samples],
  min_pairs: Int,
  allowed: F64 = 0.0,
) {
  level = (-1.0).exp()
  var after = 0, above = 1.0
  for delay in 1..=32 {
    measured = judged(samples, delay, min_pairs) else continue
    correlation = direct.without_noise(measured, samples.map(both => both.first), allowed)
    if correlation <= level {
      time = F64(after) + F64(delay - after) * (above - level) / (above - correlation)
      expect answer is :found(crossing)
        and (crossing.after, crossing.by) == (after, delay)
        and direct.agree(crossing.time, time)
      return
    }

    (after, above) = (delay, correlation)
  }

  present = samples.filter_map(both => both.first)
  if after > 0 {
    expect answer == :longer_than(after)
  } else if present.size >= 2 and present.min() == present.max() {
    expect answer == :constant
  } else {
    expect answer == :too_few_pairs
  }
}
