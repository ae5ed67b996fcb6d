// The spec's full range: at one sample a millisecond, the same settings have to find an echo after
// a millisecond and after an hour, in white noise with gaps.

import lags { Correlator, Settings }
import random

const hour = 3_600_000

data NotFound { delay: Int }

fn find_echo(delay: Int, samples: Int) {
  var correlator = Correlator.new(Settings { max_delay: hour })

  // The second generator repeats the first one's numbers, so no history has to be kept.
  var source = random.new(1), echo = random.new(1), gaps = random.new(2)
  start = Clock.monotonic()
  for now in 0..samples {
    first = i32.wrap(source.next())
    second: i32? = if now < delay { none } else { i32.wrap(echo.next()) }
    correlator.add(if gaps.below(100) == 0 { none } else { first }, second)
  }

  answer = correlator.best_delay()
  Console.print("{samples} samples in {Clock.monotonic() - start}")
  :found(best) = answer else fail NotFound { delay }
  Console.print("found {delay} at {best.delay}, give or take {best.resolution}")
  if (best.delay - delay).abs() >= best.resolution or best.resolution > max(delay / 8, 1) {
    fail NotFound { delay }
  }

  // It's the only echo, and its estimate is much nearer than its resolution.
  :found([only]) = correlator.echoes() else fail NotFound { delay }
  Console.print("estimated it at {only.estimate.to_fixed(1)}")
  if only.point != best or (only.estimate - F64(delay)).abs() > F64(best.resolution) / 10.0 {
    fail NotFound { delay }
  }
}

fn main() {
  find_echo(1, hour)
  find_echo(hour, 13 * hour)
}
