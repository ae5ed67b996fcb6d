// Decides how long a stream takes to forget its past, or why that can't be said.

import ./curve { Point, is_trusted, shows_constant }
import ./settings { Settings }

// 1/e. A stream whose correlation is e^(-delay / t) falls to this after t samples.
const forgotten = 0.36787944117144233

pub type ForgettingTime =
  | found(Crossing)
  // The correlation is still above 1/e at this delay, the longest that has min_pairs pairs.
  | longer_than(Int)
  // The stream never changes, so no correlation is defined.
  | constant
  // No delay after 0 that has a correlation has min_pairs pairs.
  | too_few_pairs

// Where the correlation first falls to 1/e. It's above that at the delay `after`, and not at `by`.
// `time` is on a straight line between the two, so it's only as good as they are close.
pub data Crossing { time: F64, after: Int, by: Int }

// The points have to be in order of their delays.
pub fn forgetting_time(points: [Point], settings: Settings) -> ForgettingTime {
  claim (result is :found(_)) == any point in points { shows_forgetting(point, settings) }
  claim if result is :found(crossing) {
    points.first_where(point => shows_forgetting(point, settings)) is some(first)
      and first.delay == crossing.by
  }

  // Any stream that varies agrees with itself perfectly at delay 0.
  var after = 0, remembered = 1.0
  for point in points {
    if point.delay == 0 or not is_trusted(point, settings) { continue }
    correlation = point.correlation else panic("a trusted point has a correlation")
    if correlation <= forgotten {
      share = (remembered - forgotten) / (remembered - correlation)
      time = F64(after) + share * F64(point.delay - after)
      return :found(Crossing { time, after, by: point.delay })
    }

    (after, remembered) = (point.delay, correlation)
  }

  if after > 0 { return :longer_than(after) }
  if shows_constant(points) { :constant } else { :too_few_pairs }
}

pub spec fn shows_forgetting(point: Point, settings: Settings) -> Bool {
  point.delay != 0
    and point.pairs >= settings.min_pairs
    and point.correlation is some(correlation)
    and correlation <= forgotten
}
