// Decides how long a stream takes to forget its past, or why that can't be said.

part proofs/forgetting

import ./curve { Point, is_paired, is_reliable, is_trusted, is_undefined, shows_constant }
import ./sensor { Share, are_corrected, divided }
import ./settings { Settings }

// 1/e. A stream whose correlation is e^(-delay / t) falls to this after t samples.
const forgotten = 0.36787944117144233

pub type ForgettingTime =
  | found(Crossing)
  // The correlation is still above 1/e at this delay, the longest that could be judged.
  | longer_than(Int)
  // The stream never changes, so no correlation is defined.
  | constant
  // No delay after 0 can be judged. That takes a correlation and min_pairs pairs on some level, and
  // at least one pair on the curve.
  | too_few_pairs

// Where the correlation first falls to 1/e. It's above that at the delay `after`, and not at `by`.
// `time` is on a straight line between the two, so it's only as good as they are close.
pub data Crossing { time: F64, after: Int, by: Int }

// The points can be of any level, and in any order.
pub fn forgetting_time(points: [Point], settings: Settings) -> ForgettingTime {
  claim is_forgetting_time(result, points, settings)
  claim passes_over_none(result, points, settings)
  claim if every point in points { point.correlation is none } {
    result is :constant | :too_few_pairs
  }

  // A crossing never runs backward.
  claim if result is :found(crossing) { 0 <= crossing.after < crossing.by }

  // In this order, the first trusted point at a delay is the finest, and the rest are skipped.
  ordered = points.sorted_by(point => (point.delay, point.resolution))

  // Any stream that varies agrees with itself perfectly at delay 0.
  var after = 0, remembered = 1.0
  for at, point in ordered {
    invariant after >= 0 and identical(judged(after, points, settings), some(remembered))
    invariant remembers_until(after, points, settings)
    invariant every done in ordered[..at] {
      if is_reliable(done, settings) { done.delay <= after }
    }

    if point.delay <= after or not is_trusted(point, settings) { continue }
    correlation = point.correlation else panic("a trusted point has a correlation")
    if correlation <= forgotten {
      share = (remembered - forgotten) / (remembered - correlation)
      time = F64(after) + share * F64(point.delay - after)
      return :found(Crossing { time, after, by: point.delay })
    }

    (after, remembered) = (point.delay, correlation)
  }

  if after > 0 { return :longer_than(after) }
  if shows_constant(points) { :constant } else { :too_few_pairs }
}

// Whether no reliable point after 0 lies in the stretch that an answer says nothing about.
pub spec fn passes_over_none(answer: ForgettingTime, points: [Point], settings: Settings) -> Bool {
  every point in points {
    if point.delay > 0 and is_reliable(point, settings) {
      match answer {
        :found(crossing) => point.delay <= crossing.after or point.delay >= crossing.by
        :longer_than(longest) => point.delay <= longest
        :constant | :too_few_pairs => false
      }
    }
  }
}

// Whether the curve has pairs at each delay after 0 that an answer names.
pub spec fn names_only_paired(answer: ForgettingTime, shown: [Point]) -> Bool {
  every point in shown {
    if point.delay > 0 and point.pairs == 0 {
      match answer {
        :found(crossing) => point.delay != crossing.after and point.delay != crossing.by
        :longer_than(longest) => point.delay != longest
        :constant | :too_few_pairs => true
      }
    }
  }
}

// The whole rule. It shares nothing with the code above, not even the number 1/e.
pub spec fn is_forgetting_time(
  answer: ForgettingTime,
  points: [Point],
  settings: Settings,
) -> Bool {
  if not passes_over_none(answer, points, settings) { return false }
  match answer {
    :found(crossing) => {
      remembers_until(crossing.after, points, settings) and is_crossing(crossing, points, settings)
    }
    :longer_than(longest) => {
      longest > 0
        and judged(longest, points, settings) is not none
        and remembers_until(longest, points, settings)
    }
    :constant => is_undefined(points)
    :too_few_pairs => not is_undefined(points)
  }
}

// The correlation of the finest reliable point at a delay. At delay 0, it's always 1.
spec fn judged(delay: Int, points: [Point], settings: Settings) -> F64? {
  if delay == 0 { return 1.0 }
  finest =
    try points.first_where(point => point.delay == delay and is_finest(point, points, settings))
  finest.correlation
}

spec fn is_finest(point: Point, points: [Point], settings: Settings) -> Bool {
  is_reliable(point, settings) and every other in points {
    if other.delay == point.delay and is_reliable(other, settings) {
      other.resolution >= point.resolution
    }
  }
}

spec fn remembers_until(last: Int, points: [Point], settings: Settings) -> Bool {
  every delay in 1..=last {
    if judged(delay, points, settings) is some(correlation) { correlation > one_over_e() }
  }
}

spec fn is_crossing(crossing: Crossing, points: [Point], settings: Settings) -> Bool {
  above = judged(crossing.after, points, settings) else return false
  below = judged(crossing.by, points, settings) else return false
  share = (above - one_over_e()) / (above - below)
  0 <= crossing.after < crossing.by
    and below <= one_over_e()
    and identical(crossing.time, F64(crossing.after) + share * F64(crossing.by - crossing.after))
}

spec fn one_over_e() -> F64 { 1.0 / 2.718281828459045 }

// An answer names only the delays of the points that it was given.
pub proof fn names_its_points(
  answer: ForgettingTime,
  points: [Point],
  shown: [Point],
  settings: Settings,
) {
  require is_forgetting_time(answer, points, settings)
  require every point in points { is_paired(point.delay, shown) }
  claim names_only_paired(answer, shown)
}
