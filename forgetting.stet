// Decides how long a stream takes to forget its past, or why that can't be said.

part proofs/forgetting

import ./curve { Point, is_trusted, is_trusted_spec, shows_constant, shows_constant_spec }
import ./selection { is_in_order }
import ./sensor { Share, are_corrected, divided }
import ./settings { Settings }

// 1/e. A stream whose correlation is e^(-delay / t) falls to this after t samples.
const forgotten = 0.36787944117144233

pub type ForgettingTime =
  | found(Crossing)
  // The correlation is still above 1/e at this delay, the longest that could be judged.
  | longer_than(Int)
  // The stream never changes, so no correlation is defined.
  | constant
  // No delay after 0 can be judged. That takes a correlation and min_pairs pairs on some level, and
  // at least one pair on the curve.
  | too_few_pairs

// Where the correlation first falls to 1/e. It's above that at the delay `after`, and not at `by`.
// `time` is on a straight line between the two, so it's only as good as they are close.
pub data Crossing { time: F64, after: Int, by: Int }

// The points can be of any level, and in any order. `shown` is the curve that a caller sees.
pub fn forgetting_time(points: [Point], shown: [Point], settings: Settings) -> ForgettingTime {
  proved require is_in_order(shown)
  claim is_forgetting_time(result, points, shown, settings)

  // In this order, the first trusted point at a delay is the finest, and the rest are skipped.
  ordered = points.sorted_by(point => (point.delay, point.resolution))

  // Any stream that varies agrees with itself perfectly at delay 0.
  var after = 0, remembered = 1.0
  for at, point in ordered {
    invariant after >= 0 and identical(judged(after, points, shown, settings), some(remembered))
    invariant remembers_until(after, points, shown, settings)
    invariant every done in ordered[..at] {
      if is_trusted_spec(done, settings) and is_paired_spec(done.delay, shown) {
        done.delay <= after
      }
    }

    if point.delay <= after or not is_trusted(point, settings) { continue }
    if not is_paired(point.delay, shown) { continue }
    correlation = point.correlation else panic("a trusted point has a correlation")
    if correlation <= forgotten {
      share = (remembered - forgotten) / (remembered - correlation)
      time = F64(after) + share * F64(point.delay - after)
      return :found(Crossing { time, after, by: point.delay })
    }

    (after, remembered) = (point.delay, correlation)
  }

  if after > 0 { return :longer_than(after) }
  if shows_constant(points) { :constant } else { :too_few_pairs }
}

// No level may judge a delay at which the curve has no pairs. Coarse blocks can pair up there, but
// only by samples that are some other distance apart.
fn is_paired(delay: Int, shown: [Point]) -> Bool {
  proved require is_in_order(shown)
  claim result == is_paired_spec(delay, shown)

  found = shown.get(shown.partition_point(point => point.delay < delay)) else return true
  found.delay != delay or found.pairs != 0
}

spec fn is_paired_spec(delay: Int, shown: [Point]) -> Bool {
  every point in shown { point.delay != delay or point.pairs != 0 }
}

// Whether no point that could judge a delay lies in the stretch that an answer says nothing about.
pub spec fn passes_over_none(
  answer: ForgettingTime,
  points: [Point],
  shown: [Point],
  settings: Settings,
) -> Bool {
  every point in points {
    if point.delay > 0 and is_trusted_spec(point, settings) and is_paired_spec(point.delay, shown) {
      match answer {
        :found(crossing) => point.delay <= crossing.after or point.delay >= crossing.by
        :longer_than(longest) => point.delay <= longest
        :constant | :too_few_pairs => false
      }
    }
  }
}

// Whether the curve has pairs at each delay after 0 that an answer names.
pub spec fn names_only_paired(answer: ForgettingTime, shown: [Point]) -> Bool {
  every point in shown {
    if point.delay > 0 and point.pairs == 0 {
      match answer {
        :found(crossing) => point.delay != crossing.after and point.delay != crossing.by
        :longer_than(longest) => point.delay != longest
        :constant | :too_few_pairs => true
      }
    }
  }
}

// The whole rule. It shares nothing with the code above, not even the number 1/e.
pub spec fn is_forgetting_time(
  answer: ForgettingTime,
  points: [Point],
  shown: [Point],
  settings: Settings,
) -> Bool {
  if not passes_over_none(answer, points, shown, settings) { return false }
  match answer {
    :found(crossing) => {
      remembers_until(crossing.after, points, shown, settings)
        and is_crossing(crossing, points, shown, settings)
    }
    :longer_than(longest) => {
      longest > 0
        and judged(longest, points, shown, settings) is not none
        and remembers_until(longest, points, shown, settings)
    }
    :constant => shows_constant_spec(points)
    :too_few_pairs => not shows_constant_spec(points)
  }
}

// The correlation of the finest trusted point at a delay, unless the curve has no pairs there. At
// delay 0, it's always 1.
spec fn judged(delay: Int, points: [Point], shown: [Point], settings: Settings) -> F64? {
  if delay == 0 { return 1.0 }
  if not is_paired_spec(delay, shown) { return none }
  finest =
    try points.first_where(point => point.delay == delay and is_finest(point, points, settings))
  finest.correlation
}

spec fn is_finest(point: Point, points: [Point], settings: Settings) -> Bool {
  is_trusted_spec(point, settings) and every other in points {
    if other.delay == point.delay and is_trusted_spec(other, settings) {
      other.resolution >= point.resolution
    }
  }
}

spec fn remembers_until(last: Int, points: [Point], shown: [Point], settings: Settings) -> Bool {
  every delay in 1..=last {
    if judged(delay, points, shown, settings) is some(correlation) { correlation > one_over_e() }
  }
}

spec fn is_crossing(
  crossing: Crossing,
  points: [Point],
  shown: [Point],
  settings: Settings,
) -> Bool {
  above = judged(crossing.after, points, shown, settings) else return false
  below = judged(crossing.by, points, shown, settings) else return false
  share = (above - one_over_e()) / (above - below)
  0 <= crossing.after < crossing.by
    and below <= one_over_e()
    and identical(crossing.time, F64(crossing.after) + share * F64(crossing.by - crossing.after))
}

spec fn one_over_e() -> F64 { 1.0 / 2.718281828459045 }
