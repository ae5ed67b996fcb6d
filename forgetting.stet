// Decides how long a stream takes to forget its past, or why that can't be said.

import ./curve { Point, is_in_order, is_reliable, is_trusted, is_undefined, shows_constant }
import ./settings { Settings }

// 1/e. A stream whose correlation is e^(-delay / t) falls to this after t samples.
const forgotten = 0.36787944117144233

pub type ForgettingTime =
  | found(Crossing)
  // The correlation is still above 1/e at this delay, the longest that has one and min_pairs pairs.
  | longer_than(Int)
  // The stream never changes, so no correlation is defined.
  | constant
  // No delay after 0 that has a correlation has min_pairs pairs.
  | too_few_pairs

// Where the correlation first falls to 1/e. It's above that at the delay `after`, and not at `by`.
// `time` is on a straight line between the two, so it's only as good as they are close.
pub data Crossing { time: F64, after: Int, by: Int }

// The points have to be in order of their delays.
pub fn forgetting_time(points: [Point], settings: Settings) -> ForgettingTime {
  claim is_forgetting_time(result, points, settings)
  claim if every point in points { point.correlation is none } {
    result is :constant | :too_few_pairs
  }

  // A crossing never runs backward.
  claim if result is :found(crossing) and is_in_order(points) and points[0].delay >= 0 {
    0 <= crossing.after < crossing.by
  }

  // Any stream that varies agrees with itself perfectly at delay 0.
  var after = 0, remembered = 1.0
  for at, point in points {
    invariant identical((after, remembered), last_known(points[..at], settings))
    invariant after == 0 or any earlier in points[..at] { earlier.delay == after }

    if point.delay == 0 or not is_trusted(point, settings) { continue }
    correlation = point.correlation else panic("a trusted point has a correlation")
    if correlation <= forgotten {
      share = (remembered - forgotten) / (remembered - correlation)
      time = F64(after) + share * F64(point.delay - after)
      return :found(Crossing { time, after, by: point.delay })
    }

    (after, remembered) = (point.delay, correlation)
  }

  if after > 0 { return :longer_than(after) }
  if shows_constant(points) { :constant } else { :too_few_pairs }
}

// Whether no reliable point after 0 lies in the stretch that an answer says nothing about.
pub spec fn passes_over_none(answer: ForgettingTime, points: [Point], settings: Settings) -> Bool {
  every point in points {
    if point.delay > 0 and is_reliable(point, settings) {
      match answer {
        :found(crossing) => point.delay <= crossing.after or point.delay >= crossing.by
        :longer_than(longest) => point.delay <= longest
        :constant | :too_few_pairs => false
      }
    }
  }
}

// The whole rule. It shares nothing with the code above, not even the number 1/e.
pub spec fn is_forgetting_time(
  answer: ForgettingTime,
  points: [Point],
  settings: Settings,
) -> Bool {
  if points.find_where(point => shows_forgetting(point, settings)) is some(at) {
    return answer is :found(crossing)
      and is_crossing(crossing, last_known(points[..at], settings), points[at])
  }

  (delay, _) = last_known(points, settings)
  if delay > 0 { return answer is :longer_than(longest) and longest == delay }
  if is_undefined(points) { answer is :constant } else { answer is :too_few_pairs }
}

pub spec fn shows_forgetting(point: Point, settings: Settings) -> Bool {
  point.delay != 0
    and is_reliable(point, settings)
    and point.correlation is some(correlation)
    and correlation <= one_over_e()
}

// The delay and correlation of the last reliable point after 0, or else those of delay 0.
spec fn last_known(points: [Point], settings: Settings) -> (Int, F64) {
  last = points.last() else return (0, 1.0)
  if last.delay != 0 and is_reliable(last, settings) and last.correlation is some(correlation) {
    return (last.delay, correlation)
  }

  last_known(points[..points.size - 1], settings)
}

spec fn is_crossing(crossing: Crossing, start: (Int, F64), end: Point) -> Bool {
  (after, above) = start
  below = end.correlation else return false
  share = (above - one_over_e()) / (above - below)
  (crossing.after, crossing.by) == (after, end.delay)
    and identical(crossing.time, F64(after) + share * F64(end.delay - after))
}

spec fn one_over_e() -> F64 { 1.0 / 2.718281828459045 }
