// Finds the peaks of every level, upright and inverted, by the tests that a best delay has to pass.

import ./best { is_peak, is_weaker_by_margin, qualifies }
import ./curve { Point }
import ./settings { Settings }

pub data Peak {
  point: Point,
  // Its delay, between the steps of its level.
  estimate: F64,
  // The delays of the nearest points that let it stand out. Its span is strictly between them.
  after: Int,
  before: Int,
}

// The points can be of any level, and in any order.
pub fn find_peaks(points: [Point], settings: Settings) -> List<Peak> {
  var peaks = List<Peak>()
  for _, unordered in points.group_by(point => point.resolution) {
    level = unordered.sorted_by(point => point.delay)
    for at in 1..level.size - 1 {
      if peak_at(level, at, settings) is some(peak) { peaks.push(peak) }
    }
  }

  peaks
}

// A level can be long, so this only looks as far along it as it has to.
fn peak_at(level: [Point], at: Int, settings: Settings) -> Peak? {
  point = level[at]
  earlier = seen_from(point, level[at - 1])
  center = seen_from(point, point)
  later = seen_from(point, level[at + 1])
  if not (qualifies(center, settings) and is_peak(center, [earlier, later], settings)) {
    return none
  }

  after = try level[..at].last_where(other => {
    is_weaker_by_margin(seen_from(point, other), center, settings)
  })

  before = try level[at + 1..].first_where(other => {
    is_weaker_by_margin(seen_from(point, other), center, settings)
  })

  estimate = estimate_between(earlier, center, later)
  Peak { point, estimate, after: after.delay, before: before.delay }
}

pub fn is_inverted(point: Point) -> Bool { point.strength is some(strength) and strength < 0.0 }

// Turns a point's signs if the peak is inverted, so that every peak can be judged as an upright
// one.
pub fn seen_from(peak: Point, point: Point) -> Point {
  if not is_inverted(peak) { return point }
  Point {
    ..point,
    correlation: point.correlation.map(correlation => -correlation),
    strength: point.strength.map(strength => -strength),
  }
}

// Where two lines of equal and opposite slope through the three points meet. A sharp echo is shared
// between the points beside it in proportion to how near it is, so its top is a corner.
fn estimate_between(earlier: Point, center: Point, later: Point) -> F64 {
  (left, own, right) = (height(earlier), height(center), height(later))
  lower = min(left, right)
  if own == lower { return F64(center.delay) }
  F64(center.delay) + F64(center.resolution) * (right - left) / (2.0 * (own - lower))
}

fn height(point: Point) -> F64 {
  point.correlation else panic("a peak and its neighbors have correlations")
}
