// Finds the peaks of every level, upright and inverted, with their estimates and spans.

import ./curve { Point }
import ./levels { is_spaced }
import ./peak_rules {
  height_for, is_neighbor, is_peak, is_weaker_by_margin, qualifies, seen_from, sets_off,
  tops_neighbors,
}
import ./settings { Settings }

pub data Peak {
  point: Point,
  // Its delay, between the steps of its level.
  estimate: F64,
  // The delays of the nearest points that let it stand out. Its span is strictly between them.
  span_start: Int,
  span_end: Int,
}

// The points can be of any level, and in any order.
pub fn find_peaks(points: [Point], settings: Settings) -> List<Peak> {
  proved require is_spaced(points)
  claim every peak in result { is_found(peak, points, settings) }
  claim every point in points {
    if is_peak(point, points, settings) {
      any peak in result { identical(peak.point, point) }
    }
  }

  resolutions = Set.of(points.map(point => Int(point.resolution))).keys()
  var peaks = List<Peak>()
  for at, resolution in resolutions {
    invariant every point in points {
      if resolutions[..at].has(point.resolution) and is_peak(point, points, settings) {
        any peak in peaks { identical(peak.point, point) }
      }
    }

    peaks.append(peaks_of_level(resolution, points, settings))
  }

  peaks
}

fn peaks_of_level(resolution: Int, points: [Point], settings: Settings) -> List<Peak> {
  proved require is_spaced(points)
  claim every peak in result { is_found(peak, points, settings) }
  claim every point in points {
    if point.resolution == resolution and is_peak(point, points, settings) {
      any peak in result { identical(peak.point, point) }
    }
  }

  level = points_of_level(resolution, points)
  var peaks = List<Peak>()
  for at in 0..level.size {
    invariant every point in level[..at] {
      if is_peak(point, points, settings) {
        any peak in peaks { identical(peak.point, point) }
      }
    }

    peak = peak_at(level, at, settings) else continue
    proof found_on_level(peak, level, points, settings)
    peaks.push(peak)
  }

  peaks
}

fn points_of_level(resolution: Int, points: [Point]) -> List<Point> {
  proved require is_spaced(points)
  claim is_sorted_level(result) and is_level_of(result, resolution, points)

  points.filter(point => point.resolution == resolution).sorted_by(point => point.delay)
}

// A level can be long, so this only looks as far along it as it has to.
fn peak_at(level: [Point], at: Int, settings: Settings) -> Peak? {
  require 0 <= at < level.size
  proved require is_sorted_level(level)
  claim (result is not none) == is_peak(level[at], level, settings)
  claim if result is some(peak) {
    identical(peak.point, level[at]) and is_found(peak, level, settings)
  }

  point = level[at]
  earlier = seen_from(point, try level.get(at - 1))
  center = seen_from(point, point)
  later = seen_from(point, try level.get(at + 1))
  if not (qualifies(center, settings) and tops_neighbors(center, [earlier, later], settings)) {
    return none
  }

  start = try level[..at].last_where(other => {
    is_weaker_by_margin(seen_from(point, other), center, settings)
  })

  end = try level[at + 1..].first_where(other => {
    is_weaker_by_margin(seen_from(point, other), center, settings)
  })

  estimate = estimate_between(earlier, center, later)
  Peak { point, estimate, span_start: start.delay, span_end: end.delay }
}

// Where two lines of equal and opposite slope through the three points meet. A sharp echo is shared
// between the points beside it in proportion to how near it is, so its top is a corner.
fn estimate_between(earlier: Point, center: Point, later: Point) -> F64 {
  (left, own, right) = (height(earlier), height(center), height(later))
  lower = min(left, right)
  if own == lower { return F64(center.delay) }
  F64(center.delay) + F64(center.resolution) * (right - left) / (2.0 * (own - lower))
}

fn height(point: Point) -> F64 {
  point.correlation else panic("a peak and its neighbors have correlations")
}

pub spec fn is_estimate(estimate: F64, peak: Point, points: [Point]) -> Bool {
  any earlier in points {
    is_neighbor(earlier, peak, -1) and any later in points {
      is_neighbor(later, peak, 1) and identical(estimate, estimate_for(peak, earlier, later))
    }
  }
}

spec fn estimate_for(peak: Point, earlier_point: Point, later_point: Point) -> F64 {
  own = height_for(peak, peak)
  earlier = height_for(peak, earlier_point)
  later = height_for(peak, later_point)
  if earlier == own and later == own { return F64(peak.delay) }
  F64(peak.delay) + F64(peak.resolution) * (later - earlier) / (2.0 * (own - min(earlier, later)))
}

// Whether this is one of the points' peaks, with the right estimate and span.
pub spec fn is_found(peak: Peak, points: [Point], settings: Settings) -> Bool {
  opaque

  (any point in points { identical(point, peak.point) })
    and is_peak(peak.point, points, settings)
    and is_estimate(peak.estimate, peak.point, points)
    and has_span(peak, points, settings)
}

pub spec fn has_span(peak: Peak, points: [Point], settings: Settings) -> Bool {
  peak.span_start < peak.point.delay < peak.span_end
    and (any point in points {
      point.delay == peak.span_start and sets_off(point, peak.point, settings)
    })
    and (any point in points {
      point.delay == peak.span_end and sets_off(point, peak.point, settings)
    })
    and every point in points {
      if peak.span_start < point.delay < peak.span_end and point.delay != peak.point.delay {
        not sets_off(point, peak.point, settings)
      }
    }
}

// Whether the points are all of one level, in order, and at least a step apart.
spec fn is_sorted_level(points: [Point]) -> Bool {
  every later in 0..points.size {
    every earlier in 0..later {
      points[earlier].resolution == points[later].resolution
        and points[earlier].delay + points[earlier].resolution <= points[later].delay
    }
  }
}

spec fn is_level_of(level: [Point], resolution: Int, points: [Point]) -> Bool {
  (every kept in level {
    kept.resolution == resolution and any point in points { identical(point, kept) }
  })
    and every point in points {
      if point.resolution == resolution {
        any kept in level { identical(point, kept) }
      }
    }
}

// A peak depends only on its own level.
proof fn peak_on_level(peak: Point, level: [Point], points: [Point], settings: Settings) {
  require is_level_of(level, peak.resolution, points)
  claim is_peak(peak, level, settings) == is_peak(peak, points, settings)
}

proof fn found_on_level(peak: Peak, level: [Point], points: [Point], settings: Settings) {
  require is_level_of(level, peak.point.resolution, points), is_found(peak, level, settings)
  claim is_found(peak, points, settings)

  peak_on_level(peak.point, level, points, settings)
}
