// What a peak is. A best delay and an echo both have to be one.

import ./curve { Correlation, Point, is_reliable, is_trusted }
import ./settings { Settings }

pub fn qualifies(point: Point, settings: Settings) -> Bool {
  is_trusted(point, settings)
    and not point.is_from_gaps
    and point.strength is some(strength)
    and strength >= settings.min_strength
}

// The spec's rule for a delay that may be named.
pub spec fn is_convincing(point: Point, settings: Settings) -> Bool {
  point.correlation is not none
    and point.pairs >= settings.min_pairs
    and not point.is_from_gaps
    and point.strength is some(strength)
    and strength >= settings.min_strength
}

// Whether the curve can be seen to rise no higher on either side of a point.
pub fn is_peak(center: Point, points: [Point], settings: Settings) -> Bool {
  claim result
    == (is_surrounded(center, points, settings) and is_local_best(center, points, settings))

  height = center.correlation else return false
  neighbors = points.filter(point => is_beside(point, center) and is_trusted(point, settings))
  neighbors.any(point => point.delay < center.delay)
    and neighbors.any(point => point.delay > center.delay)
    and not neighbors.any(point => point.correlation is some(beside) and beside > height)
}

fn is_beside(point: Point, center: Point) -> Bool {
  point.resolution == center.resolution and (point.delay - center.delay).abs() == center.resolution
}

pub spec fn is_surrounded(center: Point, points: [Point], settings: Settings) -> Bool {
  has_reliable(center.delay - center.resolution, center.resolution, points, settings)
    and has_reliable(center.delay + center.resolution, center.resolution, points, settings)
}

spec fn has_reliable(delay: Int, resolution: Int, points: [Point], settings: Settings) -> Bool {
  any point in points {
    point.delay == delay and point.resolution == resolution and is_reliable(point, settings)
  }
}

// Whether no reliable point a step from this one, on its level, agrees better.
pub spec fn is_local_best(best: Point, points: [Point], settings: Settings) -> Bool {
  height = best.correlation else return false
  every point in points {
    if point.resolution == best.resolution
        and (point.delay - best.delay).abs() == best.resolution
        and is_reliable(point, settings) {
      point.correlation is some(beside) and beside <= height
    }
  }
}

// Whether a point's level falls away by its margin somewhere on each side of it.
pub fn clears_margin(center: Point, points: [Point], settings: Settings) -> Bool {
  claim result == stands_out(center, points, settings)

  weaker = points.filter(point => is_weaker_by_margin(point, center, settings))
  weaker.any(point => point.delay < center.delay)
    and weaker.any(point => point.delay > center.delay)
}

// Whether its level has a point on each side, however far off, that's weaker by its margin.
pub spec fn stands_out(best: Point, points: [Point], settings: Settings) -> Bool {
  (any point in points {
    point.delay < best.delay and is_well_below(point, best, settings)
  })
    and any point in points {
      point.delay > best.delay and is_well_below(point, best, settings)
    }
}

// Whether a point lets another one stand out, on the side that it's on.
pub fn is_weaker_by_margin(point: Point, center: Point, settings: Settings) -> Bool {
  claim result == is_well_below(point, center, settings)

  strength = center.strength else return false
  margin = 5.0 * (1.0 - strength * strength) / F64(center.pairs).sqrt()

  // A strength of 1 has no margin, but a level that's 1 all along still has no peak.
  point.resolution == center.resolution
    and is_trusted(point, settings)
    and point.strength is some(other)
    and other < strength
    and strength - other >= margin
}

pub spec fn is_well_below(point: Point, best: Point, settings: Settings) -> Bool {
  top = best.strength else return false
  low = point.strength else return false
  point.resolution == best.resolution
    and is_reliable(point, settings)
    and low < top
    and top - low >= 5.0 * (1.0 - top * top) / F64(best.pairs).sqrt()
}

// Whether this is one of the points, and passes all three tests as it stands.
pub spec fn is_upright_peak(best: Point, points: [Point], settings: Settings) -> Bool {
  (any point in points { identical(point, best) })
    and is_convincing(best, settings)
    and is_surrounded(best, points, settings)
    and is_local_best(best, points, settings)
    and stands_out(best, points, settings)
}

pub fn is_inverted(point: Point) -> Bool { point.strength is some(strength) and strength < 0.0 }

pub spec fn is_upright(point: Point) -> Bool { (point.strength else 0.0) >= 0.0 }

// Turns a point's signs if the peak is inverted, so that every peak can be judged as an upright
// one.
pub fn seen_from(peak: Point, point: Point) -> Point {
  claim identical(result, turned_for(peak, point))

  if not is_inverted(peak) { return point }
  Point {
    ..point,
    correlation: point.correlation.map(correlation => -correlation),
    strength: point.strength.map(strength => -strength),
  }
}

pub spec fn turned_for(peak: Point, point: Point) -> Point {
  if is_upright(peak) { return point }
  Point { ..point, correlation: negated(point.correlation), strength: negated(point.strength) }
}

spec fn negated(value: Correlation?) -> Correlation? { -(try value) }

// Whether a point is a peak, upright or inverted. These rules share nothing with the code above.
pub spec fn is_echo(peak: Point, points: [Point], settings: Settings) -> Bool {
  opaque

  is_convincing(turned_for(peak, peak), settings)
    and (any point in points { is_low_neighbor(point, peak, -1, settings) })
    and (any point in points { is_low_neighbor(point, peak, 1, settings) })
    and (any point in points { point.delay < peak.delay and sets_off(point, peak, settings) })
    and any point in points { point.delay > peak.delay and sets_off(point, peak, settings) }
}

spec fn is_low_neighbor(point: Point, peak: Point, side: Int, settings: Settings) -> Bool {
  is_neighbor(point, peak, side)
    and is_reliable(point, settings)
    and height_for(peak, point) <= height_for(peak, peak)
}

pub spec fn is_neighbor(point: Point, peak: Point, side: Int) -> Bool {
  point.resolution == peak.resolution and point.delay == peak.delay + side * peak.resolution
}

// Whether a point lets a peak stand out.
pub spec fn sets_off(point: Point, peak: Point, settings: Settings) -> Bool {
  is_well_below(turned_for(peak, point), turned_for(peak, peak), settings)
}

pub spec fn height_for(peak: Point, point: Point) -> F64 {
  turned_for(peak, point).correlation else 0.0
}
