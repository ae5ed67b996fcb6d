// What a peak is: a point that qualifies, tops its neighbors and stands out, with its signs turned
// if it's inverted. A best delay and an echo both have to be one.
//
// Each test is followed by its `_spec`, which shares no code with it, and which it claims to equal.

import ./curve { Correlation, Point, is_trusted, is_trusted_spec }
import ./settings { Settings }

pub fn qualifies(point: Point, settings: Settings) -> Bool {
  claim result == qualifies_spec(point, settings)

  is_trusted(point, settings)
    and not point.is_from_gaps
    and point.strength is some(strength)
    and strength >= settings.min_strength
}

pub spec fn qualifies_spec(point: Point, settings: Settings) -> Bool {
  point.correlation is not none
    and point.pairs >= settings.min_pairs
    and not point.is_from_gaps
    and point.strength is some(strength)
    and strength >= settings.min_strength
}

// Whether the curve can be seen to rise no higher on either side of a point.
pub fn tops_neighbors(center: Point, points: [Point], settings: Settings) -> Bool {
  claim result == tops_neighbors_spec(center, points, settings)

  height = center.correlation else return false
  neighbors = points.filter(point => is_beside(point, center) and is_trusted(point, settings))
  neighbors.any(point => point.delay < center.delay)
    and neighbors.any(point => point.delay > center.delay)
    and not neighbors.any(point => point.correlation is some(beside) and beside > height)
}

fn is_beside(point: Point, center: Point) -> Bool {
  point.resolution == center.resolution and (point.delay - center.delay).abs() == center.resolution
}

pub spec fn tops_neighbors_spec(center: Point, points: [Point], settings: Settings) -> Bool {
  is_surrounded(center, points, settings) and is_local_best(center, points, settings)
}

spec fn is_surrounded(center: Point, points: [Point], settings: Settings) -> Bool {
  has_trusted(center.delay - center.resolution, center.resolution, points, settings)
    and has_trusted(center.delay + center.resolution, center.resolution, points, settings)
}

spec fn has_trusted(delay: Int, resolution: Int, points: [Point], settings: Settings) -> Bool {
  any point in points {
    point.delay == delay and point.resolution == resolution and is_trusted_spec(point, settings)
  }
}

// Whether no trusted point a step from this one, on its level, agrees better.
spec fn is_local_best(best: Point, points: [Point], settings: Settings) -> Bool {
  height = best.correlation else return false
  every point in points {
    if point.resolution == best.resolution
        and (point.delay - best.delay).abs() == best.resolution
        and is_trusted_spec(point, settings) {
      point.correlation is some(beside) and beside <= height
    }
  }
}

// Whether a point's level falls away by its margin somewhere on each side of it.
pub fn stands_out(center: Point, points: [Point], settings: Settings) -> Bool {
  claim result == stands_out_spec(center, points, settings)

  weaker = points.filter(point => is_weaker_by_margin(point, center, settings))
  weaker.any(point => point.delay < center.delay)
    and weaker.any(point => point.delay > center.delay)
}

pub spec fn stands_out_spec(best: Point, points: [Point], settings: Settings) -> Bool {
  (any point in points {
    point.delay < best.delay and is_weaker_by_margin_spec(point, best, settings)
  })
    and any point in points {
      point.delay > best.delay and is_weaker_by_margin_spec(point, best, settings)
    }
}

// Whether a point lets another one stand out, on the side that it's on.
pub fn is_weaker_by_margin(point: Point, center: Point, settings: Settings) -> Bool {
  claim result == is_weaker_by_margin_spec(point, center, settings)

  strength = center.strength else return false
  margin = 5.0 * (1.0 - strength * strength) / F64(center.pairs).sqrt()

  // A strength of 1 has no margin, but a level that's 1 all along still has no peak.
  point.resolution == center.resolution
    and is_trusted(point, settings)
    and point.strength is some(other)
    and other < strength
    and strength - other >= margin
}

pub spec fn is_weaker_by_margin_spec(point: Point, best: Point, settings: Settings) -> Bool {
  top = best.strength else return false
  low = point.strength else return false
  point.resolution == best.resolution
    and is_trusted_spec(point, settings)
    and low < top
    and top - low >= 5.0 * (1.0 - top * top) / F64(best.pairs).sqrt()
}

// Whether this is one of the points, and passes all three tests as it stands.
pub spec fn is_upright_peak(best: Point, points: [Point], settings: Settings) -> Bool {
  (any point in points { identical(point, best) })
    and qualifies_spec(best, settings)
    and tops_neighbors_spec(best, points, settings)
    and stands_out_spec(best, points, settings)
}

pub fn is_inverted(point: Point) -> Bool { point.strength is some(strength) and strength < 0.0 }

pub spec fn is_upright(point: Point) -> Bool { (point.strength else 0.0) >= 0.0 }

// Turns a point's signs if the peak is inverted, so that every peak can be judged as an upright
// one.
pub fn seen_from(peak: Point, point: Point) -> Point {
  claim identical(result, seen_from_spec(peak, point))

  if not is_inverted(peak) { return point }
  Point {
    ..point,
    correlation: point.correlation.map(correlation => -correlation),
    strength: point.strength.map(strength => -strength),
  }
}

pub spec fn seen_from_spec(peak: Point, point: Point) -> Point {
  if is_upright(peak) { return point }
  Point { ..point, correlation: negated(point.correlation), strength: negated(point.strength) }
}

spec fn negated(value: Correlation?) -> Correlation? { -(try value) }

// Whether a point is a peak, upright or inverted. `peak_at` is claimed to find just these.
pub spec fn is_peak(peak: Point, points: [Point], settings: Settings) -> Bool {
  opaque

  qualifies_spec(seen_from_spec(peak, peak), settings)
    and (any point in points { is_low_neighbor(point, peak, -1, settings) })
    and (any point in points { is_low_neighbor(point, peak, 1, settings) })
    and (any point in points { point.delay < peak.delay and sets_off(point, peak, settings) })
    and any point in points { point.delay > peak.delay and sets_off(point, peak, settings) }
}

spec fn is_low_neighbor(point: Point, peak: Point, side: Int, settings: Settings) -> Bool {
  is_neighbor(point, peak, side)
    and is_trusted_spec(point, settings)
    and height_for(peak, point) <= height_for(peak, peak)
}

pub spec fn is_neighbor(point: Point, peak: Point, side: Int) -> Bool {
  point.resolution == peak.resolution and point.delay == peak.delay + side * peak.resolution
}

// Whether a point lets a peak stand out.
pub spec fn sets_off(point: Point, peak: Point, settings: Settings) -> Bool {
  is_weaker_by_margin_spec(seen_from_spec(peak, point), seen_from_spec(peak, peak), settings)
}

pub spec fn height_for(peak: Point, point: Point) -> F64 {
  seen_from_spec(peak, point).correlation else 0.0
}
