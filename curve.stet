// A point of a correlation curve, and what a conclusion may rest on.

import ./settings { Settings }

pub type Resolution = Int where it >= 1
pub type Correlation = F64 where -1.0 <= it <= 1.0

pub data Point {
  delay: Int,
  // How many samples were averaged into each side of a pair. The point blends the delays that are
  // less than this far from its own.
  resolution: Resolution,
  // The number of pairs in which both sides were present. Where gaps give them uneven weights, it's
  // the number of equal ones that they're worth.
  pairs: Int,
  // How well single samples agree, from -1 to 1. It's on the same scale at every resolution, and is
  // none if either stream is constant over the pairs.
  correlation: Correlation?,
  // How well the averages agree, from -1 to 1. A sharp echo at a long delay is diluted in
  // `correlation` by the delays around it, but stays strong here. It's none when that is.
  strength: Correlation?,
  // Whether the strength is put down to missing samples, and not to the streams. Such a point is
  // never a best delay or an echo.
  is_from_gaps: Bool = false,
}

// Whether a conclusion may rest on this point.
pub fn is_trusted(point: Point, settings: Settings) -> Bool {
  claim result == is_trusted_spec(point, settings)

  point.pairs >= settings.min_pairs and point.correlation is not none
}

// A function's `_spec` is its rule written a second time, for claims to use. The two share no code,
// so that one slip can't change both.
pub spec fn is_trusted_spec(point: Point, settings: Settings) -> Bool {
  point.correlation is not none and settings.min_pairs <= point.pairs
}

// Whether no point has a correlation, though one has the two pairs that it would take.
pub fn shows_constant(points: [Point]) -> Bool {
  claim result == shows_constant_spec(points)

  points.all(point => point.correlation is none) and points.any(point => point.pairs >= 2)
}

pub spec fn shows_constant_spec(points: [Point]) -> Bool {
  (every point in points { point.correlation is none }) and any point in points { point.pairs > 1 }
}
