// Turns whole-number sums into the points of a correlation curve.

import ./averages { averages }
import ./direction { Direction }
import ./gaps { is_put_down_to_gaps }
import ./measured { describes, is_at_lag, is_bounded, is_due_to_gaps, is_measured, is_mirror }
import ./proofs/bounded { pairs_are_bounded }
import ./settings { Settings }
import ./statistics {
  covariance_of_pairs, normalized, pairs_worth, variance_of_averages, variance_of_samples,
}
import ./stream { Stream }
import ./tally { PairSums, totals_match }

pub type Resolution = Int where it >= 1
pub type Correlation = F64 where -1.0 <= it <= 1.0

pub data Point {
  delay: Int,
  // How many samples were averaged into each side of a pair. The point blends the delays that are
  // less than this far from its own.
  resolution: Resolution,
  // The number of pairs in which both sides were present. Where gaps give them uneven weights, it's
  // the number of equal ones that they're worth.
  pairs: Int,
  // How well single samples agree, from -1 to 1. It's on the same scale at every resolution, and is
  // none if either stream is constant over the pairs.
  correlation: Correlation?,
  // How well the averages agree, from -1 to 1. A sharp echo at a long delay is diluted in
  // `correlation` by the delays around it, but stays strong here. It's none when that is.
  strength: Correlation?,
  // Whether the strength is put down to missing samples, and not to the streams. Such a point is
  // never a best delay or an echo.
  is_from_gaps: Bool = false,
}

// Whether a conclusion may rest on this point.
pub fn is_trusted(point: Point, settings: Settings) -> Bool {
  point.pairs >= settings.min_pairs and point.correlation is not none
}

// Whether no point has a correlation, though one has the two pairs that it would take.
pub fn shows_constant(points: [Point]) -> Bool {
  points.all(point => point.correlation is none) and points.any(point => point.pairs >= 2)
}

// Returns every lag of every level, finest first, so a coarse level repeats the delays below it.
pub fn measure(direction: Direction, earlier: Stream, later: Stream) -> List<Point> {
  proved require direction.has_seen(earlier.history, later.history)
  claim every point in result {
    point.delay >= 0 and is_measured(point, earlier.history, later.history)
  }

  claim every level, size in direction.line_sizes() { has_lags(result, level, 0, size) }
  claim is_spaced(result)

  var points = List<Point>()
  for level, tally in direction.tallies {
    for lag, sums in tally.sums(earlier.lines[level], later.lines[level]) {
      invariant every done in 0..level { has_lags(points, done, 0, direction.line_sizes()[done]) }
      invariant has_lags(points, level, 0, lag)
      invariant is_spaced(points) and stops_short(points, lag * (1 << level), 1 << level)

      spec width = 1 << level
      proof totals_match(
        tally,
        averages(earlier.history, width),
        averages(later.history, width),
        earlier.lines[level],
        later.lines[level],
        lag,
      )
      proof pairs_are_bounded(earlier.history, later.history, width, lag)
      point = point_at(lag, 1 << level, sums, tally.without_gapped(lag, sums))
      proof at_lag(point, lag, earlier.history, later.history)
      points.push(point)
    }
  }

  points
}

// Keeps each of `measure`'s delays at just the finest level that reaches it.
pub fn sharpest(points: [Point]) -> List<Point> {
  claim every point in result {
    any given in points { identical(given, point) }
  }

  claim is_in_order(result)

  var kept = List<Point>()
  for point in points {
    if kept.last() is some(last) and point.delay <= last.delay { continue }
    kept.push(point)
  }

  kept
}

// Returns the points of the other direction, without delay 0, which both directions have.
pub fn mirrored(points: [Point]) -> List<Point> {
  claim if is_in_order(points) { is_in_order(result.reversed()) }
  claim if is_spaced(points) { is_spaced(result) }
  claim every point in result {
    point.delay < 0 and any given in points { is_mirror(point, given) }
  }

  claim every point in points {
    if point.delay > 0 { has_point(result, -point.delay, point.resolution) }
  }

  points.filter(point => point.delay > 0).map(point => Point { ..point, delay: -point.delay })
}

fn point_at(lag: Int, resolution: Resolution, sums: PairSums, gapless: PairSums) -> Point {
  proved require is_bounded(sums.exact())
  claim result.delay == lag * resolution and result.resolution == resolution
  claim describes(result, sums.exact())
  claim result.is_from_gaps == is_due_to_gaps(sums.exact(), gapless.exact(), resolution)

  PairSums { earlier, later, .. } = sums
  shared = covariance_of_pairs(sums)
  correlation = normalized(shared, variance_of_samples(earlier), variance_of_samples(later))

  // Samples can vary while their averages don't, and then the averages show no agreement.
  strength = correlation.map(_ => {
    normalized(shared, variance_of_averages(earlier), variance_of_averages(later)) else 0.0
  })

  is_from_gaps = is_put_down_to_gaps(sums, gapless, shared, resolution)
  pairs = pairs_worth(later)
  Point { delay: lag * resolution, resolution, pairs, correlation, strength, is_from_gaps }
}

pub spec fn is_in_order(points: [Point]) -> Bool {
  every later in 0..points.size {
    every earlier in 0..later { points[earlier].delay < points[later].delay }
  }
}

// Whether the points of each level are at least a step apart, so that none is there twice.
pub spec fn is_spaced(points: [Point]) -> Bool {
  every later in 0..points.size {
    every earlier in 0..later { are_apart(points[earlier], points[later]) }
  }
}

pub spec fn are_apart(a: Point, b: Point) -> Bool {
  a.resolution != b.resolution or (a.delay - b.delay).abs() >= a.resolution
}

// Whether every point is on a finer level than this, or at least a step before this delay.
spec fn stops_short(points: [Point], delay: Int, resolution: Int) -> Bool {
  every point in points {
    point.resolution < resolution
      or (point.resolution == resolution and point.delay + resolution <= delay)
  }
}

// Whether there's a point for each of a level's lags in from..to.
pub spec fn has_lags(points: [Point], level: Int, from: Int, to: Int) -> Bool {
  level >= 0 and every lag in from..to { has_point(points, lag * (1 << level), 1 << level) }
}

pub spec fn has_point(points: [Point], delay: Int, resolution: Int) -> Bool {
  any point in points { point.delay == delay and point.resolution == resolution }
}

// The claims' own versions of `is_trusted` and `shows_constant`, so that a slip in one can't change
// both the code and its rule.
pub spec fn is_reliable(point: Point, settings: Settings) -> Bool {
  point.correlation is not none and settings.min_pairs <= point.pairs
}

pub spec fn is_undefined(points: [Point]) -> Bool {
  (every point in points { point.correlation is none }) and any point in points { point.pairs > 1 }
}

proof fn at_lag(point: Point, lag: Int, earlier: [i32?], later: [i32?]) {
  spec width = point.resolution

  require lag >= 0, point.delay == lag * width
  require is_at_lag(point, averages(earlier, width), averages(later, width), lag)

  claim is_measured(point, earlier, later)
}

pub proof fn has_both_ways(behind: [Point], ahead: [Point], all: [Point], level: Int, size: Int) {
  require has_lags(behind, level, 0, size), has_lags(ahead, level, 0, size)
  require every point in behind {
    if point.delay > 0 { has_point(all, -point.delay, point.resolution) }
  }

  require every point in ahead { has_point(all, point.delay, point.resolution) }
  claim has_lags(all, level, 1 - size, size)

  spec width = 1 << level
  prove every lag in 1 - size..size { has_point(all, lag * width, width) }
}
