// Turns each level's whole-number sums into its points.

part proofs/levels

import ./averages { averages }
import ./curve { Point, Resolution }
import ./direction { Direction }
import ./gaps { is_put_down_to_gaps }
import ./measured { describes, is_at_lag, is_bounded, is_due_to_gaps, is_measured, is_mirror }
import ./pair_sums { PairSums }
import ./proofs/bounded { pairs_are_bounded }
import ./selection { is_in_order }
import ./statistics {
  covariance_of_pairs, normalized, pairs_worth, variance_of_averages, variance_of_samples,
}
import ./stream { Stream }
import ./tally { totals_match }

// Returns every lag of every level, finest first, so a coarse level repeats the delays below it.
pub fn measure(direction: Direction, earlier: Stream, later: Stream) -> List<Point> {
  proved require direction.has_seen(earlier.history, later.history)
  claim every point in result {
    point.delay >= 0 and is_measured(point, earlier.history, later.history)
  }

  claim every level, size in direction.line_sizes() { has_lags(result, level, 0, size) }
  claim is_spaced(result)

  var points = List<Point>()
  for level, tally in direction.tallies {
    for lag, sums in tally.sums(earlier.lines[level], later.lines[level]) {
      invariant every done in 0..level { has_lags(points, done, 0, direction.line_sizes()[done]) }
      invariant has_lags(points, level, 0, lag)
      invariant is_spaced(points) and stops_short(points, lag * (1 << level), 1 << level)

      spec width = 1 << level
      proof totals_match(
        tally,
        averages(earlier.history, width),
        averages(later.history, width),
        earlier.lines[level],
        later.lines[level],
        lag,
      )
      proof pairs_are_bounded(earlier.history, later.history, width, lag)
      point = point_at(lag, 1 << level, sums, tally.without_gapped(lag, sums))
      proof at_lag(point, lag, earlier.history, later.history)
      points.push(point)
    }
  }

  points
}

fn point_at(lag: Int, resolution: Resolution, sums: PairSums, gapless: PairSums) -> Point {
  proved require is_bounded(sums.exact())
  claim result.delay == lag * resolution and result.resolution == resolution
  claim describes(result, sums.exact())
  claim result.is_from_gaps == is_due_to_gaps(sums.exact(), gapless.exact(), resolution)

  PairSums { earlier, later, .. } = sums
  shared = covariance_of_pairs(sums)
  correlation = normalized(shared, variance_of_samples(earlier), variance_of_samples(later))

  // Samples can vary while their averages don't, and then the averages show no agreement.
  strength = correlation.map(_ => {
    normalized(shared, variance_of_averages(earlier), variance_of_averages(later)) else 0.0
  })

  is_from_gaps = is_put_down_to_gaps(sums, gapless, shared, resolution)
  pairs = pairs_worth(later)
  Point { delay: lag * resolution, resolution, pairs, correlation, strength, is_from_gaps }
}

// Returns the points of the other direction, without delay 0, which both directions have.
pub fn mirrored(points: [Point]) -> List<Point> {
  claim if is_in_order(points) { is_in_order(result.reversed()) }
  claim if is_spaced(points) { is_spaced(result) }
  claim every point in result {
    point.delay < 0 and any given in points { is_mirror(point, given) }
  }

  claim every point in points {
    if point.delay > 0 { has_point(result, -point.delay, point.resolution) }
  }

  points.filter(point => point.delay > 0).map(point => Point { ..point, delay: -point.delay })
}

// Whether the points of each level are at least a step apart, so that none is there twice.
pub spec fn is_spaced(points: [Point]) -> Bool {
  every later in 0..points.size {
    every earlier in 0..later { are_apart(points[earlier], points[later]) }
  }
}

pub spec fn are_apart(a: Point, b: Point) -> Bool {
  a.resolution != b.resolution or (a.delay - b.delay).abs() >= a.resolution
}

// Whether there's a point for each of a level's lags in from..to.
pub spec fn has_lags(points: [Point], level: Int, from: Int, to: Int) -> Bool {
  level >= 0 and every lag in from..to { has_point(points, lag * (1 << level), 1 << level) }
}

pub spec fn has_point(points: [Point], delay: Int, resolution: Int) -> Bool {
  any point in points { point.delay == delay and point.resolution == resolution }
}
