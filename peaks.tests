// Points that are made by hand, to reach the ties and edges that real streams seldom do.

import ./curve { Correlation }

// With this many pairs, a margin is at most 0.05.
const wanted = Settings { max_delay: 100, min_pairs: 10_000, min_strength: 0.5 }

// A level with a resolution of 4, from delay 0 up. Each strength is the same as its correlation.
fn level_of(heights: [F64], sign: F64 = 1.0) -> List<Point> {
  List.filled_by(heights.size, lag => {
    value: Correlation = sign * heights[lag]
    Point { delay: 4 * lag, resolution: 4, pairs: 10_000, correlation: value, strength: value }
  })
}

fn delays_of(points: [Point], settings: Settings = wanted) -> List<Int> {
  find_peaks(points, settings).map(peak => peak.point.delay)
}

test "a peak keeps its signs, and spans to the nearest point on each side that lets it stand out" {
  level = level_of([0.0, 0.25, 0.74, 0.745, 0.75, 0.73, 0.25, 0.0], sign: each(1.0, -1.0))
  expect find_peaks(each(level, level.reversed()), wanted) is [peak]
    and (peak.point, peak.span_start, peak.span_end) == (level[4], 4, 24)
}

test "the estimate leans toward the higher neighbor, by up to half a step" {
  (heights, estimates): (List<F64>, List<F64>) = each(
    ([0.0, 0.25, 0.75, 0.25, 0.0], [8.0]),
    ([0.0, 0.25, 0.75, 0.5, 0.0], [9.0]),
    ([0.0, 0.25, 0.75, -0.25, 0.0], [7.0]),
    ([0.0, 0.75, 0.75, 0.75, 0.0], [6.0, 8.0, 10.0]),
  )

  level = level_of(heights, sign: each(1.0, -1.0))
  expect find_peaks(level, wanted).map(peak => peak.estimate) == estimates
}

test "an edge, a slope, a bump, a weak top and a dip that stays on its side of 0 aren't peaks" {
  heights: List<F64> = each(
    [0.9, 0.0, 0.0, 0.9],
    [0.0, 0.6, 0.7, 0.8],
    [0.0, 0.74, 0.75, 0.74],
    [0.0, 0.49, 0.0],
    [0.9, 0.6, 0.9],
    [1.0, 1.0, 1.0],
  )

  expect delays_of(level_of(heights, sign: each(1.0, -1.0))) == []
}

test "a peak is dropped if it or a neighbor lacks pairs, a correlation or the same level" {
  var level = level_of([0.0, 0.0, 0.5, 0.0, 0.0], sign: each(1.0, -1.0))
  expect delays_of(level) == [8]

  at = each(1, 2, 3)
  level[at] = each(
    Point { ..level[at], pairs: 9999 },
    Point { ..level[at], correlation: none, strength: none },
    Point { ..level[at], resolution: 2 },
  )

  expect delays_of(level) == []
}

test "a span passes over a point that has too few pairs" {
  var level = level_of([0.0, 0.0, 0.74, 0.75, 0.0])
  level[1].pairs = 9999
  expect find_peaks(level, wanted) is [peak] and (peak.span_start, peak.span_end) == (0, 16)
}

test "a strength of 0 is upright" {
  anything = Settings { ..wanted, min_strength: 0.0 }
  expect delays_of(level_of([-0.5, each(0.0, -0.0), -0.5]), anything) == [4]
  expect delays_of(level_of([0.5, each(0.0, -0.0), 0.5]), anything) == []
}
