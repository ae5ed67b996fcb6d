// Points that are made by hand, to reach the ties and edges that real streams seldom do.

import ./curve { Resolution }

const wanted = Settings { max_delay: 100, min_pairs: 10, min_strength: 0.5 }

fn strong(delay: Int, resolution: Resolution, correlation: F64) -> Point {
  Point { delay, resolution, pairs: 10, correlation, strength: 0.9 }
}

// It can be a neighbor, but can't be named.
fn weak(delay: Int, resolution: Resolution) -> Point {
  Point { delay, resolution, pairs: 10, correlation: 0.1, strength: 0.1 }
}

fn with_neighbors(center: Point) -> List<Point> {
  step = center.resolution
  [weak(center.delay - step, step), center, weak(center.delay + step, step)]
}

test "the higher correlation wins, then the finer point, the shorter delay and the positive one" {
  (better, worse) = each(
    (strong(-40, 4, 0.7), strong(1, 1, 0.6)),
    (strong(-9, 1, 0.6), strong(2, 2, 0.6)),
    (strong(-4, 2, 0.6), strong(10, 2, 0.6)),
    (strong(4, 2, 0.6), strong(-4, 2, 0.6)),
  )

  points = with_neighbors(better) + with_neighbors(worse)
  expect best_delay(points, wanted) == :found(better)
  expect best_delay(points.reversed(), wanted) == :found(better)
}

test "a neighbor needs enough pairs, a correlation and the same resolution" {
  side = each(-1, 1)
  neighbor = weak(5 + side, 1)
  others = [strong(5, 1, 0.8), weak(5 - side, 1)]
  expect best_delay(others + [neighbor], wanted) == :found(others[0])

  lacking = each(
    Point { ..neighbor, pairs: 9 },
    Point { ..neighbor, correlation: none, strength: none },
    Point { ..neighbor, resolution: 2 },
  )

  expect best_delay(others + [lacking], wanted) == :out_of_reach
}

test "a point at an edge gives way to one of the next level, up to a step of that level away" {
  edge = strong(8, 1, 0.9)
  near = strong(each(6, 8, 10), 2, 0.7)
  expect best_delay(with_neighbors(near) + [edge], wanted) == :found(near)

  far = each(strong(4, 2, 0.7), strong(12, 2, 0.7), strong(8, 4, 0.7), strong(3, 1, 0.7))
  expect best_delay(with_neighbors(far) + [edge], wanted) == :out_of_reach
}

test "the search climbs as many levels as it has to, and takes the best nearby point of each" {
  peak = strong(12, 4, 0.6)
  points = [strong(8, 1, 0.9), strong(6, 2, 0.7), strong(10, 2, 0.8), strong(4, 4, 0.65)]
  expect best_delay(points + with_neighbors(peak), wanted) == :found(peak)
}

test "a point on a slope doesn't take an edge's place, whichever way the slope runs" {
  side = each(1, -1)
  edge = strong(8 * side, 1, 0.9)
  slope = [strong(8 * side, 2, 0.6), strong(10 * side, 2, 0.7), strong(12 * side, 2, 0.8)]
  expect best_delay([edge] + slope, wanted) == :out_of_reach

  peak = strong(12 * side, 4, 0.75)
  expect best_delay([edge] + slope + with_neighbors(peak), wanted) == :found(peak)
}

// Its margin is 5 * (1 - 0.75^2) / sqrt(100), which is 7/32, and neither neighbor is that far down.
fn flat_top(delay: Int, resolution: Resolution) -> List<Point> {
  center = Point { delay, resolution, pairs: 100, correlation: 0.7, strength: 0.75 }
  beside = Point { ..center, correlation: 0.6, strength: 0.7 }
  [
    center,
    Point { ..beside, delay: delay - resolution },
    Point { ..beside, delay: delay + resolution },
  ]
}

test "a peak needs a point on each side that's weaker by its margin, however far away" {
  side = each(-1, 1)
  at_margin = 0.75 - 7.0 / 32.0
  others = flat_top(2, 1) + [weak(2 - 9 * side, 1)]
  low = Point { ..weak(2 + 9 * side, 1), strength: at_margin }
  expect best_delay(others + [low], wanted) == :found(others[0])

  lacking = each(
    Point { ..low, strength: at_margin.nextafter(1.0) },
    Point { ..low, pairs: 9 },
    Point { ..low, correlation: none, strength: none },
    Point { ..low, resolution: 2 },
    Point { ..low, delay: 2 - 8 * side },
  )

  expect best_delay(others + [lacking], wanted) == :out_of_reach
}

test "a point that takes a bump's place has to stand out too" {
  bumps = flat_top(8, 1) + flat_top(8, 2)
  expect best_delay(bumps, wanted) == :out_of_reach

  peak = strong(12, 4, 0.6)
  expect best_delay(bumps + with_neighbors(peak), wanted) == :found(peak)
}

test "being too weak takes enough pairs at or beyond max_delay, on each side" {
  side = each(-1, 1)
  others = [weak(0, 1), weak(-100 * side, 4)]
  far = weak(100 * side, 4)
  enough = each(far, weak(104 * side, 8), Point { ..far, correlation: none, strength: none })
  expect best_delay(others + [enough], wanted) == :too_weak

  lacking = each(Point { ..far, pairs: 9 }, weak(99 * side, 1))
  expect best_delay(others + [lacking], wanted) == :too_few_pairs
}
