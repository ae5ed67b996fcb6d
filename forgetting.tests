// Curves that are made by hand, so that each crossing can be worked out exactly.

import ./curve { Correlation, Resolution }

const wanted = Settings { max_delay: 100, min_pairs: 10 }

fn point(delay: Int, resolution: Resolution, correlation: F64?, pairs: Int = 10) -> Point {
  Point { delay, resolution, pairs, correlation, strength: correlation.map(_ => 1.0) }
}

fn expect_crossing(points: [Point], after: Int, by: Int, time: F64) {
  expect forgetting_time(points, [], wanted) is :found(crossing)
    and (crossing.after, crossing.by) == (after, by)
    and (crossing.time - time).abs() < 1e-12
}

test "a stream has forgotten at exactly 1/e, and not just above it" {
  level = (-1.0).exp()
  expect forgetting_time([point(3, 1, level)], [], wanted)
    == :found(Crossing { time: 3.0, after: 0, by: 3 })
  expect forgetting_time([point(3, 1, level.nextafter(1.0))], [], wanted) == :longer_than(3)
}

test "the straight line starts from the correlation before it, at any resolution" {
  resolution: Resolution = each(1, 2, 64)
  level = (-1.0).exp()
  points = [
    point(4 * resolution, resolution, level + 0.3),
    point(5 * resolution, resolution, level + 0.1),
    point(6 * resolution, resolution, level - 0.3),
    point(7 * resolution, resolution, -1.0),
  ]

  expect_crossing(points, 5 * resolution, 6 * resolution, 5.25 * F64(resolution))
}

test "the straight line goes across delays that have too few pairs or no correlation" {
  level = (-1.0).exp()
  passed_over = each(point(3, 1, 0.0, pairs: 9), point(3, 1, 0.9, pairs: 9), point(3, 1, none))
  points = [point(2, 1, level + 0.3), passed_over, point(6, 2, level - 0.1)]
  expect_crossing(points, 2, 6, 5.0)
  expect forgetting_time(points[..2], [], wanted) == :longer_than(2)
}

test "a delay is judged by its finest point that has enough pairs and a correlation" {
  level = (-1.0).exp()
  passed_over = each(point(8, 1, 0.9, pairs: 9), point(8, 1, none))
  points = [
    point(4, 1, level + 0.3),
    passed_over,
    point(4, 2, 0.0),
    point(8, 2, level - 0.1),
    point(4, 4, 0.9),
    point(8, 4, 0.9),
  ]

  expect_crossing(points, 4, 8, 7.0)
  expect_crossing(points.reversed(), 4, 8, 7.0)
}

test "no level judges a delay at which the curve has no pairs" {
  shown: List<Point> = [point(2, 1, 0.9), point(4, 1, none, pairs: 0)]
  points = shown + [point(4, 2, 0.0)]
  expect forgetting_time(points, shown, wanted) == :longer_than(2)
  expect forgetting_time(points, shown[..1], wanted) is :found(crossing) and crossing.by == 4
}

test "with no point before the crossing, the straight line starts from 1 at delay 0" {
  points = [point(0, 1, 1.0), point(1, 1, none, pairs: 0), point(2, 1, 0.0)]
  expect_crossing(points, 0, 2, 2.0 * (1.0 - (-1.0).exp()))
}

test "the time is never outside its crossing" (
  start: u32,
  span: u32,
  a: Correlation,
  b: Correlation,
) {
  level = (-1.0).exp()
  above = each(max(a, level.nextafter(1.0)), level.nextafter(1.0), 1.0)
  below = each(min(b, level), level, -1.0)
  after = Int(start) + 1
  by = after + span + 1
  expect forgetting_time([point(after, 1, above), point(by, 1, below)], [], wanted)
      is :found(crossing)
    and F64(after) <= crossing.time <= F64(by)
}
