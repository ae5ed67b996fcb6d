// Points that are made by hand, to reach the ties and edges that real streams seldom do.

import ./curve { Resolution }

const wanted = Settings { max_delay: 100, min_pairs: 10_000, min_strength: 0.5 }

fn top(delay: Int, resolution: Resolution, correlation: F64) -> Point {
  strength = if correlation < 0.0 { -0.9 } else { 0.9 }
  Point { delay, resolution, pairs: 10_000, correlation, strength }
}

// Gives each point two neighbors at 0, so that it's a peak whose span ends a step away.
fn as_peaks(tops: [Point]) -> List<Point> {
  tops.flat_map(center => {
    floor = Point { ..center, correlation: 0.0, strength: 0.0 }
    [-1, 1].map(side => Point { ..floor, delay: center.delay + side * center.resolution })
      + [center]
  })
}

fn listed_of(tops: [Point], first: Point? = none) -> List<Point> {
  list_echoes(as_peaks(each(tops[..], tops.reversed()[..])), first, wanted).map(echo => echo.point)
}

test "of one echo's peaks, the farthest from 0 is listed, or else the finer, whichever spans" {
  sign = each(1.0, -1.0)
  fine = top(each(9, 16, 23), 1, sign * 0.7)
  expect listed_of([fine, top(16, 8, sign * 0.8)]) == [top(16, 8, sign * 0.8)]
  expect listed_of([fine, top(16, 8, sign * each(0.7, 0.6))]) == [fine]
}

test "a flat top is listed at its shorter delay, or else its positive one" {
  (delays, expected): (List<Int>, Int) = each(([-5, -4], -4), ([4, 5], 4), ([-1, 0, 1], 0))
  floor = Point { ..top(0, 1, 0.0), strength: 0.0 }
  points = List.filled_by(13, at => {
    if delays.has(at - 6) { top(at - 6, 1, 0.7) } else { Point { ..floor, delay: at - 6 } }
  })

  expect list_echoes(points, none, wanted) is [echo] and echo.point.delay == expected

  twins = [Point { ..floor, delay: -2 }, top(-1, 1, 0.7), top(0, 1, 0.6), top(1, 1, 0.7)]
  expect list_echoes(twins + [Point { ..floor, delay: 2 }], none, wanted) is [positive]
    and positive.point.delay == 1
}

test "a peak at the very end of another's span is another echo" {
  tops = [top(8, 1, 0.7), top(16, 8, each(0.6, 0.8)), top(24, 1, 0.7)]
  expect listed_of(tops) == tops
}

test "an upright and an inverted peak are two echoes, and the finer comes first at one delay" {
  sign = each(1.0, -1.0)
  tops = [top(16, 1, sign * 0.6), top(16, 8, sign * -0.8)]
  expect listed_of(tops) == tops
}

test "a peak that isn't listed hides no other" {
  (left, wide, right) = (top(12, 1, 0.8), top(16, 8, 0.7), top(20, 1, 0.6))
  expect listed_of([left, wide, right]) == [left, right]
}

test "the best delay is taken first, even where its echo has a higher peak" {
  (higher, best) = (top(15, 1, 0.8), top(16, 8, 0.7))
  expect listed_of([higher, best], first: best) == [best]
}
