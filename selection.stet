// Chooses which points a curve shows, since the levels overlap.

import ./curve { Point }

// Keeps each of `measure`'s delays at just the finest level that reaches it.
pub fn sharpest(points: [Point]) -> List<Point> {
  claim every point in result {
    any given in points { identical(given, point) }
  }

  claim is_in_order(result)

  var kept = List<Point>()
  for point in points {
    if kept.last() is some(last) and point.delay <= last.delay { continue }
    kept.push(point)
  }

  kept
}

pub spec fn is_in_order(points: [Point]) -> Bool {
  every later in 0..points.size {
    every earlier in 0..later { points[earlier].delay < points[later].delay }
  }
}
