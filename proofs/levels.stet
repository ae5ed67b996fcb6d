// Why each level's points are the measured ones, and why none is missing or there twice.

part of levels

// Whether every point is on a finer level than this, or at least a step before this delay.
spec fn stops_short(points: [Point], delay: Int, resolution: Int) -> Bool {
  every point in points {
    point.resolution < resolution
      or (point.resolution == resolution and point.delay + resolution <= delay)
  }
}

proof fn at_lag(point: Point, lag: Int, earlier: [i32?], later: [i32?]) {
  spec width = point.resolution

  require lag >= 0, point.delay == lag * width
  require is_at_lag(point, averages(earlier, width), averages(later, width), lag)

  claim is_measured(point, earlier, later)
}

pub proof fn has_both_ways(behind: [Point], ahead: [Point], all: [Point], level: Int, size: Int) {
  require has_lags(behind, level, 0, size), has_lags(ahead, level, 0, size)
  require every point in behind {
    if point.delay > 0 { has_point(all, -point.delay, point.resolution) }
  }

  require every point in ahead { has_point(all, point.delay, point.resolution) }
  claim has_lags(all, level, 1 - size, size)

  spec width = 1 << level
  prove every lag in 1 - size..size { has_point(all, lag * width, width) }
}
