// Decides at which delay two streams agree best, or why none can be named.

import ./curve { Point, is_trusted, is_trusted_spec, shows_constant, shows_constant_spec }
import ./peak_rules {
  is_upright_peak, qualifies, qualifies_spec, stands_out, stands_out_spec, tops_neighbors,
  tops_neighbors_spec,
}
import ./settings { Settings }

pub type BestDelay =
  | found(Point)
  // A stream never changes where it has partners, so no correlation is defined.
  | constant
  // No delay that has a correlation has min_pairs pairs, or none is strong enough so far, and
  // max_delay hasn't been reached with min_pairs pairs, both ways.
  | too_few_pairs
  // No delay that has min_pairs pairs reaches min_strength, unless by gaps.
  | too_weak
  // The best lies at the edge of the delays that have min_pairs pairs, on a slope, or where the
  // curve is too flat, so the real peak may be elsewhere. It takes more samples or a longer
  // max_delay to tell.
  | out_of_reach

pub fn best_delay(points: [Point], settings: Settings) -> BestDelay {
  claim terminates
  claim is_best_delay(result, points, settings)

  // The proof that the best delay is among the echoes needs this.
  claim if result is :found(best) { is_upright_peak(best, points, settings) }

  // However far the search climbs, it never wanders off to another peak.
  claim if result is :found(best) {
    highest_spec(points, settings) is some(top)
      and (best.delay - top.delay).abs() <= 2 * (best.resolution - top.resolution)
  }

  var best = highest(points, settings) else return why_none_qualifies(points, settings)

  // A point that's missing a neighbor, or has a higher one, may only be on the way up to the peak,
  // and one that doesn't stand out may only be a bump of noise. The level above sees further, so
  // it's asked where the peak is.
  while not (tops_neighbors(best, points, settings) and stands_out(best, points, settings)) {
    decreases Int.max_value() - best.resolution

    // The prover can find this by itself, but only by a long search.
    invariant qualifies_spec(best, settings) and any point in points { identical(point, best) }
    invariant highest_spec(points, settings) is some(top)
      and identical(settled(top, points, settings), settled(best, points, settings))
      and (best.delay - top.delay).abs() <= 2 * (best.resolution - top.resolution)

    nearby = points.filter(point => is_just_above(point, best))
    best = highest(nearby, settings) else return :out_of_reach
  }

  :found(best)
}

// Strength decides whether a point counts, and correlation decides among those that do. Strength
// couldn't do both: averaging hides noise, so a coarse point near a peak would beat the peak.
fn highest(points: [Point], settings: Settings) -> Point? {
  claim identical(result, highest_spec(points, settings))
  claim (result is not none) == any point in points { qualifies_spec(point, settings) }
  claim if result is some(best) {
    qualifies_spec(best, settings) and any point in points { identical(point, best) }
  }

  var best: Point? = none
  for point in points {
    if not qualifies(point, settings) { continue }
    if best is some(leader) and not beats(point, leader) { continue }
    best = point
  }

  best
}

// The qualifying point that no other one beats.
spec fn highest_spec(points: [Point], settings: Settings) -> Point? {
  points.first_where(point => {
    qualifies_spec(point, settings) and every rival in points {
      not (qualifies_spec(rival, settings) and beats_spec(rival, point))
    }
  })
}

// Whether a point is on the next level up from another, and within a step of it.
fn is_just_above(point: Point, below: Point) -> Bool {
  point.resolution == 2 * below.resolution and (point.delay - below.delay).abs() <= point.resolution
}

// A tie goes to the finer point, then to the shorter delay, and then to the positive one.
pub fn beats(a: Point, b: Point) -> Bool {
  claim if a.correlation is not none and b.correlation is not none { result == beats_spec(a, b) }

  if a.correlation is some(mine) and b.correlation is some(theirs) and mine != theirs {
    return mine > theirs
  }

  (a.resolution, a.delay.abs(), b.delay) < (b.resolution, b.delay.abs(), a.delay)
}

pub spec fn beats_spec(a: Point, b: Point) -> Bool {
  mine = a.correlation else return false
  theirs = b.correlation else return true
  if mine != theirs { return mine > theirs }
  if a.resolution != b.resolution { return a.resolution < b.resolution }
  if a.delay.abs() != b.delay.abs() { return a.delay.abs() < b.delay.abs() }
  a.delay > 0 and b.delay < 0
}

fn why_none_qualifies(points: [Point], settings: Settings) -> BestDelay {
  if shows_constant(points) { return :constant }
  can_tell =
    points.any(point => is_trusted(point, settings)) and reaches_max_delay(points, settings)
  if can_tell { :too_weak } else { :too_few_pairs }
}

// Whether each direction has a point at or beyond max_delay with enough pairs.
fn reaches_max_delay(points: [Point], settings: Settings) -> Bool {
  claim result == reaches_max_delay_spec(points, settings)

  ready = points.filter(point => point.pairs >= settings.min_pairs)
  ready.any(point => point.delay >= settings.max_delay)
    and ready.any(point => point.delay <= -settings.max_delay)
}

pub spec fn reaches_max_delay_spec(points: [Point], settings: Settings) -> Bool {
  (any point in points {
    point.delay >= settings.max_delay and point.pairs >= settings.min_pairs
  })
    and any point in points {
      -point.delay >= settings.max_delay and point.pairs >= settings.min_pairs
    }
}

// The whole rule, as README.md and NOTES.md give it. It shares nothing with the code above.
pub spec fn is_best_delay(answer: BestDelay, points: [Point], settings: Settings) -> Bool {
  if highest_spec(points, settings) is some(top) {
    peak = settled(top, points, settings) else return answer is :out_of_reach
    return answer is :found(named) and identical(named, peak)
  }

  if shows_constant_spec(points) { return answer is :constant }
  if not reaches_max_delay_spec(points, settings) { return answer is :too_few_pairs }
  if any point in points { is_trusted_spec(point, settings) } { return answer is :too_weak }
  answer is :too_few_pairs
}

// The point itself if it's a peak, or else the one that takes its place.
spec fn settled(start: Point, points: [Point], settings: Settings) -> Point? {
  decreases Int.max_value() - start.resolution

  if tops_neighbors_spec(start, points, settings) and stands_out_spec(start, points, settings) {
    return start
  }

  step = 2 * start.resolution
  nearby = points.filter(point => {
    point.resolution == step and start.delay - step <= point.delay <= start.delay + step
  })

  settled(try highest_spec(nearby, settings), points, settings)
}
