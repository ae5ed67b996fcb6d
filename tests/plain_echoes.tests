// The list of echoes, worked out slowly from the rules' words. It shares no code with the package.

import lags { Echo, Echoes, Point, Settings }

data Candidate { echo: Echo, sign: F64, height: F64, span: List<Int> }

fn candidate(point: Point, points: [Point], settings: Settings) -> Candidate? {
  sign = if (try point.strength) < 0.0 { -1.0 } else { 1.0 }
  strength = sign * (try point.strength)
  own = sign * (try point.correlation)
  if point.pairs < settings.min_pairs or strength < settings.min_strength { return none }
  if point.is_from_gaps { return none }

  step = point.resolution
  level = points.filter(other => other.resolution == step and other.pairs >= settings.min_pairs)
  earlier = sign * (try level.first_where(other => other.delay == point.delay - step)?.correlation)
  later = sign * (try level.first_where(other => other.delay == point.delay + step)?.correlation)
  if earlier > own or later > own { return none }

  margin = 5.0 * (1.0 - strength * strength) / F64(point.pairs).sqrt()
  lows = level.filter_map(other => {
    drop = strength - sign * (try other.strength)
    if drop > 0.0 and drop >= margin { other.delay } else { none }
  })

  from = try lows.filter(delay => delay < point.delay).max()
  to = try lows.filter(delay => delay > point.delay).min()
  shift = if earlier == own and later == own {
    0.0
  } else {
    F64(step) * (later - earlier) / (2.0 * (own - min(earlier, later)))
  }

  echo = Echo { point, estimate: F64(point.delay) + shift }
  Candidate { echo, sign, height: own, span: List.filled_by(to - from - 1, at => from + 1 + at) }
}

pub fn expected_answer(
  points: [Point],
  best: Point?,
  settings: Settings,
  is_one_stream: Bool,
) -> Echoes {
  defined = points.filter(point => point.correlation is not none)
  if defined.is_empty() and points.any(point => point.pairs >= 2) { return :constant }
  counted = defined.filter(point => not (is_one_stream and point.delay == 0))
  if counted.all(point => point.pairs < settings.min_pairs) { return :too_few_pairs }
  :found(expected_echoes(points, best, settings))
}

fn expected_echoes(points: [Point], best: Point?, settings: Settings) -> List<Echo> {
  var left = points.filter_map(point => candidate(point, points, settings)), echoes = List<Echo>()
  while not left.is_empty() {
    next = copy left.sorted_by(peak => {
      point = peak.echo.point
      (point != best, -peak.height, point.resolution, point.delay.abs(), point.delay < 0)
    })[0]

    echoes.push(next.echo)
    left.retain(peak => {
      peak.sign != next.sign
        or not (peak.span.has(next.echo.point.delay) or next.span.has(peak.echo.point.delay))
    })
  }

  echoes.sorted_by(echo => (echo.point.delay, echo.point.resolution))
}
