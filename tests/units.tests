// A correlation doesn't depend on the samples' units, however small their numbers are.

import lags { Correlator, Point, Settings }
import random
import ./feeding { fed_one_with_gaps }
import ./signals { draws, slow, with_gaps }

fn is_near(point: Point, expected: F64) -> Bool {
  point.correlation is some(correlation) and (correlation - expected).abs() <= 0.001
}

test "blocks that average a third of a count have the right correlation" {
  counts = List.filled_by(8000, at => i32(at % 8 == 1))
  samples = with_gaps(counts, at => at % 4 == 0)
  curve = fed_one_with_gaps(samples, Settings { max_delay: 64 }).curve()
  expect curve.first_where(point => point.delay == 40) is some(found)
    and (found.resolution, found.pairs) == (4, 1990)
    and is_near(found, 0.2)
}

test "a counter that misses every fourth sample has the right curve and corrected time" {
  rate = slow(1, 200_000, window: 160)
  luck = draws(777, rate.size)
  counts = List.filled_by(rate.size, at => i32(rate[at] > 0 and luck[at] % 5 == 0))
  correlator = fed_one_with_gaps(with_gaps(counts, at => at % 4 == 0))
  expect correlator.curve().any(point => point.delay == 36 and is_near(point, 0.062))
  expect correlator.corrected_forgetting_time(0.2828) is :corrected(:found(crossing))
    and (crossing.time.to_fixed(1)[..], crossing.after, crossing.by) == ("61.8", 60, 64)
}

test "multiplying the samples never moves a correlation by more than 0.001" (seed: u32) {
  var rng = random.new(seed)
  settings = Settings { max_delay: rng.between(1, 400), delays_per_level: rng.between(4, 9) }
  factors = List.filled_by(2, _ => i32([1, 3, 1000, 0x7fff_ffff][rng.below(4)]))
  missing = List.filled_by(2, _ => [0.0, 0.01, 0.25, 0.8][rng.below(4)])

  // The rarer the counts, the more a block's rounding matters.
  rate = [0.01, 0.1, 0.5][rng.below(3)]
  var small = Correlator.new(settings), large = Correlator.new(settings)
  for _ in 0..rng.below(1 << rng.between(4, 10)) {
    counts: List<i32?> = missing.map(share => {
      if rng.chance(share) { none } else { some(i32(rng.chance(rate))) }
    })

    small.add(counts[0], counts[1])
    large.add(
      counts[0].map(count => count * factors[0]),
      counts[1].map(count => count * factors[1]),
    )
  }

  scaled = large.curve()
  for at, point in small.curve() {
    expect match scaled[at].correlation {
      some(correlation) => is_near(point, correlation)
      none => point.correlation is none
    }
  }
}
