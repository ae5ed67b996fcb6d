// A correlation doesn't depend on the samples' units, however small their numbers are.

import lags { Autocorrelator, Point, Settings }
import ./signals { draws, slow, with_gaps }

fn fed(samples: [i32?], max_delay: Int) -> Autocorrelator {
  var correlator = Autocorrelator.new(Settings { max_delay })
  for sample in samples { correlator.add(sample) }
  correlator
}

fn is_near(point: Point, expected: F64) -> Bool {
  point.correlation is some(correlation) and (correlation - expected).abs() <= 0.001
}

test "blocks that average a third of a count have the right correlation" {
  counts = List.filled_by(8000, at => i32(at % 8 == 1))
  curve = fed(with_gaps(counts, at => at % 4 == 0), max_delay: 64).curve()
  expect curve.first_where(point => point.delay == 40) is some(found)
    and (found.resolution, found.pairs) == (4, 1990)
    and is_near(found, 0.2)
}

test "a counter that misses every fourth sample has the right curve and corrected time" {
  rate = slow(1, 200_000, window: 160)
  luck = draws(777, rate.size)
  counts = List.filled_by(rate.size, at => i32(rate[at] > 0 and luck[at] % 5 == 0))
  correlator = fed(with_gaps(counts, at => at % 4 == 0), max_delay: 1000)
  expect correlator.curve().any(point => point.delay == 36 and is_near(point, 0.062))
  expect correlator.corrected_forgetting_time(0.2828) is :corrected(:found(crossing))
    and (crossing.time.to_fixed(1)[..], crossing.after, crossing.by) == ("61.8", 60, 64)
}
