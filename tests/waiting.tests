// Streams are only too weak once every delay that was asked for has had its chance.

import lags { Correlator, Settings }
import random
import ./feeding { fed_two }
import ./signals { even_noise }

test "an exact copy has too few pairs until its delay is found" {
  source = even_noise(1, 11_900)
  early = fed_two(source[900..], source[..9000])
  expect early.echoes() == :found([])
  expect early.best_delay() == :too_few_pairs
  expect fed_two(source[900..], source[..11_000]).best_delay() is :found(point)
    and point.delay == 896
}

test "unrelated streams are too weak as soon as max_delay has enough pairs" {
  (first, second) = (even_noise(1, 10_624), even_noise(777, 10_624))
  expect fed_two(first[..10_623], second).best_delay() == :too_few_pairs
  expect fed_two(first, second).best_delay() == :too_weak
}

test "an early list of echoes isn't held back with the best delay" {
  source = even_noise(1, 2005)
  correlator = fed_two(source[5..], source.map(sample => -sample))
  expect correlator.echoes() is :found([echo])
    and echo.point.delay == 5
    and echo.point.strength == -1.0
  expect correlator.best_delay() == :too_few_pairs
}

test "an exact copy within max_delay is never too weak, however early it's asked about" (
  seed: u32,
) {
  set_time_limit(120s)
  var rng = random.new(seed)

  // An echo that's halfway between two steps still clears this by five standard deviations.
  settings = Settings {
    max_delay: rng.between(1, 30),
    delays_per_level: rng.between(4, 9),
    min_strength: 0.15,
  }

  delay = rng.between(-settings.max_delay, settings.max_delay)
  source = even_noise(rng.between(1, 1 << 30), 1500)
  var correlator = Correlator.new(settings)
  for at in 0..1400 {
    correlator.add(source[at + max(delay, 0)], source[at + max(-delay, 0)])
    if rng.chance(0.01) { expect correlator.best_delay() != :too_weak }
  }

  expect correlator.best_delay() is :found(_) | :out_of_reach
}
