import random
import ./stream { skip_to }
import ./tests/plain_echoes { expected_answer }

test "a full correlator refuses a sample, and stays as it was" {
  var correlator = Correlator.new(Settings { max_delay: 3_600_000 })
  capacity = 1 << 36
  skip_to(edit correlator.first, capacity - 1)
  skip_to(edit correlator.second, capacity - 1)
  correlator.add(2, 3)

  expect correlator.add(5, 7) fails Full { capacity: 0x10_0000_0000 }
  expect correlator.exact_sums(0) == ExactSums { pairs: 1, products: 6 }
}

test "a full autocorrelator refuses a sample, and stays as it was" {
  var correlator = Autocorrelator.new(Settings { max_delay: 1 << 32 })
  skip_to(edit correlator.samples, correlator.samples.capacity - 1)
  correlator.add(3)

  expect correlator.add(5) fails Full { .. }
  expect correlator.exact_sums(0) == ExactSums { pairs: 1, products: 9 }
}

test "with no gaps, the forgetting time is the one that the curve alone gives" (seed: u32) {
  var rng = random.new(seed), sample: i32 = 0
  wanted = Settings {
    max_delay: rng.between(1, 100),
    delays_per_level: rng.between(4, 9),
    min_pairs: rng.between(2, 20),
  }

  // A stream that seldom changes is constant over some delays' pairs, and not over others'.
  change = [1.0, 0.1, 0.01][rng.below(3)]
  var correlator = Autocorrelator.new(wanted)
  for _ in 0..rng.below(300) {
    if rng.chance(change) { sample += i32(rng.between(-9, 9)) }
    correlator.add(sample)
  }

  expect correlator.forgetting_time() == forgetting.forgetting_time(correlator.curve(), [], wanted)
}

test "the echoes of drawn streams are those that a plain calculation lists" (seed: u32) {
  set_time_limit(120s)
  var rng = random.new(seed), source = List<Int>()
  wanted = Settings {
    max_delay: rng.between(1, 40),
    delays_per_level: rng.between(4, 12),
    min_pairs: rng.between(2, 20),
    min_strength: [0.0, 0.2, 0.5][rng.below(3)],
  }

  // A source that repeats gives ties, and one that's held for a while gives wide peaks.
  period = [1000, rng.between(2, 12)][rng.below(2)]
  change = [1.0, 0.3, 0.1][rng.below(3)]
  missing = [0.0, 0.0, 0.3][rng.below(3)]
  paths = List.filled_by(3, _ => (rng.between(-2, 2), rng.below(40)))
  var one = Autocorrelator.new(wanted), two = Correlator.new(wanted), held = 0
  for at in 0..rng.between(40, 500) {
    if rng.chance(change) { held = rng.between(-9, 9) }
    source.push(if at < period { held } else { source[at - period] })
    if at < 40 { continue }
    mixed = i32(paths.sum(((gain, delay)) => gain * source[at - delay]))
    second: i32? = if rng.chance(missing) { none } else { mixed }
    one.add(second)
    two.add(i32(source[at - 15]), second)
  }

  named: Point? = if two.best_delay() is :found(point) { point } else { none }
  expect two.echoes() == expected_answer(two.all_points(), named, wanted, is_one_stream: false)
  expect one.echoes() == expected_answer(one.all_points(), none, wanted, is_one_stream: true)

  for answer in [one.echoes(), two.echoes()] {
    :found(listed) = answer else continue
    for echo in listed {
      expect (echo.estimate - F64(echo.point.delay)).abs() <= F64(echo.point.resolution) / 2.0
    }
  }
}
