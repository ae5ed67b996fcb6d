import random
import ./stream { skip_to }

test "a full correlator refuses a sample, and stays as it was" {
  var correlator = Correlator.new(Settings { max_delay: 3_600_000 })
  capacity = 1 << 46
  skip_to(edit correlator.first, capacity - 1)
  skip_to(edit correlator.second, capacity - 1)
  correlator.add(2, 3)

  expect correlator.add(5, 7) fails Full { capacity: 0x4000_0000_0000 }
  expect correlator.exact_sums(0) == ExactSums { pairs: 1, products: 6 }
}

test "a full autocorrelator refuses a sample, and stays as it was" {
  var correlator = Autocorrelator.new(Settings { max_delay: 1 << 32 })
  skip_to(edit correlator.samples, correlator.samples.capacity - 1)
  correlator.add(3)

  expect correlator.add(5) fails Full { .. }
  expect correlator.exact_sums(0) == ExactSums { pairs: 1, products: 9 }
}

test "with no gaps, the forgetting time is the one that the curve alone gives" (seed: u32) {
  var rng = random.new(seed), sample: i32 = 0
  wanted = Settings {
    max_delay: rng.between(1, 100),
    delays_per_level: rng.between(4, 9),
    min_pairs: rng.between(2, 20),
  }

  // A stream that seldom changes is constant over some delays' pairs, and not over others'.
  change = [1.0, 0.1, 0.01][rng.below(3)]
  var correlator = Autocorrelator.new(wanted)
  for _ in 0..rng.below(300) {
    if rng.chance(change) { sample += i32(rng.between(-9, 9)) }
    correlator.add(sample)
  }

  expect correlator.forgetting_time() == forgetting.forgetting_time(correlator.curve(), wanted)
}
