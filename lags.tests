import ./stream { skip_to }

test "a full correlator refuses a sample, and stays as it was" {
  var correlator = Correlator.new(Settings { max_delay: 3_600_000 })
  capacity = 1 << 46
  skip_to(edit correlator.first, capacity - 1)
  skip_to(edit correlator.second, capacity - 1)
  correlator.add(2, 3)

  expect correlator.add(5, 7) fails Full { capacity: 0x4000_0000_0000 }
  expect correlator.exact_sums(0) == ExactSums { pairs: 1, products: 6 }
}

test "a full autocorrelator refuses a sample, and stays as it was" {
  var correlator = Autocorrelator.new(Settings { max_delay: 1 << 32 })
  skip_to(edit correlator.samples, correlator.samples.capacity - 1)
  correlator.add(3)

  expect correlator.add(5) fails Full { .. }
  expect correlator.exact_sums(0) == ExactSums { pairs: 1, products: 9 }
}
