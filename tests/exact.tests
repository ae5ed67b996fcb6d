import lags { Correlator, ExactSums, Settings }
import ./direct { Samples }

const exact_to_four = Settings { max_delay: 30, delays_per_level: 4 }

test "a missing sample costs only the pairs that it's in" {
  var correlator = Correlator.new(exact_to_four)
  correlator.add(1, 10)
  correlator.add(none, 20)
  correlator.add(3, none)
  correlator.add(4, 40)

  expect correlator.exact_sums(0) == ExactSums { pairs: 2, products: 1 * 10 + 4 * 40 }
  expect correlator.exact_sums(1) == ExactSums { pairs: 2, products: 1 * 20 + 3 * 40 }
  expect correlator.exact_sums(2) == ExactSums { pairs: 0, products: 0 }
  expect correlator.exact_sums(-1) == ExactSums { pairs: 1, products: 3 * 20 }
  expect correlator.exact_sums(-2) == ExactSums { pairs: 2, products: 3 * 10 + 4 * 20 }
}

test "there are no exact sums beyond the finest level" {
  expect Correlator.new(exact_to_four).exact_sums(each(5, -5, Int.min_value(), Int.max_value()))
    is none
}

test "sums stay exact beyond 64 bits" {
  var correlator = Correlator.new(exact_to_four)
  for _ in 0..8 { correlator.add(-0x8000_0000, -0x8000_0000) }
  expect correlator.exact_sums(0) == ExactSums { pairs: 8, products: i128(1) << 65 }
}

test "the finest level matches a direct calculation after every sample" (samples: List<Samples>) {
  var correlator = Correlator.new(exact_to_four)
  for at, next in samples {
    correlator.add(next.first, next.second)
    for delay in -4..=4 {
      pairs = direct.pairs_at(samples[..at + 1], delay)
      expected = ExactSums { pairs: pairs.size, products: direct.product_sum(pairs) }
      expect correlator.exact_sums(delay) == expected
    }
  }
}
