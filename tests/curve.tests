import lags { Correlator }
import ./direct { Samples }

fn fed(samples: [Samples]) -> Correlator {
  var correlator = Correlator.new(4)
  for next in samples { correlator.add(next.first, next.second) }
  correlator
}

fn correlation_at(correlator: Correlator, delay: Int) -> F64? {
  try correlator.curve().first_where(point => point.delay == delay)?.correlation
}

test "the curve is Pearson's correlation of the pairs that are present" (samples: List<Samples>) {
  for point in fed(samples).curve() {
    pairs = direct.pairs_at(samples, point.delay)
    expect point.pairs == pairs.size
    expect direct.agree(point.correlation, direct.pearson(pairs))
    if point.correlation is some(correlation) { expect -1.0 <= correlation <= 1.0 }
  }
}

test "a copy correlates at exactly 1 and a mirror image at -1, even on a huge offset" {
  sign = each(1, -1)
  offset = each(0, 2_147_483_000, -2_147_483_000)
  wiggle = [0, 1, 1, 0, 1, 0, 0, 0, 1, 1, 1, 0, 1, 0]
  var correlator = Correlator.new(4)
  for at in 3..wiggle.size {
    correlator.add(i32(offset + wiggle[at]), i32(offset + sign * wiggle[at - 3]))
  }

  expect correlation_at(correlator, 3) == F64(sign)
}

test "a constant stream has no defined correlation" (constant: i32, samples: List<Samples>) {
  flat_first = samples.map(next => Samples { ..next, first: next.first.map(_ => constant) })
  flat_second = samples.map(next => Samples { ..next, second: next.second.map(_ => constant) })
  expect fed(flat_first).curve().all(point => point.correlation is none)
  expect fed(flat_second).curve().all(point => point.correlation is none)
}

test "an empty curve has every delay in order, and no correlations" {
  curve = fed([]).curve()
  expect curve.map(point => point.delay) == [-4, -3, -2, -1, 0, 1, 2, 3, 4]
  expect curve.all(point => point.pairs == 0 and point.correlation is none)
}
