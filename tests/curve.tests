import lags { Autocorrelator, Correlator, DelaysPerLevel, MaxDelay, Point, Settings }
import random
import ./direct { Samples }
import ./feeding { fed_one_with_gaps, fed_two_with_gaps }

const four_per_level = Settings { max_delay: 20, delays_per_level: 4 }

fn curve_of(samples: [Samples], settings: Settings = four_per_level) -> List<Point> {
  (first, second) = (samples.map(both => both.first), samples.map(both => both.second))
  fed_two_with_gaps(first, second, settings).curve()
}

fn correlation_at(correlator: Correlator, delay: Int) -> F64? {
  try correlator.curve().first_where(point => point.delay == delay)?.correlation
}

fn expect_direct_curve(samples: [Samples], settings: Settings = four_per_level) {
  for point in curve_of(samples, settings) {
    expected = direct.expected(samples, point.delay, point.resolution)
    expect point.pairs == expected.pairs
    expect direct.agree(point.correlation, expected.correlation)
    expect direct.agree(point.strength, expected.strength)
    if direct.is_from_gaps(samples, point.delay, point.resolution) is some(is_from_gaps) {
      expect point.is_from_gaps == is_from_gaps
    }

    if point.correlation is some(correlation) and point.strength is some(strength) {
      expect correlation.abs() <= strength.abs() <= 1.0
    }
  }
}

test "every level matches a direct calculation" (samples: List<Samples>) {
  expect_direct_curve(samples)
}

test "every level matches a direct calculation on longer streams with gaps" (seed: u32) {
  var rng = random.new(seed)
  missing = [0.0, 0.02, 0.5, 0.9][rng.below(4)]
  limit = [1, 1000, 0x8000_0000][rng.below(3)]
  var samples = List<Samples>()
  for _ in 0..rng.between(50, 150) {
    samples.push(Samples {
      first: if rng.chance(missing) { none } else { i32(rng.below(2 * limit) - limit) },
      second: if rng.chance(missing) { none } else { i32(rng.below(2 * limit) - limit) },
    })
  }

  expect_direct_curve(samples)
}

test "every level matches a direct calculation for other settings, as gaps come and go" (
  seed: u32,
) {
  set_time_limit(120s)
  var rng = random.new(seed), samples = List<Samples>()
  for _ in 0..rng.between(2, 6) {
    (first_share, second_share) =
      ([1.0, 0.5, 0.05, 0.0][rng.below(4)], [1.0, 0.5, 0.05, 0.0][rng.below(4)])
    for _ in 0..rng.below(50) {
      samples.push(Samples {
        first: if rng.chance(first_share) { i32.wrap(rng.next()) } else { none },
        second: if rng.chance(second_share) { i32.wrap(rng.next()) } else { none },
      })
    }
  }

  expect_direct_curve(samples, Settings {
    max_delay: rng.between(1, 60),
    delays_per_level: rng.between(4, 9),
  })
}

test "one stream gives what two copies of it do" (samples: List<i32?>) {
  one = fed_one_with_gaps(samples, four_per_level)
  two = fed_two_with_gaps(samples, samples, four_per_level)
  expect one.curve() == two.curve().filter(point => point.delay >= 0)
  for delay in -5..=5 { expect one.exact_sums(delay) == two.exact_sums(delay) }
}

test "samples that cancel in every block correlate at 0 there, and aren't called constant" {
  samples = List.filled_by(100, at => Samples { first: i32(at % 2), second: i32(at % 2) })
  for point in curve_of(samples) {
    if point.resolution > 1 { expect point.correlation == 0.0 and point.strength == 0.0 }
  }
}

test "a copy correlates at exactly 1 and a mirror image at -1, even on a huge offset" {
  sign = each(1, -1)
  offset = each(0, 2_147_483_000, -2_147_483_000)
  wiggle = [0, 1, 1, 0, 1, 0, 0, 0, 1, 1, 1, 0, 1, 0]
  var correlator = Correlator.new(four_per_level)
  for at in 3..wiggle.size {
    correlator.add(i32(offset + wiggle[at]), i32(offset + sign * wiggle[at - 3]))
  }

  expect correlation_at(correlator, 3) == F64(sign)
}

test "a constant stream has no defined correlation" (constant: i32, samples: List<Samples>) {
  flat_first = samples.map(next => Samples { ..next, first: next.first.map(_ => constant) })
  flat_second = samples.map(next => Samples { ..next, second: next.second.map(_ => constant) })
  for point in curve_of(flat_first) + curve_of(flat_second) {
    expect point.correlation is none and point.strength is none
  }
}

test "an empty curve has every delay in order, and no correlations" {
  curve = curve_of([])
  expect curve.map(point => point.delay)
    == [-32, -24, -16, -12, -8, -6, -4, -3, -2, -1, 0, 1, 2, 3, 4, 6, 8, 12, 16, 24, 32]
  expect curve[10..].map(point => point.resolution) == [1, 1, 1, 1, 1, 2, 2, 4, 4, 8, 8]
  expect curve.all(point => point.pairs == 0 and point.correlation is none)
}

test "the curve goes one step past max_delay, in logarithmically many points" {
  max_delay: MaxDelay = each(1, 3, 4, 15, 16, 17, 1000, 3_600_000, 1 << 32)
  delays_per_level: DelaysPerLevel = each(4, 5, 16)
  curve = Correlator.new(Settings { max_delay, delays_per_level }).curve()

  last = curve[curve.size - 1]
  expect last.delay == max_delay.round_up(last.resolution) + last.resolution
  expect curve.size <= (delays_per_level + 1) * (max_delay.bit_width() + 1)
  for at in 1..curve.size {
    expect 0
      < curve[at].delay - curve[at - 1].delay
      <= max(curve[at].resolution, curve[at - 1].resolution)
  }
}

fn expect_finest_delays(max_delay: MaxDelay, delays_per_level: DelaysPerLevel) {
  var expected: List<(Int, Int)> = [(0, 1)], delay = 0, resolution = 1
  while delay - resolution < max_delay {
    if delay == delays_per_level * resolution { resolution *= 2 }
    delay = (delay + 1).round_up(resolution)
    expected.push((delay, resolution))
  }

  settings = Settings { max_delay, delays_per_level }
  var one = Autocorrelator.new(settings), two = Correlator.new(settings)
  for at in 0..each(0, 100) {
    one.add(i32(at * at % 7))
    two.add(i32(at * at % 7), i32(at % 5))
  }

  behind = expected[1..].reversed().map(place => (-place.0, place.1))
  expect one.curve().map(point => (point.delay, Int(point.resolution))) == expected
  expect two.curve().map(point => (point.delay, Int(point.resolution))) == behind + expected
}

test "each delay of the curve comes from the finest level that reaches it" {
  expect_finest_delays(each(1, 4, 17, 1000, 3_600_000, 1 << 32), each(4, 5, 16))
}

test "the curve has the right delays on both sides of each max_delay that adds a level" {
  expect_finest_delays(each(1..=40), each(4..=9))
}
