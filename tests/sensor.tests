import lags { Autocorrelator, ForgettingTime, Noise, Point, Settings }
import random
import ./direct { Samples }
import ./feeding { fed_one, fed_one_with_gaps }
import ./plain_forgetting { expect_direct_time }
import ./signals { drifting, even_noise, noisy, with_gaps }

fn alternating(low: i32, high: i32) -> List<i32> {
  List.filled_by(1000, at => if at % 2 == 0 { low } else { high })
}

fn corrected_points(correlator: Autocorrelator, noise: Noise) -> List<Point> {
  :corrected(points) = correlator.corrected_curve(noise) else panic("it isn't all noise")
  points
}

fn corrected_time(correlator: Autocorrelator, noise: Noise) -> ForgettingTime {
  :corrected(time) = correlator.corrected_forgetting_time(noise) else panic("it isn't all noise")
  time
}

fn shown(answer: ForgettingTime) -> Text? {
  :found(crossing) = answer else return none
  "{crossing.time.to_fixed(3)}, between {crossing.after} and {crossing.by}"
}

// A point's resolution, pairs, correlation and strength.
fn entry(points: [Point], delay: Int) -> Text? {
  point = try points.first_where(point => point.delay == delay)
  correlation = (try point.correlation).to_fixed(3)
  "{point.resolution}, {point.pairs}, {correlation}, {(try point.strength).to_fixed(3)}"
}

test "noise as strong as the signal is taken out of the curve" {
  correlator = fed_one(noisy(16, 4))
  points = corrected_points(correlator, 2310.0)
  expect points[0].correlation == 1.0
  expect entry(points, 1) == "1, 19999, 0.908, 0.483"
  expect entry(correlator.curve(), 1) == "1, 19999, 0.483, 0.483"
}

test "a coarser level's correlations are corrected too" {
  expect entry(corrected_points(fed_one(noisy(100, 15)), 8600.0), 64) == "4, 4984, 0.353, 0.249"
}

test "noise as strong as the signal is taken out of the forgetting time" {
  correlator = fed_one(noisy(16, 4))
  expect shown(corrected_time(correlator, 2310.0)) == "10.995, between 10 and 11"
  expect shown(correlator.forgetting_time()) == "4.859, between 4 and 5"
}

test "stronger noise hides a time that a coarser level finds" {
  correlator = fed_one(noisy(100, 15))
  expect shown(corrected_time(correlator, 8600.0)) == "62.838, between 60 and 64"
  expect shown(correlator.forgetting_time()) == "0.957, between 0 and 1"
}

test "missing samples are left out of the variance" {
  correlator = fed_one_with_gaps(with_gaps(noisy(16, 4), at => at % 7 == 0))
  expect shown(corrected_time(correlator, 2310.0)) == "10.887, between 10 and 11"
}

test "a corrected time can be too long to see" {
  correlator = fed_one(noisy(100, 15), Settings { max_delay: 20 })
  expect corrected_time(correlator, 8600.0) == :longer_than(22)
  expect shown(correlator.forgetting_time()) == "0.957, between 0 and 1"
}

test "a constant or short stream has no corrected time" {
  expect corrected_time(fed_one(List.filled(1000, i32(7))), 5.0) == :constant
  expect corrected_time(fed_one([]), 5.0) == :too_few_pairs
  expect corrected_time(fed_one(noisy(16, 4)[..100]), 1000.0) == :too_few_pairs
}

test "no noise, or the least there can be, gives the plain answers" {
  correlator = fed_one(noisy(16, 4))
  noise: Noise = each(0.0, -0.0, F64.from_bits(1))
  expect correlator.corrected_curve(noise) == :corrected(correlator.curve())
  expect correlator.corrected_forgetting_time(noise) == :corrected(correlator.forgetting_time())
}

test "a stream that varies no more than its noise is all noise" {
  (samples, noise) = each(
    (alternating(0, 2), 1.0),
    (noisy(16, 4), 4000.0),
    (noisy(16, 4), F64.max_value()),
    (copy alternating(0, 2)[..2], 1.0),
  )
  correlator = fed_one(samples)
  expect correlator.corrected_curve(noise) == :all_noise
  expect correlator.corrected_forgetting_time(noise) == :all_noise
}

test "pure noise gets a corrected time if it happens to vary more than its figure" {
  expect fed_one(even_noise(2, 20_000)).corrected_forgetting_time(577.6) == :all_noise

  correlator = fed_one(even_noise(3, 20_000))
  expect corrected_time(correlator, 577.6) is :found(crossing)
    and (crossing.time.to_fixed(2)[..], crossing.after, crossing.by) == ("1.45", 1, 2)
  expect correlator.corrected_forgetting_time(1.02 * 577.6) == :all_noise
}

test "all noise begins exactly at the variance, however large the samples are" {
  top = i32.max_value()
  (low, high) = each((i32(0), i32(2)), (top - 2, top), (i32.min_value(), top))
  correlator = fed_one(alternating(low, high))
  deviation = (F64(high) - F64(low)) / 2.0
  expect correlator.corrected_curve(deviation) == :all_noise
  expect correlator.corrected_curve(deviation.nextafter(0.0)) is :corrected(_)
}

test "an empty or constant stream gives the plain answers" {
  correlator = fed_one(List.filled(each(0, 1, 1000), i32(7)))
  noise: Noise = each(0.0, 5.0, F64.max_value())
  expect correlator.corrected_curve(noise) == :corrected(correlator.curve())
  expect correlator.corrected_forgetting_time(noise) == :corrected(correlator.forgetting_time())
}

test "too high a figure doesn't put a correlation past -1 or 1" {
  points = corrected_points(fed_one(alternating(0, 2)), 0.5)
  expect points[1].correlation == -1.0 and points[2].correlation == 1.0
}

test "with too high a figure, the time still follows the corrected curve" {
  // The straight line goes from 1 to -1, and not to -4/3.
  expect shown(corrected_time(fed_one(alternating(0, 2)), 0.5)) == "0.316, between 0 and 1"
}

test "a noise is any finite number from 0 up" {
  expect Noise.of(each(-1e-300, F64.infinity(), F64.nan())) is none
}

fn expect_direct_answers(correlator: Autocorrelator, stream: [i32?], noise: Noise) {
  if 0.0 < direct.variance(stream) <= noise * noise {
    expect correlator.corrected_curve(noise) == :all_noise
    expect correlator.corrected_forgetting_time(noise) == :all_noise
    return
  }

  plain = correlator.curve()
  points = corrected_points(correlator, noise)
  expect points.size == plain.size and points[0] == plain[0]
  for at in 1..points.size {
    expected = plain[at].correlation.map(measured => direct.without_noise(measured, stream, noise))
    expect direct.agree(points[at].correlation, expected)
    expect Point { ..points[at], correlation: plain[at].correlation } == plain[at]
  }

  time = corrected_time(correlator, noise)
  samples = stream.map(sample => Samples { first: sample, second: sample })
  expect_direct_time(time, samples, correlator.settings.min_pairs, noise)
  if time is :found(crossing) {
    expect correlator.forgetting_time() is :found(measured) and measured.by <= crossing.by
  }
}

test "at any time and with any noise, the answers are a direct calculation's" (seed: u32) {
  set_time_limit(120s)
  settings = Settings { max_delay: 20, delays_per_level: 4, min_pairs: 12 }
  var correlator = Autocorrelator.new(settings), rng = random.new(seed), stream = List<i32?>()
  present = [1.0, 0.5, 0.2, 0.1][rng.below(4)]
  loudness = [0, 500, 3000][rng.below(3)]
  for signal in drifting(seed, 300, F64(rng.between(1, 60))) {
    sample = i32(signal + rng.between(-loudness, loudness))
    kept: i32? = if rng.chance(present) { sample } else { none }
    stream.push(kept)
    correlator.add(kept)
    if rng.chance(0.02) {
      expect_direct_answers(correlator, stream, 1.2 * rng.float() * direct.variance(stream).sqrt())
    }
  }
}
