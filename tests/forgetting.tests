import lags { Autocorrelator, Settings }
import random
import ./direct { Samples }
import ./feeding { fed_one, fed_one_with_gaps }
import ./plain_forgetting { expect_direct_time }
import ./signals { draws, drifting, noise, slow, with_gaps }

test "a stream's known memory is measured, at any level and with samples missing" {
  memory = each(3.0, 40.0)
  missing = each(0.0, 0.4)
  var correlator = Autocorrelator.new(Settings { max_delay: 1000 }), rng = random.new(1)
  for sample in drifting(2, 60_000, memory) {
    correlator.add(if rng.chance(missing) { none } else { sample })
  }

  expect correlator.forgetting_time() is :found(crossing)
    and (crossing.time / memory - 1.0).abs() < 0.1
    and F64(crossing.after) < crossing.time <= F64(crossing.by)
}

test "a square wave's time is where its triangular curve first falls to 1/e" {
  // The correlation is 1 - delay / 10, and comes back to 1 at every 40. The last few
  // samples give the record its 400th edge.
  wave = List.filled_by(8010, at => i32(at / 20 % 2))
  expect fed_one(wave).forgetting_time() is :found(crossing)
    and (crossing.after, crossing.by) == (6, 7)
    and (crossing.time - 6.321).abs() < 0.01
}

test "white noise forgets within one sample" {
  expect fed_one(noise(3, 1000)).forgetting_time() is :found(crossing)
    and (crossing.after, crossing.by) == (0, 1)
}

test "delays that have no pairs widen the crossing" {
  samples = with_gaps(noise(4, 2000), at => at % 5 != 0)
  correlator = fed_one_with_gaps(samples, Settings { max_delay: 15 })
  expect correlator.forgetting_time() is :found(crossing)
    and (crossing.after, crossing.by) == (0, 5)
}

test "a sparse stream's time rests on the coarser levels' short delays" {
  (window, expected) = each((16, ("13.06", 0, 16)), (160, ("100.21", 96, 112)))

  // Only one sample in 100 gets through, at random.
  luck = draws(2, 200_000)
  thinned = with_gaps(slow(1, luck.size, window), at => luck[at] % 100 != 0)
  expect fed_one_with_gaps(thinned).forgetting_time() is :found(crossing)
    and (crossing.time.to_fixed(2)[..], crossing.after, crossing.by) == expected
}

test "a stream that's logged in bursts gets no time from between them" {
  set_time_limit(120s)
  max_delay = each(500, 1000)
  bursts = with_gaps(slow(1, 2_000_000, window: 16), at => at % 1000 >= 10)
  correlator = fed_one_with_gaps(bursts, Settings { max_delay })

  :corrected(corrected) =
    correlator.corrected_forgetting_time(100.0) else panic("it isn't all noise")
  for time in [correlator.forgetting_time(), corrected] {
    if max_delay == 500 {
      expect time == :longer_than(9)
    } else {
      expect time is :found(crossing) and (crossing.after, crossing.by) == (9, 960)
    }
  }
}

test "a stream with no gaps has its time from the finest level that reaches it" {
  expect fed_one(slow(1, 20_000, window: 16)).forgetting_time() is :found(crossing)
    and crossing.time.to_fixed(2) == "10.33"
    and (crossing.after, crossing.by) == (10, 11)
}

test "one wild sample decides the time, unless it's passed as missing" {
  var samples = slow(1, 20_000, window: 160)
  samples[5000] = i32.max_value()
  expect fed_one(samples).forgetting_time() is :found(wrong)
    and (wrong.time.to_fixed(2)[..], wrong.after, wrong.by) == ("0.63", 0, 1)
  expect fed_one_with_gaps(with_gaps(samples, at => at == 5000)).forgetting_time() is :found(right)
    and (right.time.to_fixed(2)[..], right.after, right.by) == ("95.99", 88, 96)
}

test "a stream that hasn't forgotten says how far it was followed" {
  ramp = List.filled_by(160, at => i32(at))
  expect fed_one(ramp, Settings { max_delay: 4 }).forgetting_time() == :longer_than(5)
  expect fed_one(ramp).forgetting_time() == :longer_than(10)
}

test "a constant or short stream has no forgetting time" {
  expect fed_one(List.filled(each(2, 1000), i32(-3))).forgetting_time() == :constant
  expect fed_one(noise(5, each(0, 1, 150))).forgetting_time() == :too_few_pairs
}

test "by a direct calculation, the time rests on each delay that any level can judge" (seed: u32) {
  set_time_limit(120s)
  settings = Settings { max_delay: 20, delays_per_level: 4, min_pairs: 12 }
  var correlator = Autocorrelator.new(settings), rng = random.new(seed), samples = List<Samples>()
  share = [1.0, 0.5, 0.2, 0.1][rng.below(4)]
  deviation = if rng.chance(0.1) { 0.0 } else { 1000.0 }
  for sample in drifting(seed, rng.between(20, 400), F64(rng.between(1, 60)), deviation) {
    kept: i32? = if rng.chance(share) { sample } else { none }
    samples.push(Samples { first: kept, second: kept })
    correlator.add(kept)
  }

  expect_direct_time(correlator.forgetting_time(), samples, settings.min_pairs)
}

test "by a direct calculation, neither time rests on a delay between bursts" (seed: u32) {
  set_time_limit(120s)
  settings = Settings { max_delay: 20, delays_per_level: 4, min_pairs: 3 }
  var correlator = Autocorrelator.new(settings), rng = random.new(seed), samples = List<Samples>()
  (burst, spacing) = (rng.between(1, 4), rng.between(5, 40))
  for at, sample in drifting(seed, 400, F64(rng.between(1, 60))) {
    kept: i32? = if at % spacing < burst { sample } else { none }
    samples.push(Samples { first: kept, second: kept })
    correlator.add(kept)
  }

  expect_direct_time(correlator.forgetting_time(), samples, settings.min_pairs)
  allowed = direct.variance(samples.map(both => both.first)).sqrt() / 2.0
  :corrected(time) = correlator.corrected_forgetting_time(allowed) else panic("it isn't all noise")
  expect_direct_time(time, samples, settings.min_pairs, allowed)
}
