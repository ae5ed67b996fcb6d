import lags { BestDelay, Correlator, MinStrength, Settings }
import random
import ./direct { Samples }
import ./feeding { fed_two, fed_two_with_gaps }
import ./signals { SlowEcho, drifting, even_noise, noise, plus, with_gaps }

// Compares a stream with its own echo.
fn best_of_echo(source: [i32], delay: Int, settings: Settings) -> BestDelay {
  fed_two(source[max(delay, 0)..], source[max(-delay, 0)..], settings).best_delay()
}

fn best_of_slow(echo: SlowEcho, size: Int, max_delay: Int) -> BestDelay {
  (first, second) = echo.streams(size)
  fed_two(first, second, Settings { max_delay }).best_delay()
}

test "a short echo is found exactly, whichever stream leads" {
  delay = each(-15, -1, 0, 1, 7, 15)
  expect best_of_echo(noise(1, 500), delay, Settings { max_delay: 16 }) is :found(point)
    and point.delay == delay
    and point.resolution == 1
    and point.correlation == 1.0
}

test "a long echo is found to within its resolution, even between two of the curve's delays" {
  delay = each(16, 17, 100, -136, 139, 200)
  source = drifting(2, 5000, each(0.0, 50.0))
  expect best_of_echo(source, delay, Settings { max_delay: 200 }) is :found(point)
    and (point.delay - delay).abs() < point.resolution <= delay.abs() / 4
}

test "an echo is found when a third of each stream is missing" {
  source = noise(3, 4000)
  var correlator = Correlator.new(Settings { max_delay: 100 }), rng = random.new(4)
  for at in 64..source.size {
    first: i32? = if rng.chance(0.33) { none } else { source[at] }
    second: i32? = if rng.chance(0.33) { none } else { source[at - 64] }
    correlator.add(first, second)
  }

  expect correlator.best_delay() is :found(point) and point.delay == 64
}

test "streams that are seldom present get a resolution as coarse as their spacing calls for" {
  source = drifting(15, 4000, 50.0)
  first = with_gaps(source[7..], at => at % 5 != 3)
  second = with_gaps(source, at => at % 5 != 3)
  correlator = fed_two_with_gaps(first, second, Settings { max_delay: 100 })
  expect correlator.best_delay() is :found(point) and (point.delay - 7).abs() < point.resolution
}

test "noise that averages away doesn't pass a short delay off as a long one" {
  source = drifting(5, 20_000, 300.0)
  loudness = each(500.0, 3000.0)
  first = plus(source[5..], noise(6, 20_000, loudness))
  second = plus(source, noise(7, 20_000, loudness))
  expect fed_two(first, second).best_delay() is :found(point)
    and (point.delay - 5).abs() < point.resolution <= 32
}

test "unrelated streams and mirror images have no best delay" {
  settings = Settings { max_delay: 1000 }
  (size, reason) = each((3000, BestDelay.too_few_pairs), (11_000, BestDelay.too_weak))
  source = noise(8, size)
  expect fed_two(source, noise(9, size), settings).best_delay() == reason
  expect fed_two(source, source.map(sample => -sample), settings).best_delay() == reason
}

test "an exact copy has too few pairs until its delay is found" {
  source = even_noise(1, 11_900)
  early = fed_two(source[900..], source[..9000])
  expect early.echoes() == :found([])
  expect early.best_delay() == :too_few_pairs
  expect fed_two(source[900..], source[..11_000]).best_delay() is :found(point)
    and point.delay == 896
}

test "unrelated streams are too weak as soon as max_delay has enough pairs" {
  (first, second) = (even_noise(1, 10_624), even_noise(777, 10_624))
  expect fed_two(first[..10_623], second).best_delay() == :too_few_pairs
  expect fed_two(first, second).best_delay() == :too_weak
}

test "an exact copy within max_delay is never too weak, however early it's asked about" (
  seed: u32,
) {
  set_time_limit(120s)
  var rng = random.new(seed)

  // An echo that's halfway between two steps still clears this by five standard deviations.
  settings = Settings {
    max_delay: rng.between(1, 30),
    delays_per_level: rng.between(4, 9),
    min_strength: 0.15,
  }

  delay = rng.between(-settings.max_delay, settings.max_delay)
  source = even_noise(rng.between(1, 1 << 30), 1500)
  var correlator = Correlator.new(settings)
  for at in 0..1400 {
    correlator.add(source[at + max(delay, 0)], source[at + max(-delay, 0)])
    if rng.chance(0.01) { expect correlator.best_delay() != :too_weak }
  }

  expect correlator.best_delay() is :found(_) | :out_of_reach
}

test "a delay is named with exactly min_pairs pairs, and not with one fewer" {
  // The echo at delay -1 loses a pair at the end and two to the gaps. Delay -2 loses as many, since
  // there the gaps fall in one pair.
  source = noise(10, 21)
  min_pairs = each(17, 18)
  settings = Settings { max_delay: 2, min_pairs, min_strength: 0.9 }
  first = with_gaps(source, at => at == 12)
  correlator = fed_two_with_gaps(first, with_gaps(source[1..], at => at == 10), settings)
  if min_pairs == 17 {
    expect correlator.best_delay() is :found(point) and point.delay == -1 and point.pairs == 17
  } else {
    expect correlator.best_delay() == :too_few_pairs
  }
}

test "a delay is named at exactly min_strength, and not just below it" {
  first = noise(13, 300)
  second = plus(first, noise(14, 300))
  settings = Settings { max_delay: 5 }
  :found(point) = fed_two(first, second, settings).best_delay() else panic("it's found")
  strength = point.strength else panic("it's defined")

  exact = Settings { ..settings, min_strength: strength }
  expect fed_two(first, second, exact).best_delay() == :found(point)
  higher = Settings { ..settings, min_strength: strength.nextafter(1.0) }
  expect fed_two(first, second, higher).best_delay() == :too_weak
}

test "a peak beyond max_delay, or beyond the delays with enough pairs, isn't named" {
  source = drifting(11, 3000, 500.0)
  sign = each(1, -1)
  expect best_of_echo(source, sign * 100, Settings { max_delay: 50 }) == :out_of_reach
  expect best_of_echo(source, sign * 300, Settings { max_delay: 5000 }) == :out_of_reach
}

test "a delay on the slope up to the peak isn't named" {
  // Noise makes the last delay of a level the highest, some way short of the true 40.
  source = drifting(867, 3040, 1000.0)
  first = plus(source[40..], noise(868, 3000))
  second = plus(source, noise(869, 3000))
  expect fed_two(first, second).best_delay() is :found(point)
    and (point.delay - 40).abs() < point.resolution
}

test "a bump of noise isn't named when the true delay is past max_delay" {
  echo = SlowEcho { seed: each(1, 13), window: 3000, delay: 300, loudness: 50 }
  expect best_of_slow(echo, 10_000, max_delay: 100) == :out_of_reach
}

test "a bump of noise gives way to a level that's coarse enough to show the peak" {
  echo = SlowEcho { seed: 10, window: 1000, delay: 40, loudness: 30 }
  expect best_of_slow(echo, 5000, max_delay: 1000) is :found(point)
    and (point.delay, point.resolution, point.pairs) == (48, 16, 309)
}

test "a perfect echo is found exactly, even on a nearly flat curve" {
  echo = SlowEcho { seed: 1, window: 1000, delay: 5, loudness: 0 }
  expect best_of_slow(echo, 5000, max_delay: 1000) is :found(point)
    and (point.delay, point.resolution) == (5, 1)
}

test "a slow echo with a little noise is found right at max_delay" {
  echo = SlowEcho { seed: 1, window: 200, delay: 100, loudness: 3 }
  expect best_of_slow(echo, 20_000, max_delay: 100) is :found(point)
    and (point.delay, point.resolution) == (104, 8)
}

test "an echo between two steps near max_delay is too weak, until max_delay is longer" {
  source = even_noise(1, 100_864)
  (first, second) = (source[864..], plus(source, even_noise(777, 100_000)))
  expect fed_two(first, second, Settings { max_delay: 900 }).best_delay() == :too_weak
  expect fed_two(first, second).best_delay() is :found(point)
    and (point.delay, point.resolution) == (896, 128)
    and point.strength?.to_fixed(2) == "0.51"
}

test "two ramps agree perfectly at every delay, so none is named" {
  ramp = List.filled_by(2000, at => i32(at))
  expect best_of_echo(ramp, each(0, 5, 300), Settings { max_delay: 100 }) == :out_of_reach
}

test "of a repeating pattern's equal peaks, the shortest is named" {
  sawtooth = List.filled_by(400, at => i32(at % 6))
  settings = Settings { max_delay: 100 }
  expect best_of_echo(sawtooth, 4, settings) is :found(point) and point.delay == -2
  expect best_of_echo(sawtooth, -3, settings) is :found(tied) and tied.delay == 3
}

test "a constant stream is reported as constant, and an empty one as too short" {
  settings = Settings { max_delay: 100 }
  size = each(2, 500)
  expect fed_two(List.filled(size, i32(7)), noise(12, size), settings).best_delay() == :constant
  expect fed_two(noise(12, size), List.filled(size, i32(7)), settings).best_delay() == :constant
  expect fed_two([], [], settings).best_delay() == :too_few_pairs
  expect fed_two([1], [2], settings).best_delay() == :too_few_pairs
}

// For a level whose delays go four steps each way, and a min_pairs of 6.
fn stands_out(samples: [Samples], delay: Int, resolution: Int) -> Bool {
  center = direct.expected(samples, delay, resolution)
  strength = center.strength else return false
  limit = strength - 5.0 * (1.0 - strength.powi(2)) / F64(center.pairs).sqrt()
  var sides = Set<Int>()
  for other in -4 * resolution..=4 * resolution by resolution {
    there = direct.expected(samples, other, resolution)
    if there.pairs >= 6 and there.strength is some(low) and low <= limit {
      sides.add((other - delay).sign())
    }
  }

  sides.has(-1) and sides.has(1)
}

test "by a direct calculation, a named delay qualifies and no other beats it" (seed: u32) {
  min_strength: MinStrength = each(0.6, 0.2)
  settings = Settings { max_delay: 10, delays_per_level: 4, min_pairs: 6, min_strength }
  var correlator = Correlator.new(settings), rng = random.new(seed), samples = List<Samples>()

  // Unrelated streams seldom have a peak that stands out, so related ones are tried too.
  shared = drifting(seed, 70, 3.0, deviation: each(0.0, 1000.0))
  lead = rng.below(10)
  for at in 0..rng.between(5, 60) {
    first: i32? = if rng.chance(0.2) { none } else { shared[at + lead] + i32(rng.below(1000)) }
    second: i32? = if rng.chance(0.2) { none } else { shared[at] + i32(rng.below(1000)) }
    samples.push(Samples { first, second })
    correlator.add(first, second)
  }

  var qualified = List<(Int, Int, F64)>()
  for resolution in [1, 2, 4] {
    for delay in -4 * resolution..=4 * resolution by resolution {
      here = direct.expected(samples, delay, resolution)
      if here.correlation is some(correlation) and here.strength is some(strength) {
        if here.pairs >= 6
            and strength >= min_strength
            and direct.is_from_gaps(samples, delay, resolution) != true {
          qualified.push((delay, resolution, correlation))
        }
      }
    }
  }

  answer = correlator.best_delay()
  expect (answer is :found(_) | :out_of_reach) == not qualified.is_empty()
  (delay, resolution, height) = qualified.max_by(entry => entry.2) else return
  if answer is :found(point) {
    expect qualified.any(entry => (entry.0, entry.1) == (point.delay, point.resolution))
    expect stands_out(samples, point.delay, point.resolution)
  }

  is_peak = delay.abs() < 4 * resolution and [-resolution, resolution].all(step => {
    neighbor = direct.expected(samples, delay + step, resolution)
    neighbor.pairs >= 6 and neighbor.correlation is some(beside) and beside <= height
  })

  if is_peak and stands_out(samples, delay, resolution) {
    expect answer is :found(top) and (top.delay, top.resolution) == (delay, resolution)
  } else if answer is :found(wider) {
    expect wider.resolution > resolution and (wider.delay - delay).abs() < 2 * wider.resolution
  }
}
