// A stream that repeats can cancel in every block but those with gaps. That mustn't make an echo.

import lags { Correlator, Settings }
import random
import ./feeding { fed_one_with_gaps, fed_two_with_gaps }
import ./signals { even_noise, plus, tone, with_gaps }

const size = 20_000

fn fed_with_dropouts(first: [i32], second: [i32]) -> Correlator {
  fed_two_with_gaps(
    with_gaps(first, at => at % 400 < 10),
    with_gaps(second, at => 300 <= at % 400 < 310),
  )
}

fn square_wave(period: Int) -> List<i32> {
  List.filled_by(size, at => i32(2 * at / period % 2 * 2000))
}

fn expect_no_echo(correlator: Correlator) {
  expect correlator.best_delay() == :too_weak
  expect correlator.echoes() == :found([])
}

fn expect_only_echo(correlator: Correlator, delay: Int, resolution: Int) {
  expect correlator.echoes() is :found([echo])
    and (echo.point.delay, echo.point.resolution) == (delay, resolution)
    and correlator.best_delay() == :found(echo.point)
}

test "a gap in each of two unrelated streams doesn't make a delay" {
  gap = each(5320, 4360)
  first = with_gaps(square_wave(2), at => at == 5000)
  expect_no_echo(fed_two_with_gaps(first, with_gaps(square_wave(4), at => at == gap)))
}

test "two gaps in one stream don't make an echo" {
  correlator = fed_one_with_gaps(with_gaps(square_wave(2), at => at is 5000 | 5320))
  expect correlator.echoes() is :found(echoes)
    and echoes.map(echo => echo.point.delay) == List.filled_by(15, at => at + 1)
}

test "regular dropouts don't make a delay between noisy tones" {
  periods = each((16, 8), (20, 25))
  first = plus(tone(10_000.0, periods.0, size), even_noise(1, size))
  second = plus(tone(10_000.0, periods.1, size), even_noise(777, size))
  expect_no_echo(fed_with_dropouts(first, second))
}

test "a real echo is found through regular dropouts" {
  source = even_noise(1, size + 320)
  expect_only_echo(fed_with_dropouts(source[320..], source), 320, resolution: 32)
}

test "a real echo is found under a loud tone, with a gap in each stream" {
  source = even_noise(1, size + 640)
  first = with_gaps(plus(source[640..], tone(10_000.0, 16, size)), at => at == 5000)
  second = with_gaps(source, at => at == 5320)
  expect_only_echo(fed_two_with_gaps(first, second), 640, resolution: 64)
}

test "a lone pulse keeps its echo, though a sample in its block is missing" {
  pulse = List.filled_by(size + 640, at => i32(if 5000 <= at < 5020 { 6000 } else { 0 }))
  first = with_gaps(plus(pulse[640..], even_noise(1, size)), at => at == 4355)
  second = with_gaps(plus(pulse, even_noise(777, size)), at => at == 5010)
  expect_only_echo(fed_two_with_gaps(first, second), 640, resolution: 64)
}

// A few lone gaps that are close together, or short dropouts at regular times.
fn drawn_gaps(edit rng: random.Rng, length: Int) -> List<Bool> {
  if rng.chance(0.5) {
    lone = List.filled_by(rng.between(1, 3), _ => 500 + rng.below(100))
    return List.filled_by(length, at => lone.has(at))
  }

  (spacing, start, dropped) = (16 * rng.between(5, 10), rng.below(160), rng.between(1, 3))
  List.filled_by(length, at => (start + at) % spacing < dropped)
}

test "gaps give tones no echo that they don't have, and leave one that they do" (seed: u32) {
  set_time_limit(120s)
  settings = Settings { max_delay: 100, delays_per_level: 8, min_pairs: 80, min_strength: 0.5 }
  var rng = random.new(seed)
  length = 1600
  (first_gaps, second_gaps) = (drawn_gaps(edit rng, length), drawn_gaps(edit rng, length))
  var periods = [4, 8, 16]
  rng.shuffle(edit periods)
  hum = tone(10_000.0, periods[0], length)
  first = with_gaps(hum, at => first_gaps[at])
  second = with_gaps(tone(10_000.0, periods[1], length), at => second_gaps[at])
  expect_no_echo(fed_two_with_gaps(first, second, settings))

  // A tone echoes itself, but not in blocks that hold whole periods of it.
  alone = fed_one_with_gaps(first, settings)
  expect alone.echoes() is :found(own) and own.all(echo => echo.point.resolution < periods[0])

  delay = 16 * rng.between(1, 6)
  source = even_noise(rng.between(1, 1 << 30), length + delay).map(sample => 8 * sample)
  humming = with_gaps(plus(source[delay..], hum), at => first_gaps[at])
  echo = with_gaps(source[..length], at => second_gaps[at])
  expect fed_two_with_gaps(humming, echo, settings).best_delay() is :found(point)
    and point.delay == delay
}
