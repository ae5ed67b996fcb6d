// A stream that repeats can cancel in every block but those with gaps. That mustn't make an echo.

import lags { Autocorrelator, Correlator, Settings }
import ./signals { even_noise, plus, tone, with_gaps }

const usual = Settings { max_delay: 1000 }
const size = 20_000

fn fed(first: [i32?], second: [i32?], settings: Settings = usual) -> Correlator {
  var correlator = Correlator.new(settings)
  for at, sample in first { correlator.add(sample, second[at]) }
  correlator
}

fn fed_with_dropouts(first: [i32], second: [i32]) -> Correlator {
  fed(with_gaps(first, at => at % 400 < 10), with_gaps(second, at => 300 <= at % 400 < 310))
}

fn square_wave(period: Int) -> List<i32> {
  List.filled_by(size, at => i32(2 * at / period % 2 * 2000))
}

fn expect_no_echo(correlator: Correlator) {
  expect correlator.best_delay() == :too_weak
  expect correlator.echoes() == :found([])
}

fn expect_only_echo(correlator: Correlator, delay: Int, resolution: Int) {
  expect correlator.echoes() is :found([echo])
    and (echo.point.delay, echo.point.resolution) == (delay, resolution)
    and correlator.best_delay() == :found(echo.point)
}

test "a gap in each of two unrelated streams doesn't make a delay" {
  gap = each(5320, 4360)
  first = with_gaps(square_wave(2), at => at == 5000)
  expect_no_echo(fed(first, with_gaps(square_wave(4), at => at == gap)))
}

test "two gaps in one stream don't make an echo" {
  var correlator = Autocorrelator.new(usual)
  for sample in with_gaps(square_wave(2), at => at is 5000 | 5320) { correlator.add(sample) }
  expect correlator.echoes() is :found(echoes)
    and echoes.map(echo => echo.point.delay) == List.filled_by(15, at => at + 1)
}

test "regular dropouts don't make a delay between noisy tones" {
  periods = each((16, 8), (20, 25))
  first = plus(tone(10_000.0, periods.0, size), even_noise(1, size))
  second = plus(tone(10_000.0, periods.1, size), even_noise(777, size))
  expect_no_echo(fed_with_dropouts(first, second))
}

test "a real echo is found through regular dropouts" {
  source = even_noise(1, size + 320)
  expect_only_echo(fed_with_dropouts(source[320..], source), 320, resolution: 32)
}

test "a real echo is found under a loud tone, with a gap in each stream" {
  source = even_noise(1, size + 640)
  first = with_gaps(plus(source[640..], tone(10_000.0, 16, size)), at => at == 5000)
  expect_only_echo(fed(first, with_gaps(source, at => at == 5320)), 640, resolution: 64)
}
