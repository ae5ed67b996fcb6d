// Streams whose echoes and memories are known.

import math { tau }
import random

pub fn noise(seed: Int, size: Int, deviation: F64 = 1000.0) -> List<i32> {
  drifting(seed, size, 0.0, deviation)
}

// A stream whose correlation with itself is e^(-delay / memory).
pub fn drifting(seed: Int, size: Int, memory: F64, deviation: F64 = 1000.0) -> List<i32> {
  kept = (-1.0 / memory).exp()
  var rng = random.new(seed), samples = List<i32>(), level = rng.normal()
  for _ in 0..size {
    level = kept * level + (1.0 - kept * kept).sqrt() * rng.normal()
    samples.push(i32((level * deviation).round().to_int() else panic("it's finite")))
  }

  samples
}

// Lehmer's generator. The streams that are made from it are easy to rebuild in any language.
pub fn draws(seed: Int, size: Int) -> List<Int> {
  var numbers = List<Int>(), last = seed
  for _ in 0..size {
    last = last * 48_271 % 2_147_483_647
    numbers.push(last)
  }

  numbers
}

pub fn even_noise(seed: Int, size: Int) -> List<i32> {
  draws(seed, size).map(draw => i32(draw % 2001 - 1000))
}

// A moving sum of noise, which forgets its past in 0.632 of its window.
pub fn slow(seed: Int, size: Int, window: Int) -> List<i32> {
  terms = even_noise(seed, size + window)
  var samples = List<i32>(), sum = terms[..window].sum(term => Int(term))
  for at in 0..size {
    samples.push(i32(sum))
    sum += terms[at + window] - terms[at]
  }

  samples
}

// 20,000 samples of a slow stream, as a noisy sensor reads them.
pub fn noisy(window: Int, loudness: i32) -> List<i32> {
  source = slow(1, 20_000, window)
  added = even_noise(2, source.size)
  List.filled_by(source.size, at => source[at] + loudness * added[at])
}

// Two copies of a slow stream, each with noise of its own. The second follows the first.
pub data SlowEcho { seed: Int, window: Int, delay: Int, loudness: i32 }

pub fn SlowEcho.streams(self, size: Int) -> (List<i32>, List<i32>) {
  source = slow(@seed, size + @delay, @window)
  first_noise = even_noise(@seed + 1, size)
  second_noise = even_noise(@seed + 2, size)
  first = List.filled_by(size, at => source[at + @delay] + @loudness * first_noise[at])
  second = List.filled_by(size, at => source[at] + @loudness * second_noise[at])
  (first, second)
}

// 20,000 pairs of a slow stream and a sum of its echoes. Each path is a gain and a delay.
pub fn mix(window: Int, paths: [(Int, Int)]) -> (List<i32>, List<i32>) {
  source = slow(1, 22_000, window)
  second = List.filled_by(20_000, at => {
    i32(paths.sum(((gain, delay)) => gain * source[at + 1000 - delay]))
  })

  (copy source[1000..21_000], second)
}

pub fn tone(amplitude: F64, period: Int, size: Int) -> List<i32> {
  List.filled_by(size, at => {
    height = amplitude * (tau * F64(at) / F64(period)).sin()
    i32(height.round().to_int() else panic("it's finite"))
  })
}

pub fn plus(a: [i32], b: [i32]) -> List<i32> {
  List.filled_by(min(a.size, b.size), i => a[i] + b[i])
}

pub fn with_gaps(samples: [i32], is_missing: fn(Int) -> Bool) -> List<i32?> {
  List.filled_by(samples.size, at => if is_missing(at) { none } else { some(samples[at]) })
}

expect draws(1, 2) == [48_271, 182_605_794]
expect even_noise(1, 3) == [-753, -463, 512]
expect slow(1, 2, window: 16) == [-2232, -2318]
expect tone(10_000.0, 16, 3) == [0, 3827, 7071]
expect noisy(16, 4)[..3] == [-4256, -2022, -2666]

expect SlowEcho { seed: 1, window: 3000, delay: 300, loudness: 50 }.streams(1)
  == ([15_367], [31_018])

test "the two streams of a mix begin with known samples" {
  (first, second) = mix(4, [(1, 40), (1, 900)])
  expect first[..2] == [-2206, -750] and second[..2] == [-237, -1677]
}
