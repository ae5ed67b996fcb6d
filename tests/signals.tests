// Streams whose echoes and memories are known.

import random

pub fn noise(seed: Int, size: Int, deviation: F64 = 1000.0) -> List<i32> {
  drifting(seed, size, 0.0, deviation)
}

// A stream whose correlation with itself is e^(-delay / memory).
pub fn drifting(seed: Int, size: Int, memory: F64, deviation: F64 = 1000.0) -> List<i32> {
  kept = (-1.0 / memory).exp()
  var rng = random.new(seed), samples = List<i32>(), level = rng.normal()
  for _ in 0..size {
    level = kept * level + (1.0 - kept * kept).sqrt() * rng.normal()
    samples.push(i32((level * deviation).round().to_int() else panic("it's finite")))
  }

  samples
}
