// What a caller asks of a correlator, and the levels that follow from it.

// The upper limit keeps a block's exact sum within 64 bits. It's 49 days of milliseconds.
pub type MaxDelay = Int where 1 <= it <= 1 << 32

// With fewer than four, a level would add no delays to those of the level below it.
pub type DelaysPerLevel = Int where it >= 4

pub data Settings {
  // The longest delay to look for, in samples.
  max_delay: MaxDelay,
  // The finest level has every delay up to this one. Each coarser level averages twice as many
  // samples as the last, and so reaches twice as far.
  delays_per_level: DelaysPerLevel = 16,
}

// The size of each level's delay lines, finest first. The last level goes one step past max_delay,
// so that a peak there can be seen to fall away.
pub fn Settings.line_sizes(self) -> List<Size> {
  var sizes = List<Size>(), steps: Int = @max_delay
  while steps >= @delays_per_level {
    decreases steps

    sizes.push(@delays_per_level + 1)
    steps = steps.ceil_div(2)
  }

  sizes.push(steps + 2)
  sizes
}
