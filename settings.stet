// What a caller asks of a correlator, and the levels that follow from it.

// The upper limit keeps a block's exact sum within 64 bits. It's 49 days of milliseconds.
pub type MaxDelay = Int where 1 <= it <= 1 << 32

// With fewer than four, a level would add no delays to those of the level below it.
pub type DelaysPerLevel = Int where it >= 4

// It takes two pairs to define a correlation.
pub type MinPairs = Int where it >= 2

pub type MinStrength = F64 where 0.0 <= it <= 1.0

pub data Settings {
  // The longest delay to look for, in samples.
  max_delay: MaxDelay,
  // The finest level has every delay up to this one. Each coarser level averages twice as many
  // samples as the last, and so reaches twice as far.
  delays_per_level: DelaysPerLevel = 16,
  // No conclusion rests on a delay with fewer pairs than this.
  min_pairs: MinPairs = 150,
  // The least strength that a best delay or an echo may have. The default is below 0.5, which is
  // what a sharp echo gives each of two points when it falls halfway between them. Over 150 pairs,
  // it's still nearly five standard deviations of what unrelated white noise shows.
  min_strength: MinStrength = 0.4,
}

// The size of each level's delay lines, finest first. The last level goes one step past max_delay,
// so that a peak there can be seen to fall away.
pub fn Settings.line_sizes(self) -> List<Size> {
  claim result.size >= 1 and result[0] == @exact_reach() + 1
  claim @allows(result)

  var sizes = List<Size>(), steps: Int = @max_delay
  while steps >= @delays_per_level {
    decreases steps
    invariant (steps - 1) << sizes.size < @max_delay <= steps << sizes.size

    sizes.push(@delays_per_level + 1)
    steps = steps.ceil_div(2)
  }

  sizes.push(steps + 2)
  sizes
}

// The longest delay that the finest level has.
pub spec fn Settings.exact_reach(self) -> Int { min(@delays_per_level, @max_delay + 1) }

// Whether lines of these sizes go a step past max_delay, in logarithmically many levels.
pub spec fn Settings.allows(self, sizes: [Size]) -> Bool {
  last = sizes.last() else return false
  width = 1 << (sizes.size - 1)
  width <= @max_delay <= (last - 2) * width
    and last <= @delays_per_level + 1
    and every level in 0..sizes.size - 1 { sizes[level] == @delays_per_level + 1 }
}
