// The direct calculation of a level's averages from a whole stream. It's only there for claims.

import ./direct { present_count, without_last }

// How many samples a block has, their mean times its scale, and their variance times the square of
// its scale.
pub spec data Average { count: Int = 0, value: Int = 0, spread: Int = 0 }

// The average of each finished block of `width` samples.
pub spec fn averages(samples: [i32?], width: Int) -> [Average] {
  opaque

  claim if width >= 1 { result.size == samples.size / width }

  if width < 1 { return [] }
  range_list(0, samples.size / width).map(at => average(block_at(samples, width, at)))
}

pub spec fn block_at(samples: [i32?], width: Int, at: Int) -> [i32?] {
  start = at * width
  if 0 <= start <= start + width <= samples.size { samples[start..start + width] } else { [] }
}

pub spec fn average(block: [i32?]) -> Average {
  opaque

  count = present_count(block)
  if count == 0 { return Average {} }
  spread = sum_of_squares(block) * count - sum_of(block) * sum_of(block)
  scale = scale_of(block.size)
  Average {
    count,
    value: rounded(sum_of(block) * scale, count),
    spread: rounded(spread * (scale * scale), count * count),
  }
}

// The mean of a block of this width is rounded to a multiple of 1 / scale.
pub spec fn scale_of(width: Int) -> Int {
  if width <= 1 { 1 } else { max(width, 16_384 * root_of(width)) }
}

// A square root, rounded down to a power of two.
pub spec fn root_of(width: Int) -> Int {
  decreases width

  if width < 4 { 1 } else { 2 * root_of(width / 4) }
}

pub spec fn sum_of(block: [i32?]) -> Int { block.sum(sample => Int(sample else 0)) }

pub spec fn sum_of_squares(block: [i32?]) -> Int {
  block.sum(sample => Int(sample else 0) * Int(sample else 0))
}

// The whole number nearest to a fraction. A tie goes to the even one.
pub spec fn rounded(numerator: Int, denominator: Int) -> Int {
  if denominator < 1 { return 0 }
  below = numerator.floor_div(denominator)
  twice_left = 2 * (numerator - below * denominator)
  if twice_left == denominator { return below + below.floor_mod(2) }
  if twice_left < denominator { below } else { below + 1 }
}

pub proof fn exact_rounding(whole: Int, denominator: Int) {
  require denominator >= 1
  claim rounded(whole * denominator, denominator) == whole
}

pub spec fn of_sample(sample: i32?) -> Average {
  if sample is some(value) { Average { count: 1, value } } else { Average {} }
}

// A block of one sample is that sample.
pub proof fn finest(samples: [i32?]) {
  claim averages(samples, 1) == samples.map(sample => of_sample(sample))
}

// The last block that has been finished.
pub spec fn last_block(samples: [i32?], width: Int) -> [i32?] {
  opaque

  if width < 1 { [] } else { block_at(samples, width, samples.size / width - 1) }
}

// The last sample either finishes a block, or changes nothing.
pub proof fn one_sample_more(samples: [i32?], width: Int) {
  require samples.size >= 1, width >= 1

  spec before = without_last(samples)
  claim if samples.size % width == 0 {
    averages(samples, width) == averages(before, width) + [average(last_block(samples, width))]
      and last_block(samples, width).size == width
  } else {
    averages(samples, width) == averages(before, width)
      and last_block(samples, width) == last_block(before, width)
  }

  prove every at in 0..before.size / width {
    block_at(samples, width, at) == block_at(before, width, at)
  }
}

// A block that has just been finished is made of two of the level below.
pub proof fn two_halves(samples: [i32?], width: Int) {
  require samples.size >= 1, width >= 1, samples.size % (2 * width) == 0
  claim last_block(samples, 2 * width)
    == last_block(without_last(samples), width) + last_block(samples, width)
}
