// One stream, as a delay line at each level. A reading at level n averages a block of 2^n samples.

part proofs/stream

import ./averages {
  average, averages, last_block, one_sample_more, rounded, scale_of, sum_of, sum_of_squares,
  two_halves,
}
import ./direct { present_count, without_last }
import ./line { Line }
import ./moments { Reading }

// How many bits finer than its standard deviation a block's mean is kept. Each bit more would
// quarter a stream's capacity.
const precision_bits = 14

// A product of two samples is at most 2^62, and a sum has to stay within 2^126.
const spare_bits = 126 - 62

pub type Stream {
  pub readonly lines: List<Line>,
  // Each level's latest block, while it waits for the next one to make a block of the level above.
  halves: List<Block>,
  pub readonly size: Int,
  // The most samples for which no sum can overflow, whatever they are.
  pub readonly capacity: Int,
  // Every sample so far. It's only there for proofs, and takes no memory.
  pub readonly history: ProofOnly<List<i32?>> = proof_only([]),
} where 1 <= lines.size <= 32 and halves.size == lines.size
  claim @size == @history.size and @capacity >= 1 << 33
  claim every level, line in @lines {
    line.width == 1 << level and line.has_seen(averages(@history, 1 << level))
  }
  claim every level, half in @halves { half.is_kept(@history, level, @lines.size) }

pub fn Stream.new(line_sizes: [Size]) -> Stream {
  claim result.history.size == 0
  claim result.line_sizes() == line_sizes

  // A product grows by the square of its level's scale, but level n has only one for every 2^n
  // samples. So for each sample, scaling takes at most this many of the spare bits.
  top_level = line_sizes.size - 1
  scaling_bits = max(top_level, 2 * precision_bits)
  Stream {
    lines: List.filled_by(line_sizes.size, level => Line.new(line_sizes[level], 1 << level)),
    halves: List.filled(line_sizes.size, Block {}),
    size: 0,
    capacity: 1 << (spare_bits - scaling_bits),
  }
}

// Whether the finest level reaches this delay.
pub fn Stream.has_exact(self, delay: Int) -> Bool { -@lines[0].size < delay < @lines[0].size }

// Returns how many levels got a new reading. They're always the finest ones.
pub fn Stream.push(edit self, sample: i32?) -> Size {
  require @size < @capacity
  claim @history == old @history + [sample]
  claim @line_sizes() == (old self).line_sizes() and 1 <= result <= @lines.size
  claim every level in 0..@lines.size { (level < result) == finishes_block(@history.size, level) }

  @size += 1
  @history = proof_only(@history + [sample])
  @lines[0].push(Reading.of_sample(sample))

  levels = min(@size.trailing_zeros() + 1, @lines.size)
  prove every level in 0..@lines.size { (level < levels) == finishes_block(@size, level) } by {
    low_zeros(@size, level)
  }

  var block = Block.of_sample(sample)
  proof first_block(@history, block)
  for level in 1..levels {
    invariant block.covers(last_block(@history, 1 << (level - 1)))
    invariant every at in 0..level {
      @lines[at].width == 1 << at and @lines[at].has_seen(averages(@history, 1 << at))
    }

    invariant every at in level..@lines.size { identical(@lines[at], (old @lines)[at]) }

    proof next_block(@history, level, @lines.size, @halves[level - 1], block)
    block = @halves[level - 1].joined(block)
    reading = block.reading(level)
    @lines[level].push(reading)
    proof line_follows((old @lines)[level], @lines[level], reading, @history, level)
  }

  @halves[levels - 1] = block
  prove every level in levels..@lines.size {
    averages(@history, 1 << level) == averages(old @history, 1 << level)
  } by {
    one_sample_more(@history, 1 << level)
  }

  prove every level, half in @halves { half.is_kept(@history, level, @lines.size) } by {
    still_kept(@history, level, @lines.size, (old @halves)[level], half)
  }

  levels
}

// Sums over the samples that were present in a run of the stream.
data Block { count: Int = 0, sum: Int = 0, squares: i128 = 0 }

fn Block.of_sample(sample: i32?) -> Block {
  value: Int = sample else return Block {}
  Block { count: 1, sum: value, squares: value * value }
}

fn Block.joined(self, next: Block) -> Block {
  Block { count: @count + next.count, sum: @sum + next.sum, squares: @squares + next.squares }
}

// What a level above the finest multiplies its means by. A block of whole numbers can have a
// standard deviation as small as 1 / sqrt(width), and rounding has to be far finer than that.
fn scale_at(level: Int) -> Int {
  claim if 1 <= level < 32 {
    result == scale_of(1 << level) and result == (result >> level) * (1 << level)
  }

  1 << max(level, precision_bits + level / 2)
}

// Scaling makes the mean and variance of a block with no gaps whole numbers. Those of any other are
// rounded, which never makes a constant block vary or a varied one constant.
fn Block.reading(self, level: Int) -> Reading {
  require 1 <= level < 32
  claim if @count >= 0 { @is_averaged_by(result, scale_of(1 << level)) }

  if @count == 0 { return Reading {} }
  spread = @squares * @count - i128(@sum) * @sum
  scale = scale_at(level)
  if @count == 1 << level {
    factor = scale >> level
    proof needs_no_rounding(@sum, spread, @count, factor, scale)
    return Reading { count: @count, value: @sum * factor, spread: spread * (factor * factor) }
  }

  value = Int(rescaled(@sum, scale, @count))
  Reading { count: @count, value, spread: rescaled(spread, scale * scale, @count * @count) }
}

fn rescaled(sum: i128, numerator: i128, denominator: i128) -> i128 {
  claim if denominator >= 1 { result == rounded(sum * numerator, denominator) }

  sum.mul_div(numerator, denominator, :half_even)
    else panic("a scaled mean or variance fits in 125 bits")
}

pub spec fn Stream.line_sizes(self) -> [Size] { @lines.map(line => line.size) }

// Whether a stream of this size has just finished a block at a level.
pub spec fn finishes_block(size: Int, level: Int) -> Bool {
  opaque

  level >= 0 and size % (1 << level) == 0
}
