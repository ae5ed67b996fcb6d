// One stream, as a delay line at each level. A reading at level n averages a block of 2^n samples.

import ./averages { averages, finest, of_sample }
import ./line { Line, line_keeps_up }
import ./moments { Reading }

pub type Stream {
  pub readonly lines: List<Line>,
  // Each level's latest block, while it waits for the next one to make a block of the level above.
  halves: List<Block>,
  pub readonly size: Int,
  // The most samples for which no sum can overflow, whatever they are.
  pub readonly capacity: Int,
  // Every sample so far. It's only there for proofs, and takes no memory.
  pub readonly history: ProofOnly<List<i32?>> = proof_only([]),
} where 1 <= lines.size <= 32 and halves.size == lines.size
  claim @lines[0].has_seen(averages(@history, 1))

pub fn Stream.new(line_sizes: [Size]) -> Stream {
  claim result.history.size == 0
  claim result.lines[0].size == line_sizes[0]

  // A product at level n is at most 2^(62 + 2n), and there's one for every 2^n samples. So the sums
  // of 2^(64 - n) samples stay within 2^126.
  top_level = line_sizes.size - 1
  Stream {
    lines: line_sizes.map(size => Line.new(size)),
    halves: List.filled(line_sizes.size, Block {}),
    size: 0,
    capacity: 1 << min(64 - top_level, 62),
  }
}

// Whether the finest level reaches this delay.
pub fn Stream.has_exact(self, delay: Int) -> Bool { -@lines[0].size < delay < @lines[0].size }

// Returns how many levels got a new reading. They're always the finest ones.
pub fn Stream.push(edit self, sample: i32?) -> Size {
  require @size < @capacity
  claim @history == old @history + [sample]
  claim @lines[0].size == (old @lines)[0].size

  @size += 1
  @history = proof_only(@history + [sample])
  @lines[0].push(Reading.of_sample(sample))
  proof finest(@history)
  proof finest(old @history)
  prove averages(@history, 1) == averages(old @history, 1) + [of_sample(sample)]
  proof line_keeps_up(
    (old @lines)[0],
    @lines[0],
    Reading.of_sample(sample),
    averages(old @history, 1),
    of_sample(sample),
  )

  levels = min(@size.trailing_zeros() + 1, @lines.size)
  var block = Block.of_sample(sample)
  for level in 1..levels {
    block = @halves[level - 1].joined(block)
    @lines[level].push(block.reading(1 << level))
  }

  @halves[levels - 1] = block
  levels
}

// Sums over the samples that were present in a run of the stream.
data Block { count: Int = 0, sum: Int = 0, squares: i128 = 0 }

fn Block.of_sample(sample: i32?) -> Block {
  value: Int = sample else return Block {}
  Block { count: 1, sum: value, squares: value * value }
}

fn Block.joined(self, next: Block) -> Block {
  Block { count: @count + next.count, sum: @sum + next.sum, squares: @squares + next.squares }
}

// Scaling by the block's width makes the mean and variance of a block with no gaps whole numbers.
// Those of any other are rounded, which never makes a constant block vary or a varied one constant.
fn Block.reading(self, width: Int) -> Reading {
  if @count == 0 { return Reading {} }
  spread = @squares * @count - i128(@sum) * @sum
  if @count == width { return Reading { is_present: true, value: @sum, spread } }

  Reading {
    is_present: true,
    value: @sum.mul_div(width, @count, :half_even) else panic("a scaled mean fits in 63 bits"),
    spread: spread.mul_div(width * width, @count * @count, :half_even)
      else panic("a scaled variance fits in 125 bits"),
  }
}
