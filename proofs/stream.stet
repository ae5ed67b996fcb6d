// Why each level's line holds the averages of the stream's blocks.

part of stream

spec fn Block.covers(self, samples: [i32?]) -> Bool {
  @count == present_count(samples)
    and @sum == sum_of(samples)
    and @squares == sum_of_squares(samples)
}

// Whether this is a level's last block, if that's still waiting for its other half.
spec fn Block.is_kept(self, samples: [i32?], level: Int, levels: Int) -> Bool {
  opaque

  is_waiting = 0 <= level < levels - 1 and samples.size / (1 << level) % 2 == 1
  not is_waiting or @covers(last_block(samples, 1 << level))
}

spec fn Block.is_averaged_by(self, reading: Reading, scale: Int) -> Bool {
  if @count <= 0 { return reading == Reading {} }
  reading.count == @count
    and reading.value == rounded(@sum * scale, @count)
    and reading.spread
      == rounded((@squares * @count - @sum * @sum) * (scale * scale), @count * @count)
}

proof fn needs_no_rounding(sum: Int, spread: Int, count: Int, factor: Int, scale: Int) {
  require count >= 1, scale == factor * count
  claim rounded(sum * scale, count) == sum * factor
  claim rounded(spread * (scale * scale), count * count) == spread * (factor * factor)
}

proof fn low_zeros(size: Int, level: Int) {
  require 1 <= size <= Int.max_value(), 0 <= level < 32
  claim (level <= size.trailing_zeros()) == finishes_block(size, level)
}

proof fn first_block(samples: [i32?], block: Block) {
  require samples.size >= 1, block == Block.of_sample(samples[samples.size - 1])
  claim block.covers(last_block(samples, 1))
  claim Reading.of_sample(samples[samples.size - 1]).exact() == average(last_block(samples, 1))
}

proof fn next_block(samples: [i32?], level: Int, levels: Int, half: Block, block: Block) {
  require samples.size >= 1, 1 <= level < levels <= 32, finishes_block(samples.size, level)
  require half.is_kept(without_last(samples), level - 1, levels)
  require block.covers(last_block(samples, 1 << (level - 1)))

  spec whole = last_block(samples, 1 << level)
  claim whole.size == 1 << level
  claim half.count + block.count == present_count(whole)
  claim half.sum + block.sum == sum_of(whole)
  claim half.squares + block.squares == sum_of_squares(whole)

  prove (samples.size - 1) / (1 << (level - 1)) % 2 == 1 by { cases level }
  one_sample_more(samples, 1 << level)
  two_halves(samples, 1 << (level - 1))
}

proof fn line_follows(before: Line, after: Line, reading: Reading, samples: [i32?], level: Int) {
  require samples.size >= 1, 0 <= level < 32, finishes_block(samples.size, level)
  require before.has_seen(averages(without_last(samples), 1 << level))
  require reading.exact() == average(last_block(samples, 1 << level))
  require after.follows(before, reading)
  claim after.has_seen(averages(samples, 1 << level))

  one_sample_more(samples, 1 << level)
}

proof fn still_kept(samples: [i32?], level: Int, levels: Int, before: Block, after: Block) {
  require samples.size >= 1, 0 <= level < levels <= 32
  require before.is_kept(without_last(samples), level, levels)
  require if not finishes_block(samples.size, level) { after == before }
  require if finishes_block(samples.size, level)
      and not finishes_block(samples.size, level + 1)
      and level + 1 < levels {
    after.covers(last_block(samples, 1 << level))
  }

  claim after.is_kept(samples, level, levels)

  one_sample_more(samples, 1 << level)
}
