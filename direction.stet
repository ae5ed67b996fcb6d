// The delays at which one stream follows another, as a tally for each level.

import ./averages { averages, one_sample_more }
import ./direct { without_last }
import ./stream { Stream, finishes_block }
import ./tally { ExactSums, Tally, keeps_up }

pub type Direction { pub readonly tallies: List<Tally> } where tallies.size >= 1

pub fn Direction.new(line_sizes: [Size]) -> Direction {
  claim result.line_sizes() == line_sizes and result.has_seen([], [])

  Direction { tallies: line_sizes.map(size => Tally.new(size)) }
}

// Call this after each sample, with the number of levels that got a new reading.
pub fn Direction.add(edit self, earlier: Stream, later: Stream, levels: Size) {
  require levels >= 1
  proved require earlier.history.size == later.history.size >= 1
  proved require @tallies.size == earlier.lines.size == later.lines.size
  proved require every level in 0..@tallies.size {
    (level < levels) == finishes_block(later.history.size, level)
  }

  proved require @has_seen(without_last(earlier.history), without_last(later.history))
  claim @line_sizes() == (old self).line_sizes() and @has_seen(earlier.history, later.history)

  for level in 0..levels {
    @tallies[level].add(earlier.lines[level], later.lines[level])
    proof level_keeps_up((old @tallies)[level], @tallies[level], level, earlier, later)
  }

  prove every level in levels..@tallies.size {
    is_level_tally(@tallies[level], level, earlier.history, later.history)
  } by {
    level_waits(@tallies[level], level, earlier.history, later.history)
  }
}

pub fn Direction.exact_sums(self, later: Stream, lag: Int) -> ExactSums {
  @tallies[0].exact_sums(later.lines[0], lag)
}

pub spec fn Direction.line_sizes(self) -> [Size] { @tallies.map(tally => tally.size()) }

pub spec fn Direction.has_seen(self, earlier: [i32?], later: [i32?]) -> Bool {
  every level, tally in @tallies { is_level_tally(tally, level, earlier, later) }
}

// Whether this is a level's tally, for streams that have had these samples.
pub spec fn is_level_tally(tally: Tally, level: Int, earlier: [i32?], later: [i32?]) -> Bool {
  opaque

  level >= 0
    and tally.has_seen(averages(earlier, 1 << level), averages(later, 1 << level), 1 << level)
}

proof fn level_keeps_up(before: Tally, after: Tally, level: Int, earlier: Stream, later: Stream) {
  require earlier.history.size == later.history.size >= 1
  require 0 <= level < earlier.lines.size == later.lines.size
  require finishes_block(later.history.size, level)
  require is_level_tally(before, level, without_last(earlier.history), without_last(later.history))
  require after.follows(before, earlier.lines[level], later.lines[level])
  claim is_level_tally(after, level, earlier.history, later.history)

  spec width = 1 << level
  one_sample_more(earlier.history, width)
  one_sample_more(later.history, width)
  keeps_up(
    before,
    after,
    averages(earlier.history, width),
    averages(later.history, width),
    earlier.lines[level],
    later.lines[level],
  )
}

proof fn level_waits(tally: Tally, level: Int, earlier: [i32?], later: [i32?]) {
  require earlier.size == later.size >= 1, not finishes_block(later.size, level)
  require is_level_tally(tally, level, without_last(earlier), without_last(later))
  claim is_level_tally(tally, level, earlier, later)

  one_sample_more(earlier, 1 << level)
  one_sample_more(later, 1 << level)
}
