// The delays at which one stream follows another, as a tally for each level.

import ./averages { averages, finest }
import ./direct { without_last }
import ./stream { Stream }
import ./tally { ExactSums, Tally, keeps_up }

pub type Direction { pub readonly tallies: List<Tally> } where tallies.size >= 1

pub fn Direction.new(line_sizes: [Size]) -> Direction {
  claim result.has_seen([], [])

  Direction { tallies: line_sizes.map(size => Tally.new(size)) }
}

// Call this after each sample, with the number of levels that got a new reading.
pub fn Direction.add(edit self, earlier: Stream, later: Stream, levels: Size) {
  require levels >= 1
  proved require earlier.history.size == later.history.size >= 1
  proved require @has_seen(without_last(earlier.history), without_last(later.history))
  claim @has_seen(earlier.history, later.history)

  for level in 0..levels {
    @tallies[level].add(earlier.lines[level], later.lines[level])
  }

  proof finest(earlier.history)
  proof finest(later.history)
  proof finest(without_last(earlier.history))
  proof finest(without_last(later.history))
  prove without_last(averages(earlier.history, 1)) == averages(without_last(earlier.history), 1)
  prove without_last(averages(later.history, 1)) == averages(without_last(later.history), 1)
  proof keeps_up(
    (old @tallies)[0],
    @tallies[0],
    averages(earlier.history, 1),
    averages(later.history, 1),
    earlier.lines[0],
    later.lines[0],
  )
}

pub fn Direction.exact_sums(self, later: Stream, lag: Int) -> ExactSums {
  @tallies[0].exact_sums(later.lines[0], lag)
}

pub spec fn Direction.has_seen(self, earlier: [i32?], later: [i32?]) -> Bool {
  @tallies[0].has_seen(averages(earlier, 1), averages(later, 1))
}
