// A delay line: one stream's latest readings, and its sums over all the readings so far.

import ./averages { Average }
import ./moments { Moments, Reading }
import ./totals { Totals, from_end, one_lag_more, totals, weighted }

pub type Line {
  pub readonly size: Size,
  // The number of samples in a full block.
  pub readonly width: Int,
  // Each reading is stored twice, `size` places apart, so that the latest are always one slice.
  ring: List<Reading>,
  newest: Size,
  // How many of the latest readings are of full blocks, counting back to the first one that isn't.
  unbroken: Size,
  // Every reading is at full weight here.
  pub readonly total: Moments,
} where newest < size and ring.size == 2 * size and unbroken <= size and width >= 1
  claim every at in 0..@size { @ring[at] == @ring[at + @size] }
  claim every lag in 0..@unbroken { @ring[@newest + lag].count == @width }

// The time before the stream began counts as missing.
pub fn Line.new(size: Size, width: Int) -> Line {
  require size >= 1, width >= 1
  claim result.size == size and result.width == width and result.has_seen([])

  Line {
    size,
    width,
    ring: List.filled(2 * size, Reading {}),
    newest: 0,
    unbroken: 0,
    total: Moments {},
  }
}

// The latest readings, newest first, so that a reading's index is its lag.
pub fn Line.recent(self) -> [Reading] { @ring[@newest..@newest + @size] }

pub fn Line.has_gap(self) -> Bool { @unbroken < @size }

pub fn Line.push(edit self, reading: Reading) {
  claim @follows(old self, reading)

  @newest = if @newest == 0 { @size - 1 } else { @newest - 1 }
  @ring[@newest] = reading
  @ring[@newest + @size] = reading
  @unbroken = if reading.count == @width { min(@unbroken + 1, @size) } else { 0 }
  @total.add(reading, @width)
}

// Whether this line has been given a reading for each of these averages.
pub spec fn Line.has_seen(self, items: [Average]) -> Bool {
  @total.exact() == totals(items, @width, 0)
    and every lag in 0..@size { @recent()[lag].exact() == from_end(items, lag) }
}

// Whether this line is `before` with one more reading.
pub spec fn Line.follows(self, before: Line, reading: Reading) -> Bool {
  @size == before.size
    and @width == before.width
    and @recent()[0] == reading
    and @total.exact() == before.total.exact().plus(weighted(reading.exact(), @width))
    and every lag in 1..@size { @recent()[lag] == before.recent()[lag - 1] }
}

// The totals of the latest few readings.
pub spec fn Line.newest_totals(self, count: Int) -> Totals {
  decreases count

  if not (1 <= count <= @size) { return Totals {} }
  @newest_totals(count - 1).plus(weighted(@recent()[count - 1].exact(), @width))
}

pub proof fn newest_are_waiting(line: Line, items: [Average], lag: Int) {
  require line.has_seen(items), 0 <= lag <= line.size
  decreases lag
  claim totals(items, line.width, 0).minus(line.newest_totals(lag))
    == totals(items, line.width, lag)

  if lag > 0 {
    newest_are_waiting(line, items, lag - 1)
    one_lag_more(items, line.width, lag - 1)
  }
}
