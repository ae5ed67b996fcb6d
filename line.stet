// A delay line: one stream's latest readings, and its sums over all the readings so far.

import ./moments { Moments, Reading }

pub type Line {
  pub readonly size: Size,
  // Each reading is stored twice, `size` places apart, so that the latest are always one slice.
  ring: List<Reading>,
  newest: Size,
  // How many of the latest readings are present, counting back to the first one that isn't.
  unbroken: Size,
  pub readonly total: Moments,
} where newest < size and ring.size == 2 * size and unbroken <= size

// The time before the stream began counts as missing.
pub fn Line.new(size: Size) -> Line {
  require size >= 1

  Line { size, ring: List.filled(2 * size, Reading {}), newest: 0, unbroken: 0, total: Moments {} }
}

// The latest readings, newest first, so that a reading's index is its lag.
pub fn Line.recent(self) -> [Reading] { @ring[@newest..@newest + @size] }

pub fn Line.has_gap(self) -> Bool { @unbroken < @size }

pub fn Line.push(edit self, reading: Reading) {
  @newest = if @newest == 0 { @size - 1 } else { @newest - 1 }
  @ring[@newest] = reading
  @ring[@newest + @size] = reading
  @unbroken = if reading.is_present { min(@unbroken + 1, @size) } else { 0 }
  @total.add(reading)
}
