// A delay line: one stream's latest readings, and its sums over all the readings so far.

import ./direct { present_count, sample_at }
import ./moments { Moments, Reading }

pub type Line {
  pub readonly size: Size,
  // Each reading is stored twice, `size` places apart, so that the latest are always one slice.
  ring: List<Reading>,
  newest: Size,
  // How many of the latest readings are present, counting back to the first one that isn't.
  unbroken: Size,
  pub readonly total: Moments,
} where newest < size and ring.size == 2 * size and unbroken <= size
  claim every at in 0..@size { @ring[at] == @ring[at + @size] }
  claim every lag in 0..@unbroken { @ring[@newest + lag].is_present }

// The time before the stream began counts as missing.
pub fn Line.new(size: Size) -> Line {
  require size >= 1
  claim result.size == size and result.has_seen([])

  Line { size, ring: List.filled(2 * size, Reading {}), newest: 0, unbroken: 0, total: Moments {} }
}

// The latest readings, newest first, so that a reading's index is its lag.
pub fn Line.recent(self) -> [Reading] { @ring[@newest..@newest + @size] }

pub fn Line.has_gap(self) -> Bool { @unbroken < @size }

pub fn Line.push(edit self, reading: Reading) {
  claim @follows(old self, reading)

  @newest = if @newest == 0 { @size - 1 } else { @newest - 1 }
  @ring[@newest] = reading
  @ring[@newest + @size] = reading
  @unbroken = if reading.is_present { min(@unbroken + 1, @size) } else { 0 }
  @total.add(reading)
}

// Whether this is the finest line of a stream that has had these samples.
pub spec fn Line.has_seen(self, samples: [i32?]) -> Bool {
  @total.count == present_count(samples) and every lag in 0..@size {
    @recent()[lag] == Reading.of_sample(sample_at(samples, samples.size - 1 - lag))
  }
}

// Whether this line is `before` with one more reading.
pub spec fn Line.follows(self, before: Line, reading: Reading) -> Bool {
  @size == before.size
    and @recent()[0] == reading
    and @total.count == before.total.count + Int(reading.is_present)
    and every lag in 1..@size { @recent()[lag] == before.recent()[lag - 1] }
}
