// A sum of i128s that are each multiplied by a weight, which an i128 is too small to hold.

import big { Integer }

const step = 1 << 62

// It stands for high * step + low. Nothing is carried from one to the other.
pub data Wide { high: i128 = 0, low: i128 = 0 }

// Unlike `add`, this takes any i128.
pub fn Wide.of(value: i128, weight: Int) -> Wide {
  claim result.exact() == value * weight

  high = value >> 62
  Wide { high: high * weight, low: (value - high * step) * weight }
}

// The value has to be within 2^124 of 0.
pub fn Wide.add(edit self, value: i128, weight: Int) {
  claim @exact() == (old self).exact() + value * weight

  high = Int(value >> 62)
  low = Int(value - i128(high) * step)
  @high += i128(high) * weight
  @low += i128(low) * weight
}

pub fn Wide.without(self, part: Wide) -> Wide {
  Wide { high: @high - part.high, low: @low - part.low }
}

pub fn Wide.integer(self) -> Integer {
  claim result.value() == @exact()

  Integer.from_i128(@high).mul_int(step).add(Integer.from_i128(@low))
}

pub spec fn Wide.exact(self) -> Int { @high * step + @low }
