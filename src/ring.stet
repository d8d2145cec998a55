// Remainders by x^c + 1. Since x^c is 1 there, multiplying by x rotates a register of c bits, and
// no table is needed.

import ./design { RingBits }

pub type Ring {
  pub readonly bits: RingBits,
  // This is `bits` doubled until it covers half a word. x^span is 1 too.
  span: Int where 32 <= it <= 63,
}

pub fn Ring.new(bits: RingBits) -> Ring { Ring { bits, span: bits << (6 - u64(bits).bit_width()) } }

// Returns a word with the same remainder as register * x^64 + word.
pub fn Ring.shift_in(self, register: u64, word: u64) -> u64 {
  // x^64 acts as x^(64 - span). The bits that this shifts out come round to the bottom first.
  ((register ^ (register >> @span)) <<% (64 - @span)) ^ word
}

pub fn Ring.remainder(self, register: u64) -> u64 {
  var rest = register, span: Int = @span
  while span >= @bits {
    rest = (rest & low_bits(span)) ^ (rest >> span)
    span /= 2
  }

  rest
}

fn low_bits(count: Int) -> u64 { (u64(1) << count) - 1 }
