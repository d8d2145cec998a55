// Remainders by x^c + 1. Since x^c is 1 there, multiplying by x rotates a register of c bits, and
// no table is needed.

import ./design { BurstBits, RingBits }

pub type Ring {
  pub readonly bits: RingBits,
  // This is `bits` doubled until it covers half a word. x^span is 1 too.
  span: Int where 32 <= it <= 63,
}

pub fn Ring.new(bits: RingBits) -> Ring { Ring { bits, span: bits << (6 - u64(bits).bit_width()) } }

// Returns a word with the same remainder as register * x^64 + word.
pub fn Ring.shift_in(self, register: u64, word: u64) -> u64 {
  // x^64 acts as x^(64 - span). The bits that this shifts out come round to the bottom first.
  ((register ^ (register >> @span)) <<% (64 - @span)) ^ word
}

pub fn Ring.remainder(self, register: u64) -> u64 {
  var rest = register, span: Int = @span
  while span >= @bits {
    rest = (rest & low_bits(span)) ^ (rest >> span)
    span /= 2
  }

  rest
}

// A burst's pattern, whose lowest bit is 1, and the power of x that the bit stands at modulo c.
pub data Trapped { pattern: u32, offset: Size }

// Rotates the register until all its ones sit in the lowest `burst_bits`, stopping only where a one
// is at the bottom. Returns none if they never do.
pub fn Ring.trap(self, remainder: u64, burst_bits: BurstBits) -> Trapped? {
  claim if result is some(trapped) { u64(trapped.pattern).bit_width() <= burst_bits }
  claim if result is some(trapped) { trapped.offset <= @bits }

  var untried = remainder
  while untried != 0 {
    offset = untried.trailing_zeros()
    register = @rotate_down(remainder, offset)
    if register >> burst_bits == 0 { return Trapped { pattern: u32(register), offset } }
    untried &= untried - 1
  }

  none
}

fn Ring.rotate_down(self, register: u64, count: Size) -> u64 {
  ((register >> count) | (register <<% (@bits - count))) & low_bits(@bits)
}

fn low_bits(count: Int) -> u64 { (u64(1) << count) - 1 }
