// Remainders by x^c + 1. Since x^c is 1 there, multiplying by x rotates a register of c bits, and
// no table is needed.

part proofs/rotations

import ./algebra { is_reduced, ones, reduced, ring_of, shifted }
import ./design { BurstBits, RingBits }

pub type Ring {
  pub readonly bits: RingBits,
  // This is `bits` doubled until it covers half a word. x^span is 1 too.
  span: Int where 32 <= it <= 63,
}
  claim is_doubled(@bits, @span)

pub spec fn Ring.modulus(self) -> u64 { ring_of(@bits) }

pub fn Ring.new(bits: RingBits) -> Ring {
  prove is_doubled(bits, bits << (6 - u64(bits).bit_width())) by bits
  Ring { bits, span: bits << (6 - u64(bits).bit_width()) }
}

// Returns x^c + 1 itself.
pub fn Ring.polynomial(self) -> u64 {
  claim result == @modulus() by bits

  (u64(1) << @bits) | 1
}

// Returns a word with the same remainder as register * x^64 + word.
pub fn Ring.shift_in(self, register: u64, word: u64) -> u64 {
  claim reduced(result, @modulus())
    == shifted(reduced(register, @modulus()), 64, @modulus()) ^ reduced(word, @modulus())

  proof word_comes_round(register, word, @span, @bits)

  // x^64 acts as x^(64 - span). The bits that this shifts out come round to the bottom first.
  ((register ^ (register >> @span)) <<% (64 - @span)) ^ word
}

pub fn Ring.remainder(self, register: u64) -> u64 {
  claim result == reduced(register, @modulus())

  var rest = register, span: Int = @span
  while span >= @bits {
    invariant span <= 63, is_left_to_fold(rest, span, @bits)

    proof fold_keeps_remainder(rest, span, @bits)
    rest = (rest & low_bits(span)) ^ (rest >> span)
    span /= 2
  }

  proof algebra.already_reduced(rest, @modulus())
  rest
}

// Returns the remainder of a frame that's all ones. Each two turns of the ring cancel.
pub fn Ring.remainder_of_ones(self, frame_bits: Size) -> u64 {
  claim result == ones(frame_bits, @modulus())

  proof two_turns_cancel(frame_bits / (2 * @bits), frame_bits % (2 * @bits), @bits)
  var register = u64(0)
  for _count in 0..frame_bits % (2 * @bits) {
    invariant register == ones(_count, @modulus())

    proof one_goes_in(_count, @bits)
    register = @remainder((register << 1) | 1)
  }

  register
}

// A burst's pattern, whose lowest bit is 1, and the power of x that the bit stands at modulo c.
pub data Trapped { pattern: u32, offset: Size }

// Whether this is a burst of up to `burst_bits` that would leave the remainder.
pub spec fn Ring.explains(self, trapped: Trapped, remainder: u64, burst_bits: Int) -> Bool {
  trapped.pattern & 1 == 1
    and u64(trapped.pattern).bit_width() <= burst_bits
    and trapped.offset < @bits
    and shifted(trapped.pattern, trapped.offset, @modulus()) == remainder
}

// Rotates the register until all its ones sit in the lowest `burst_bits`, stopping only where a one
// is at the bottom. Returns none if they never do.
pub fn Ring.trap(self, remainder: u64, burst_bits: BurstBits) -> Trapped? {
  proved require is_reduced(remainder, @modulus()), burst_bits <= @bits
  claim if result is some(trapped) { @explains(trapped, remainder, burst_bits) }
  claim every burst: Trapped {
    if @explains(burst, remainder, burst_bits) { result is not none }
  }

  prove every burst: Trapped {
    if @explains(burst, remainder, burst_bits) { @traps_at(burst.offset, remainder, burst_bits) }
  } by {
    burst_is_trapped(self, burst, remainder, burst_bits)
  }

  var untried = remainder
  proof traps_are_at_ones(self, remainder, burst_bits)
  while untried != 0 {
    proof try_lowest_one(self, untried, remainder, burst_bits)
    offset = untried.trailing_zeros()
    register = @rotate_down(remainder, offset)
    proof rotation_divides(self, remainder, offset)
    if register >> burst_bits == 0 { return Trapped { pattern: u32(register), offset } }
    untried &= untried - 1
  }

  none
}

fn Ring.rotate_down(self, register: u64, count: Size) -> u64 {
  require count <= @bits

  ((register >> count) | (register <<% (@bits - count))) & low_bits(@bits)
}

fn low_bits(count: RingBits) -> u64 { (u64(1) << count) - 1 }
