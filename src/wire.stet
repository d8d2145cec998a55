// Reads and flips a frame's bits by their position on the wire. In a number, the bit that was sent
// last is the lowest.

part proofs/bits, proofs/registers, proofs/damage, proofs/levels
part proofs/inverted_and_late_remainders, proofs/flipped_and_moved_frames

import ./algebra { reduced, shifted, times_x }

// Which bit of each byte is sent first. SPI, I2C and CAN usually send the highest, and a UART, as
// on RS-485, sends the lowest. A burst that crosses two bytes is only one run in the wire's own
// order.
pub type BitOrder = high_first | low_first

// The bit at a position, as 0 or 1. The first that's sent is at 0.
pub spec fn bit_at(frame: [u8], at: Int, order: BitOrder) -> u64 {
  opaque

  claim result <= 1

  if 0 <= at < 8 * frame.size { bit_of_byte(frame[at / 8], at % 8, order) } else { 0 }
}

spec fn bit_of_byte(byte: u8, at: Int, order: BitOrder) -> u64 {
  coefficient(byte, if order is :high_first { 7 - at } else { at })
}

// Whether two frames are the same outside the bits in `from..to`.
pub spec fn differ_only_in(a: [u8], b: [u8], from: Int, to: Int, order: BitOrder) -> Bool {
  opaque

  a.size == b.size and every at in 0..8 * a.size {
    from <= at < to or bit_at(a, at, order) == bit_at(b, at, order)
  }
}

// Whether `from..to` runs from the first bit in which two frames differ to the last.
pub spec fn damage_spans(a: [u8], b: [u8], from: Int, to: Int, order: BitOrder) -> Bool {
  differ_only_in(a, b, from, to, order)
    and bit_at(a, from, order) != bit_at(b, from, order)
    and bit_at(a, to - 1, order) != bit_at(b, to - 1, order)
}

// Whether two frames differ in each of their first bits.
pub spec fn is_inverse(a: [u8], b: [u8], count: Int, order: BitOrder) -> Bool {
  opaque

  claim if result { a.size == b.size }

  a.size == b.size and every at in 0..count { bit_at(a, at, order) != bit_at(b, at, order) }
}

// Whether `b` has the first bits of `a`, each one place sooner. The last of them can be either bit.
pub spec fn is_one_bit_late(a: [u8], b: [u8], count: Int, order: BitOrder) -> Bool {
  opaque

  claim if result { a.size == b.size }

  a.size == b.size and every at in 0..count - 1 { bit_at(b, at, order) == bit_at(a, at + 1, order) }
}

// Whether each of a frame's first bits is this one.
pub spec fn is_all(frame: [u8], bit: u64, count: Int, order: BitOrder) -> Bool {
  opaque

  every at in 0..count { bit_at(frame, at, order) == bit }
}

// Whether each of a frame's first bits is this one, apart from those in one run of `burst_bits`.
pub spec fn is_nearly_all(
  frame: [u8],
  bit: u64,
  count: Int,
  burst_bits: Int,
  order: BitOrder,
) -> Bool {
  opaque

  any from: Int {
    is_all_outside(frame, bit, count, from, from + burst_bits, order)
  }
}

// Whether each of a frame's first bits is this one, apart from those in `from..to`.
pub spec fn is_all_outside(
  frame: [u8],
  bit: u64,
  count: Int,
  from: Int,
  to: Int,
  order: BitOrder,
) -> Bool {
  opaque

  every at in 0..count { from <= at < to or bit_at(frame, at, order) == bit }
}

pub spec fn coefficient(polynomial: u64, power: Int) -> u64 {
  opaque

  claim result <= 1
  claim if power < 0 or power >= polynomial.bit_width() { result == 0 } by bits

  if 0 <= power < 64 { (polynomial >> power) & 1 } else { 0 }
}

// What a plain shift register holds after a frame's first bits have gone in, one at a time.
pub spec fn register_after(frame: [u8], count: Int, order: BitOrder, m: u64) -> u64 {
  opaque

  claim if count == 0 { result == 0 }
  claim if m >= 2 { algebra.is_reduced(result, m) }

  if count <= 0 { return 0 }
  earlier = times_x(register_after(frame, count - 1, order, m), m)
  proof algebra.sum_is_reduced(earlier, bit_at(frame, count - 1, order), m)
  earlier ^ bit_at(frame, count - 1, order)
}

// Whether a word holds just the `count` bits from `start` on.
pub spec fn holds_bits(word: u64, frame: [u8], start: Int, count: Int, order: BitOrder) -> Bool {
  opaque

  claim if result { word.bit_width() <= count }

  word.bit_width() <= count and every at in 0..count {
    bit_at(frame, start + at, order) == coefficient(word, count - 1 - at)
  }
}

// Whether two frames differ in just the bits of a pattern whose lowest bit is at `last`.
pub spec fn differ_by(a: [u8], b: [u8], pattern: u64, last: Int, order: BitOrder) -> Bool {
  opaque

  claim if result { a.size == b.size }

  a.size == b.size and every at in 0..8 * a.size {
    bit_at(b, at, order) == bit_at(a, at, order) ^ coefficient(pattern, last - at)
  }
}

// Returns the 64 bits that start at a byte.
pub inline fn word_at(frame: [u8], byte: Size, order: BitOrder) -> u64 {
  require byte + 8 <= frame.size
  claim holds_bits(result, frame, 8 * byte, 64, order)

  loaded = frame.load_le64(byte)
  word = in_wire_order(loaded, order)
  proof load_holds_bits(word, loaded, frame, byte, 64, order)
  word
}

// Returns the first few bits that start at a byte.
pub fn first_bits(frame: [u8], byte: Size, count: Int, order: BitOrder) -> u64 {
  require byte <= frame.size, 0 < count < 64
  claim holds_bits(result, frame, 8 * byte, count, order)

  loaded = frame[byte..].load_le64_padded()
  word = in_wire_order(loaded, order) >> (64 - count)
  proof load_holds_bits(word, loaded, frame, byte, count, order)
  word
}

// Whether a frame's first bits are all 0 or all 1, apart from at most one run of `burst_bits`.
pub fn is_nearly_constant(frame: [u8], count: Size, burst_bits: Size, order: BitOrder) -> Bool {
  require count <= 8 * frame.size
  claim result
    == (is_nearly_all(frame, 0, count, burst_bits, order)
      or is_nearly_all(frame, 1, count, burst_bits, order))

  nearly_repeats(frame, 0, count, burst_bits, order)
    or nearly_repeats(frame, 0xff, count, burst_bits, order)
}

fn nearly_repeats(frame: [u8], level: u8, count: Size, burst_bits: Size, order: BitOrder) -> Bool {
  require count <= 8 * frame.size, level == 0 or level == 0xff
  claim result == is_nearly_all(frame, u64(level & 1), count, burst_bits, order)

  // The run may as well start at the first bit that differs. Only a spare bit may differ after it.
  first = next_differing_bit(frame, level, 0, order)
  later = next_differing_bit(frame, level, first + burst_bits, order)
  prove if later >= count {
    is_all_outside(frame, u64(level & 1), count, first, first + burst_bits, order)
  }

  later >= count
}

// The position of the first bit from `from` on that differs from the level, or else the buffer's
// end.
fn next_differing_bit(frame: [u8], level: u8, from: Int, order: BitOrder) -> Size {
  require from >= 0, level == 0 or level == 0xff
  claim result <= 8 * frame.size
  claim every at in from..result { bit_at(frame, at, order) == u64(level & 1) }
  claim if result < 8 * frame.size {
    result >= from and bit_at(frame, result, order) != u64(level & 1)
  }

  byte = from / 8
  if byte >= frame.size { return 8 * frame.size }
  differing = in_memory_order(frame[byte] ^ level, order) & (u8(0xff) >> (from % 8))
  proof byte_shows_differing_bit(frame, level, byte, from % 8, order)
  if differing != 0 { return 8 * byte + differing.leading_zeros() }

  rest = frame[byte + 1..]
  found = byte + 1 + (rest.find_where(later => later != level) else rest.size)
  proof bytes_show_level(frame, level, byte + 1, found, order)
  if found == frame.size { return 8 * found }

  proof byte_shows_differing_bit(frame, level, found, 0, order)
  8 * found + in_memory_order(frame[found] ^ level, order).leading_zeros()
}

// Flips the bits of a pattern whose lowest bit is at the position `last`.
pub fn flip(edit frame: [u8], pattern: u64, last: Size, order: BitOrder) {
  require last < 8 * frame.size, pattern.bit_width() <= last + 1
  claim differ_by(old frame, frame, pattern, last, order)
  claim never panics

  shift = 7 - last % 8
  var byte = last / 8, rest = pattern >> (8 - shift)
  proof next_byte(pattern, -shift)
  frame[byte] ^= in_memory_order(u8.wrap(pattern <<% shift), order)
  while rest != 0 {
    invariant 0 <= byte <= last / 8, rest == terms_from(pattern, last + 1 - 8 * byte)

    proof next_byte(pattern, last + 1 - 8 * byte)
    byte -= 1
    frame[byte] ^= in_memory_order(u8.wrap(rest), order)
    rest >>= 8
  }

  proof flipping_bytes_flips_bits(old frame, frame, byte, pattern, last, order)
}

inline fn in_wire_order(little_endian: u64, order: BitOrder) -> u64 {
  match order {
    :high_first => little_endian.swap_bytes()
    :low_first => little_endian.reverse_bits()
  }
}

inline fn in_memory_order(bits: u8, order: BitOrder) -> u8 {
  match order {
    :high_first => bits
    :low_first => bits.reverse_bits()
  }
}
