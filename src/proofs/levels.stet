// Why comparing bytes finds a frame whose bits are nearly all alike, and what remainder is left if
// they all are.

part of wire

// How many bits of a byte come before the first that differs from the level, if the first few are
// skipped.
spec fn first_differing(byte: u8, level: u8, skipped: Int, order: BitOrder) -> Int {
  require 0 <= skipped < 8

  (in_memory_order(byte ^ level, order) & (u8(0xff) >> skipped)).leading_zeros()
}

proof fn byte_shows_differing_bit(
  frame: [u8],
  level: u8,
  byte: Int,
  skipped: Int,
  order: BitOrder,
) {
  require 0 <= byte < frame.size, 0 <= skipped < 8, level == 0 or level == 0xff

  spec first = first_differing(frame[byte], level, skipped, order)

  claim skipped <= first <= 8
  claim every at in 8 * byte + skipped..8 * byte + first {
    bit_at(frame, at, order) == u64(level & 1)
  }

  claim if first < 8 { bit_at(frame, 8 * byte + first, order) != u64(level & 1) }

  first_difference(frame[byte], level, skipped, order)
  prove every at in 8 * byte + skipped..8 * byte + first {
    bit_at(frame, at, order) == u64(level & 1)
  } by {
    byte_shows_in_bit(frame[byte], level, skipped, at % 8, order)
  }
}

proof fn bytes_show_level(frame: [u8], level: u8, from: Int, to: Int, order: BitOrder) {
  require 0 <= from <= to <= frame.size, level == 0 or level == 0xff
  require every i in from..to { frame[i] == level }
  claim every at in 8 * from..8 * to { bit_at(frame, at, order) == u64(level & 1) }
}

proof fn byte_shows_in_bit(byte: u8, level: u8, skipped: Int, at: Int, order: BitOrder) {
  require 0 <= skipped <= at < 8, level == 0 or level == 0xff
  claim if at < first_differing(byte, level, skipped, order) {
    bit_of_byte(byte, at, order) == u64(level & 1)
  } by bits
}

proof fn first_difference(byte: u8, level: u8, skipped: Int, order: BitOrder) {
  require 0 <= skipped < 8, level == 0 or level == 0xff

  spec first = first_differing(byte, level, skipped, order)

  claim skipped <= first <= 8 by bits
  claim if first < 8 { bit_of_byte(byte, first, order) != u64(level & 1) } by bits
}

pub proof fn short_damage_leaves_level(
  dead: [u8],
  arrived: [u8],
  count: Int,
  from: Int,
  to: Int,
  burst_bits: Int,
  order: BitOrder,
) {
  require count <= 8 * dead.size, to <= from + burst_bits
  require differ_only_in(arrived, dead, from, to, order)
  claim arrived.size == dead.size
  claim if is_all(dead, 0, count, order) { is_nearly_all(arrived, 0, count, burst_bits, order) }
  claim if is_all(dead, 1, count, order) { is_nearly_all(arrived, 1, count, burst_bits, order) }

  prove if is_all(dead, 0, count, order) {
    is_all_outside(arrived, 0, count, from, from + burst_bits, order)
  }

  prove if is_all(dead, 1, count, order) {
    is_all_outside(arrived, 1, count, from, from + burst_bits, order)
  }
}

pub proof fn level_goes_in(frame: [u8], bit: u64, count: Int, order: BitOrder, m: u64) {
  require count >= 0, bit <= 1, is_all(frame, bit, count, order)
  decreases count
  claim register_after(frame, count, order, m) == if bit == 1 { algebra.ones(count, m) } else { 0 }

  if count > 0 { level_goes_in(frame, bit, count - 1, order, m) }
}
