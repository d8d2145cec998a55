// Why comparing bytes finds a frame whose bits are all alike, and what remainder that leaves.

part of wire

proof fn bytes_show_level(frame: [u8], level: u8, count: Size, order: BitOrder) {
  spec bytes = count / 8
  spec odd_bits = count % 8

  require count <= 8 * frame.size, level == 0 or level == 0xff

  claim is_all(frame, u64(level & 1), count, order)
    == ((every i in 0..bytes { frame[i] == level })
      and (odd_bits == 0 or in_memory_order(frame[bytes] ^ level, order) >> (8 - odd_bits) == 0))

  bit = u64(level & 1)
  if is_all(frame, bit, count, order) {
    prove every i in 0..bytes { frame[i] == level } by {
      bits_show_in_byte(frame, level, count, i, 8, order)
    }

    if odd_bits > 0 {
      bits_show_in_byte(frame, level, count, bytes, odd_bits, order)
    }
  } else {
    prove every at in 0..count {
      if frame[at / 8] == level
          or (at / 8 == bytes
            and in_memory_order(frame[bytes] ^ level, order) >> (8 - odd_bits) == 0) {
        bit_at(frame, at, order) == bit
      }
    } by {
      byte_shows_in_bit(frame[at / 8], level, at % 8, min(8, count - 8 * (at / 8)), order)
    }
  }
}

proof fn byte_shows_in_bit(byte: u8, level: u8, at: Int, used: Int, order: BitOrder) {
  require 0 <= at < used <= 8, level == 0 or level == 0xff
  claim if byte == level or in_memory_order(byte ^ level, order) >> (8 - used) == 0 {
    bit_of_byte(byte, at, order) == u64(level & 1)
  } by bits
}

proof fn bits_show_in_byte(
  frame: [u8],
  level: u8,
  count: Size,
  byte: Size,
  used: Int,
  order: BitOrder,
) {
  require 0 < used <= 8, 8 * byte + used <= count <= 8 * frame.size, level == 0 or level == 0xff
  require is_all(frame, u64(level & 1), count, order)
  claim in_memory_order(frame[byte] ^ level, order) >> (8 - used) == 0
  claim if used == 8 { frame[byte] == level }

  first = in_memory_order(frame[byte] ^ level, order).leading_zeros()
  first_difference(frame[byte], level, used, order)
  if first < used {
    prove bit_at(frame, 8 * byte + first, order) == bit_of_byte(frame[byte], first, order)
  }
}

proof fn first_difference(byte: u8, level: u8, used: Int, order: BitOrder) {
  spec difference = in_memory_order(byte ^ level, order)
  spec first = difference.leading_zeros()

  require 0 < used <= 8, level == 0 or level == 0xff

  claim if first < 8 {
    bit_of_byte(byte, first, order) != u64(level & 1)
  } else {
    byte == level
  } by bits

  claim if first >= used { difference >> (8 - used) == 0 } by bits
}

pub proof fn level_goes_in(frame: [u8], bit: u64, count: Int, order: BitOrder, m: u64) {
  require count >= 0, bit <= 1, is_all(frame, bit, count, order)
  decreases count
  claim register_after(frame, count, order, m) == if bit == 1 { algebra.ones(count, m) } else { 0 }

  if count > 0 { level_goes_in(frame, bit, count - 1, order, m) }
}
