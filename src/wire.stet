// Reads and flips a frame's bits by their position on the wire. In a number, the bit that was sent
// last is the lowest.

// Which bit of each byte is sent first. SPI, I2C and CAN usually send the highest, and a UART, as
// on RS-485, sends the lowest. A burst that crosses two bytes is only one run in the wire's own
// order.
pub type BitOrder = high_first | low_first

// Returns the 64 bits that start at a byte.
pub inline fn word_at(frame: [u8], byte: Size, order: BitOrder) -> u64 {
  in_wire_order(frame.load_le64(byte), order)
}

// Returns the first few bits of these bytes.
pub fn first_bits(bytes: [u8], count: Int, order: BitOrder) -> u64 {
  require 0 < count < 64

  in_wire_order(bytes.load_le64_padded(), order) >> (64 - count)
}

// Flips the bits of a pattern whose lowest bit is at the position `last`.
pub fn flip(edit frame: [u8], pattern: u64, last: Size, order: BitOrder) {
  shift = 7 - last % 8
  var byte = last / 8, rest = pattern >> (8 - shift)
  frame[byte] ^= in_memory_order(u8.wrap(pattern <<% shift), order)
  while rest != 0 {
    byte -= 1
    frame[byte] ^= in_memory_order(u8.wrap(rest), order)
    rest >>= 8
  }
}

inline fn in_wire_order(little_endian: u64, order: BitOrder) -> u64 {
  match order {
    :high_first => little_endian.swap_bytes()
    :low_first => little_endian.reverse_bits()
  }
}

inline fn in_memory_order(bits: u8, order: BitOrder) -> u8 {
  match order {
    :high_first => bits
    :low_first => bits.reverse_bits()
  }
}
