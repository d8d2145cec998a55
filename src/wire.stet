// Reads and flips a frame's bits by their position on the wire, where each byte's highest bit is
// sent first. In a number, the bit that was sent last is the lowest.

// Returns the 64 bits that start at a byte.
pub inline fn word_at(frame: [u8], byte: Size) -> u64 { frame.load_be64(byte) }

// Returns the first few bits of these bytes.
pub fn first_bits(bytes: [u8], count: Int) -> u64 {
  require 0 < count < 64

  bytes.load_le64_padded().swap_bytes() >> (64 - count)
}

// Flips the bits of a pattern whose lowest bit is at the position `last`.
pub fn flip(edit frame: [u8], pattern: u64, last: Size) {
  shift = 7 - last % 8
  var byte = last / 8, rest = pattern >> (8 - shift)
  frame[byte] ^= u8.wrap(pattern <<% shift)
  while rest != 0 {
    byte -= 1
    frame[byte] ^= u8.wrap(rest)
    rest >>= 8
  }
}
