// Mends bursts at the ends and the middle of frames that are as long as their polynomials allow.

import firecode { Burst, Code, Polynomials, Tally }

fn try_code(code: Code) {
  var frame = List.filled_by(code.frame_bytes(), at => u8.wrap(at * 157 + (at >> 11)))
  code.seal(edit frame)
  sent = copy frame

  var tally = Tally.new()
  length = code.burst_bits()
  last_start = code.frame_bits() - length
  for start in [0, last_start / 2, last_start] {
    for bit in start..start + length { frame[bit / 8] ^= u8(0x80) >> (bit % 8) }
    expected = Burst { start, length, pattern: u32((1 << length) - 1) }
    if code.mend(edit frame, edit tally) != expected or frame != sent {
      panic("a burst at bit {start} of {code.frame_bits()} wasn't mended")
    }
  }
}

fn main() {
  try_code(Code.new(3_014_633, 12, Polynomials { ring_bits: 23, field: 0x2_0009 }))
  try_code(Code.new(31 * ((1 << 16) - 1), 16))
  try_code(Code.new(47 * ((1 << 24) - 1), 24))
  try_code(Code.new((1 << 24) - 1, 1))
}
