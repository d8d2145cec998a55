// Codes and frames that several test files use.

import codec
import firecode { BitOrder, Burst, Code, Polynomials }
import random
import ./plain

// The code on GSM's control channels: (x^23 + 1)(x^17 + x^3 + 1).
pub const gsm = Polynomials { ring_bits: 23, field: 0x2_0009 }

// The code in README.md's first example, unless an argument says otherwise.
pub fn shed_code(
  data_bytes: Int = 10,
  order: BitOrder = :low_first,
  reject_dead_wire: Bool = true,
) -> Code {
  Code.for_data(data_bytes, 8, none, order, reject_dead_wire, detect_bits: 24)
}

// Draws a code with any ring that's allowed, and any irreducible polynomial, primitive or not.
pub fn random_code(
  edit rng: random.Rng,
  max_burst_bits: Int,
  max_frame_bits: Int,
  order: BitOrder = :high_first,
  reject_dead_wire: Bool = false,
) -> Code {
  burst_bits = 1 + rng.below(max_burst_bits)
  loop {
    ring_bits = 2 * burst_bits - 1 + excess(edit rng, 64 - 2 * burst_bits)
    degree = burst_bits + excess(edit rng, 32 - burst_bits)
    field = u64((1 << degree) | rng.below(1 << degree) | 1)
    frame_bits = 1 + rng.below(max_frame_bits)
    polynomials = Polynomials { ring_bits, field }
    return Code.new(frame_bits, burst_bits, polynomials, order, reject_dead_wire) catch _ {
      continue
    }
  }
}

// Polynomials that are only just long enough are the likeliest to go wrong, so they come up often.
fn excess(edit rng: random.Rng, most: Int) -> Int {
  rng.below(1 + if rng.chance(0.5) { min(most, 1) } else { most })
}

pub fn generator_of(code: Code) -> List<Bool> {
  plain.generator(code.polynomials().ring_bits, code.polynomials().field)
}

pub fn bytes(hex: Str) -> List<u8> { codec.from_hex(hex.replace(" ", "")) else panic("not hex") }

// Fills the rest of the frame with zeros, and seals it.
pub fn sealed(code: Code, data: [u8]) -> List<u8> {
  var frame = data + List.filled(code.frame_bytes() - data.size, u8(0))
  code.seal(edit frame)
  frame
}

pub fn random_frame(edit rng: random.Rng, code: Code) -> List<u8> {
  sealed(code, rng.bytes(code.frame_bytes()))
}

pub fn random_burst(edit rng: random.Rng, code: Code) -> Burst {
  length = if rng.chance(0.5) { code.burst_bits() } else { 1 + rng.below(code.burst_bits()) }
  pattern = u32((1 << (length - 1)) | rng.below(1 << length) | 1)
  Burst { start: rng.below(code.frame_bits() - length + 1), length, pattern }
}

// Lists every burst that the code is meant to mend.
pub fn every_burst(code: Code) -> List<Burst> {
  var bursts = List<Burst>()
  for pattern in 1..1 << code.burst_bits() by 2 {
    length = u64(pattern).bit_width()
    for start in 0..=code.frame_bits() - length {
      bursts.push(Burst { start, length, pattern: u32(pattern) })
    }
  }

  bursts
}

pub fn damaged(frame: [u8], burst: Burst) -> List<u8> {
  var received = copy frame
  plain.flip(edit received, burst.start, burst.pattern)
  received
}

// Turns bytes whose high bit is sent first into those that put the same bits on the wire, or back.
pub fn in_order(frame: [u8], order: BitOrder) -> List<u8> {
  frame.map(byte => if order is :high_first { byte } else { byte.reverse_bits() })
}
