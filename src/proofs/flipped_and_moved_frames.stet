// Why there is a frame for each flip and each slip, for the proofs that have to show one.

part of wire

pub spec fn flipped(frame: [u8], pattern: u64, last: Size, order: BitOrder) -> [u8] {
  opaque

  require pattern.bit_width() <= last + 1
  claim differ_by(frame, result, pattern, last, order)

  bytes = range_list(0, frame.size).map(i => {
    if i <= last / 8 { frame[i] ^ mask_for(i, pattern, last, order) } else { frame[i] }
  })

  proof next_byte(pattern, last + 1)
  proof flipping_bytes_flips_bits(frame, bytes, 0, pattern, last, order)
  bytes
}

// The frame with its first `count` bits read from `delay` places later, and `fill` at `gap`.
pub spec fn moved(
  frame: [u8],
  delay: Int,
  gap: Int,
  fill: Bool,
  count: Size,
  order: BitOrder,
) -> [u8] {
  opaque

  require count <= 8 * frame.size
  decreases count
  claim result.size == frame.size
  claim every at in 0..count {
    bit_at(result, at, order)
      == if at == gap { u64(fill) } else { bit_at(frame, at + delay, order) }
  }

  if count == 0 { return frame }
  last = count - 1
  so_far = moved(frame, delay, gap, fill, last, order)
  wanted = if last == gap { u64(fill) } else { bit_at(frame, last + delay, order) }
  if bit_at(so_far, last, order) == wanted { return so_far }

  changed = flipped(so_far, 1, last, order)
  prove coefficient(1, 0) == 1 by bits
  prove every at in 0..last { bit_at(changed, at, order) == bit_at(so_far, at, order) } by {
    flipped_bit(so_far, changed, 1, last, at, order)
  }

  proof flipped_bit(so_far, changed, 1, last, last, order)
  changed
}
