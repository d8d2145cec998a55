// What becomes of a frame's remainder if it's inverted or read one bit late, and why there is a
// frame for each flip and each slip.

part of wire

pub proof fn inverse_goes_in(a: [u8], b: [u8], count: Int, order: BitOrder, m: u64) {
  require count >= 0, is_inverse(a, b, count, order)
  decreases count
  claim register_after(b, count, order, m)
    == register_after(a, count, order, m) ^ algebra.ones(count, m)

  if count > 0 {
    inverse_goes_in(a, b, count - 1, order, m)
    (before, ones) = (register_after(a, count - 1, order, m), algebra.ones(count - 1, m))
    prove bit_at(b, count - 1, order) == bit_at(a, count - 1, order) ^ 1
    algebra.sum_times_x(before, ones, m)
    algebra.regroup(times_x(before, m), times_x(ones, m), bit_at(a, count - 1, order), 1)
  }
}

pub proof fn late_frame_goes_in(a: [u8], b: [u8], count: Int, order: BitOrder, m: u64) {
  spec lost = if bit_at(a, 0, order) == 1 { shifted(1, count, m) } else { 0 }

  require count >= 1, is_one_bit_late(a, b, count, order)
  decreases count

  claim register_after(b, count, order, m)
    == times_x(register_after(a, count, order, m), m) ^ lost ^ bit_at(b, count - 1, order)

  lost_before = if bit_at(a, 0, order) == 1 { shifted(1, count - 1, m) } else { 0 }
  if count > 1 {
    late_frame_goes_in(a, b, count - 1, order, m)
    prove bit_at(b, count - 2, order) == bit_at(a, count - 1, order)
  }

  prove register_after(b, count - 1, order, m) == register_after(a, count, order, m) ^ lost_before
  algebra.sum_times_x(register_after(a, count, order, m), lost_before, m)
}

pub spec fn flipped(frame: [u8], pattern: u64, last: Size, order: BitOrder) -> [u8] {
  opaque

  require pattern.bit_width() <= last + 1
  claim differ_by(frame, result, pattern, last, order)

  bytes = range_list(0, frame.size).map(i => {
    if i <= last / 8 { frame[i] ^ mask_for(i, pattern, last, order) } else { frame[i] }
  })

  proof next_byte(pattern, last + 1)
  proof flipping_bytes_flips_bits(frame, bytes, 0, pattern, last, order)
  bytes
}

// The frame with its first `count` bits read from `delay` places later, and `fill` at `gap`.
pub spec fn moved(
  frame: [u8],
  delay: Int,
  gap: Int,
  fill: Bool,
  count: Size,
  order: BitOrder,
) -> [u8] {
  opaque

  require count <= 8 * frame.size
  decreases count
  claim result.size == frame.size
  claim every at in 0..count {
    bit_at(result, at, order)
      == if at == gap { u64(fill) } else { bit_at(frame, at + delay, order) }
  }

  if count == 0 { return frame }
  last = count - 1
  so_far = moved(frame, delay, gap, fill, last, order)
  wanted = if last == gap { u64(fill) } else { bit_at(frame, last + delay, order) }
  if bit_at(so_far, last, order) == wanted { return so_far }

  changed = flipped(so_far, 1, last, order)
  prove coefficient(1, 0) == 1 by bits
  prove every at in 0..last { bit_at(changed, at, order) == bit_at(so_far, at, order) } by {
    flipped_bit(so_far, changed, 1, last, at, order)
  }

  proof flipped_bit(so_far, changed, 1, last, last, order)
  changed
}
