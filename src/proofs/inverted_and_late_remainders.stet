// What becomes of a frame's remainder if it's inverted or read one bit late.

part of wire

pub proof fn inverse_goes_in(a: [u8], b: [u8], count: Int, order: BitOrder, m: u64) {
  require count >= 0, is_inverse(a, b, count, order)
  decreases count
  claim register_after(b, count, order, m)
    == register_after(a, count, order, m) ^ algebra.ones(count, m)

  if count > 0 {
    inverse_goes_in(a, b, count - 1, order, m)
    (before, ones) = (register_after(a, count - 1, order, m), algebra.ones(count - 1, m))
    prove bit_at(b, count - 1, order) == bit_at(a, count - 1, order) ^ 1
    algebra.sum_times_x(before, ones, m)
    algebra.regroup(times_x(before, m), times_x(ones, m), bit_at(a, count - 1, order), 1)
  }
}

pub proof fn late_frame_goes_in(a: [u8], b: [u8], count: Int, order: BitOrder, m: u64) {
  spec lost = if bit_at(a, 0, order) == 1 { shifted(1, count, m) } else { 0 }

  require count >= 1, is_one_bit_late(a, b, count, order)
  decreases count

  claim register_after(b, count, order, m)
    == times_x(register_after(a, count, order, m), m) ^ lost ^ bit_at(b, count - 1, order)

  lost_before = if bit_at(a, 0, order) == 1 { shifted(1, count - 1, m) } else { 0 }
  if count > 1 {
    late_frame_goes_in(a, b, count - 1, order, m)
    prove bit_at(b, count - 2, order) == bit_at(a, count - 1, order)
  }

  prove register_after(b, count - 1, order, m) == register_after(a, count, order, m) ^ lost_before
  algebra.sum_times_x(register_after(a, count, order, m), lost_before, m)
}
