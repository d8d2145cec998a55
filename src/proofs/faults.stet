// What becomes of a frame's remainder if it's inverted.

part of wire

pub proof fn inverse_goes_in(a: [u8], b: [u8], count: Int, order: BitOrder, m: u64) {
  require count >= 0, is_inverse(a, b, count, order)
  decreases count
  claim register_after(b, count, order, m)
    == register_after(a, count, order, m) ^ algebra.ones(count, m)

  if count > 0 {
    unfold is_inverse(a, b, count, order)
    unfold is_inverse(a, b, count - 1, order)
    inverse_goes_in(a, b, count - 1, order, m)
    (before, ones) = (register_after(a, count - 1, order, m), algebra.ones(count - 1, m))
    next_bit_goes_in(a, count - 1, order, m)
    next_bit_goes_in(b, count - 1, order, m)
    algebra.one_more(count - 1, m)
    prove bit_at(b, count - 1, order) == bit_at(a, count - 1, order) ^ 1
    algebra.sum_times_x(before, ones, m)
    algebra.regroup(times_x(before, m), times_x(ones, m), bit_at(a, count - 1, order), 1)
  }
}
