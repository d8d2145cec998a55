// Why a slip's damage is the same for every frame with the same remainder.

part of slip

pub proof fn slip_adds_its_damage(
  slip: Slip,
  sent: [u8],
  arrived: [u8],
  count: Int,
  order: BitOrder,
  m: u64,
) {
  spec mark = register_after(sent, count, order, m)
  spec left = register_after(arrived, count, order, m)

  require count >= 1, m >= 2, m & 1 == 1, slip.describes(sent, arrived, count, order)

  claim left ^ mark == slip.damage(mark, shifted(1, count, m), m)

  if slip.is_late {
    wire.late_frame_goes_in(sent, arrived, count, order, m)
  } else {
    damage = slip.damage(mark, shifted(1, count, m), m)
    lost = if slip.first { shifted(1, count, m) } else { 0 }
    wire.late_frame_goes_in(arrived, sent, count, order, m)
    prove mark == algebra.times_x(left, m) ^ lost ^ u64(slip.last)
    prove algebra.times_x(damage, m) == algebra.times_x(mark, m) ^ lost ^ u64(slip.last) ^ mark
    algebra.sum_times_x(left, mark, m)
    prove algebra.times_x(left ^ mark, m) == algebra.times_x(damage, m)
    algebra.sum_is_reduced(left, mark, m)
    algebra.step_is_undone(left ^ mark, m)
    algebra.step_is_undone(damage, m)
  }
}

// What arrives after this slip, if the frame has the bit that it loses.
pub spec fn Slip.of(self, sent: [u8], count: Size, order: BitOrder) -> [u8] {
  opaque

  require 1 <= count <= 8 * sent.size
  require if @is_late {
    @first == (bit_at(sent, 0, order) == 1)
  } else {
    @last == (bit_at(sent, count - 1, order) == 1)
  }

  claim @describes(sent, result, count, order)

  if @is_late {
    arrived = wire.moved(sent, 1, count - 1, @last, count, order)
    prove is_one_bit_late(sent, arrived, count, order)
    arrived
  } else {
    arrived = wire.moved(sent, -1, 0, @first, count, order)
    prove every at in 0..count - 1 { bit_at(sent, at, order) == bit_at(arrived, at + 1, order) }
    prove is_one_bit_late(arrived, sent, count, order)
    arrived
  }
}
