// Why a slip's damage is the same for every frame with the same remainder.

part of slip

pub proof fn slip_adds_its_damage(
  slip: Slip,
  sent: [u8],
  arrived: [u8],
  count: Int,
  order: BitOrder,
  m: u64,
) {
  spec mark = register_after(sent, count, order, m)
  spec left = register_after(arrived, count, order, m)

  require count >= 1, m >= 2, m & 1 == 1, slip.turns(sent, arrived, count, order)

  claim left ^ mark == slip.damage(mark, shifted(1, count, m), m)

  if slip.is_late {
    wire.late_frame_goes_in(sent, arrived, count, order, m)
  } else {
    damage = slip.damage(mark, shifted(1, count, m), m)
    lost = if slip.first { shifted(1, count, m) } else { 0 }
    wire.late_frame_goes_in(arrived, sent, count, order, m)
    prove mark == algebra.times_x(left, m) ^ lost ^ u64(slip.last)
    prove algebra.times_x(damage, m) == algebra.times_x(mark, m) ^ lost ^ u64(slip.last) ^ mark
    algebra.sum_times_x(left, mark, m)
    prove algebra.times_x(left ^ mark, m) == algebra.times_x(damage, m)
    algebra.sum_is_reduced(left, mark, m)
    algebra.step_is_undone(left ^ mark, m)
    algebra.step_is_undone(damage, m)
  }
}

pub proof fn kind_is_listed(kind: Slip) { claim kinds.has(kind) }
