// Why a code can tell what becomes of inverted or slipped frames without being given one.

part of firecode

proof fn inverting_adds_ones(code: Code, sent: [u8], arrived: [u8]) {
  require code.is_sealed(sent), code.is_inverted(sent, arrived)
  claim code.ring_damage(arrived) == algebra.ones(code.frame_bits(), code.ring.modulus())
  claim code.field_damage(arrived) == algebra.ones(code.frame_bits(), code.field.modulus)

  wire.inverse_goes_in(sent, arrived, code.frame_bits(), code.order, code.ring.modulus())
  wire.inverse_goes_in(sent, arrived, code.frame_bits(), code.order, code.field.modulus)
}

proof fn whole_frame_in_ring(code: Code) {
  spec offset = code.frame_bits() % code.ring.bits
  spec m = code.ring.modulus()

  claim shifted(1, code.frame_bits(), m) == u64(1) << offset

  (turns, bits) = (code.frame_bits() / code.ring.bits, code.ring.bits)
  turns_change_nothing(1, turns, bits)
  algebra.shifts_add(1, turns * bits, offset, m)
  power_is_a_bit(offset, bits)
}

proof fn power_is_a_bit(power: Int, bits: Int) {
  spec m = algebra.ring_of(bits)

  require 0 <= power < bits <= 63

  claim shifted(1, power, m) == u64(1) << power

  prove (u64(1) <<% power).bit_width() == power + 1 and u64(1) <<% power == u64(1) << power by bits
  algebra.compare_degrees(u64(1) <<% power, m)
  algebra.already_reduced(u64(1) <<% power, m)
  algebra.times_shifted_word(1, 1, power, m)
}

proof fn slip_decides_the_answer(code: Code, kind: Slip, sent: [u8], arrived: [u8]) {
  require code.is_sealed(sent), kind.turns(sent, arrived, code.frame_bits(), code.order)
  claim code.is_unexplained(arrived) == code.rejects(code.damage_from(kind))

  whole_frame_in_ring(code)
  ring_has_an_inverse(code.design)
  slip.slip_adds_its_damage(kind, sent, arrived, code.frame_bits(), code.order, code.ring.modulus())
  slip.slip_adds_its_damage(kind, sent, arrived, code.frame_bits(), code.order, code.field.modulus)
  prove code.damage_to(arrived) == code.damage_from(kind)
}

proof fn slip_has_a_kind(code: Code, sent: [u8], arrived: [u8]) {
  require code.is_slipped(sent, arrived)
  claim any kind: Slip { kind.turns(sent, arrived, code.frame_bits(), code.order) }

  is_late = wire.is_one_bit_late(sent, arrived, code.frame_bits(), code.order)
  (earlier, later) = if is_late { (sent, arrived) } else { (arrived, sent) }
  first = wire.bit_at(earlier, 0, code.order) == 1
  last = wire.bit_at(later, code.frame_bits() - 1, code.order) == 1
  prove Slip { is_late, first, last }.turns(sent, arrived, code.frame_bits(), code.order)
}
