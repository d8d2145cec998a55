// Why `rejects_inverted` and `rejects_bit_slip` are right, though neither is given a frame.

part of firecode

proof fn inverting_adds_ones(code: Code, sent: [u8], arrived: [u8]) {
  require code.is_sealed(sent), code.is_inverted(sent, arrived)
  claim code.ring_damage(arrived) == algebra.ones(code.frame_bits(), code.ring.modulus())
  claim code.field_damage(arrived) == algebra.ones(code.frame_bits(), code.field.modulus)

  wire.inverse_goes_in(sent, arrived, code.frame_bits(), code.order, code.ring.modulus())
  wire.inverse_goes_in(sent, arrived, code.frame_bits(), code.order, code.field.modulus)
}

proof fn whole_frame_in_ring(code: Code) {
  spec offset = code.frame_bits() % code.ring.bits
  spec m = code.ring.modulus()

  claim shifted(1, code.frame_bits(), m) == u64(1) << offset

  (turns, bits) = (code.frame_bits() / code.ring.bits, code.ring.bits)
  turns_change_nothing(1, turns, bits)
  algebra.shifts_add(1, turns * bits, offset, m)
  power_is_a_bit(offset, bits)
}

proof fn power_is_a_bit(power: Int, bits: Int) {
  spec m = algebra.ring_of(bits)

  require 0 <= power < bits <= 63

  claim shifted(1, power, m) == u64(1) << power

  algebra.already_reduced(u64(1) <<% power, m)
}

proof fn slip_decides_the_answer(code: Code, kind: Slip, sent: [u8], arrived: [u8]) {
  require code.is_sealed(sent), kind.describes(sent, arrived, code.frame_bits(), code.order)
  claim code.is_unexplained(arrived) == code.rejects(code.damage_from(kind))

  whole_frame_in_ring(code)
  slip.slip_adds_its_damage(kind, sent, arrived, code.frame_bits(), code.order, code.ring.modulus())
  slip.slip_adds_its_damage(kind, sent, arrived, code.frame_bits(), code.order, code.field.modulus)
  prove code.damage_to(arrived) == code.damage_from(kind)
}

// Adds the product of the two polynomials, times x^power. At the frame's end that changes its last
// bit, and at its start, its first.
spec fn Code.other_sealed(self, sealed: [u8], power: Size) -> [u8] {
  opaque

  require @is_sealed(sealed), power < @data_bits()
  claim @is_sealed(result)
  claim if power == 0 {
    wire.bit_at(result, @frame_bits() - 1, @order) != wire.bit_at(sealed, @frame_bits() - 1, @order)
  }

  claim if power == @data_bits() - 1 {
    wire.bit_at(result, 0, @order) != wire.bit_at(sealed, 0, @order)
  }

  (p, last) = (@field.modulus, @frame_bits() - 1 - power)
  halfway = wire.flipped(sealed, p, last, @order)
  other = wire.flipped(halfway, p, last - @ring.bits, @order)
  proof product_keeps_seal(self, sealed, halfway, other, power)
  proof product_changes_ends(self, sealed, halfway, other, power)
  other
}

proof fn product_keeps_seal(code: Code, a: [u8], b: [u8], c: [u8], power: Size) {
  spec p = code.field.modulus
  spec last = code.frame_bits() - 1 - power

  require code.is_sealed(a), power < code.data_bits()
  require wire.differ_by(a, b, p, last, code.order)
  require wire.differ_by(b, c, p, last - code.ring.bits, code.order)

  claim code.is_sealed(c)

  ring = code.ring.modulus()
  flip_adds_to_remainders(code, a, b, p, power)
  flip_adds_to_remainders(code, b, c, p, power + code.ring.bits)
  algebra.times_modulus(1, p)
  turns_change_nothing(reduced(p, ring), 1, code.ring.bits)
  algebra.shifts_add(reduced(p, ring), code.ring.bits, power, ring)
  prove code.ring_damage(c) == 0
}

proof fn product_changes_ends(code: Code, a: [u8], b: [u8], c: [u8], power: Size) {
  spec p = code.field.modulus
  spec end = code.frame_bits() - 1

  require a.size == code.frame_bytes(), power < code.data_bits()
  require wire.differ_by(a, b, p, end - power, code.order)
  require wire.differ_by(b, c, p, end - power - code.ring.bits, code.order)

  claim if power == 0 {
    wire.bit_at(c, end, code.order) != wire.bit_at(a, end, code.order)
  }

  claim if power == code.data_bits() - 1 {
    wire.bit_at(c, 0, code.order) != wire.bit_at(a, 0, code.order)
  }

  end_terms_are_ones(p)
  wire.flipped_bit(a, b, p, end - power, end, code.order)
  wire.flipped_bit(b, c, p, end - power - code.ring.bits, end, code.order)
  wire.flipped_bit(a, b, p, end - power, 0, code.order)
  wire.flipped_bit(b, c, p, end - power - code.ring.bits, 0, code.order)
}

proof fn end_terms_are_ones(p: u64) {
  require p & 1 == 1
  claim wire.coefficient(p, 0) == 1 and wire.coefficient(p, p.bit_width() - 1) == 1 by bits
}

// Any sealed frame will do to start from.
proof fn slip_can_happen(code: Code, kind: Slip, sealed: [u8]) {
  require code.is_sealed(sealed), not code.rejects(code.damage_from(kind))
  claim code.lets_a_slip_through()

  (at, lost, power) = if kind.is_late {
    (0, kind.first, code.data_bits() - 1)
  } else {
    (code.frame_bits() - 1, kind.last, 0)
  }

  has_it = lost == (wire.bit_at(sealed, at, code.order) == 1)
  sent = if has_it { sealed } else { code.other_sealed(sealed, power) }
  arrived = kind.of(sent, code.frame_bits(), code.order)
  slip_decides_the_answer(code, kind, sent, arrived)
}
