// Why the check bits that `seal` sets clear both remainders.

part of firecode

proof fn ring_has_an_inverse(checked: Design) {
  spec polynomial = algebra.ring_of(checked.ring_bits)

  claim residue_of(reduced(polynomial, checked.field), checked.field) != 0

  design.field_has_not_repeated(checked, 1)
  algebra.times_ring(1, checked.ring_bits, checked.field)
  algebra.shift_cancels(reduced(polynomial, checked.field), 0, 64, checked.field)
}

// `multiple` times x^c + 1 has the remainder `wanted`.
proof fn divider_gives_multiple(code: Code, wanted: u64, multiple: u64) {
  spec m = code.field.modulus

  require is_reduced(wanted, m),
    multiple == times(code.ring_divider.factor, residue_of(wanted, m), m)

  claim shifted(multiple, code.ring.bits, m) ^ multiple == wanted

  ring = reduced(code.ring.modulus(), m)
  algebra.inverse_undoes(residue_of(wanted, m), residue_of(ring, m), code.ring_divider.factor, m)
  algebra.product_of_shifts(multiple, 0, ring, 64, m)
  algebra.shift_cancels(times(multiple, ring, m), wanted, 64, m)
  algebra.times_commutes(multiple, code.ring.modulus(), m)
  algebra.times_ring(multiple, code.ring.bits, m)
}

proof fn multiple_clears_the_field(code: Code, ring: u64, field: u64, residue: u32, multiple: u64) {
  spec m = code.field.modulus

  require is_reduced(ring, code.ring.modulus()), is_reduced(field, m)
  require residue == residue_of(field, m) ^ residue_of(reduced(ring, m), m)
  require multiple == times(code.ring_divider.factor, residue, m)

  claim field ^ reduced(ring ^ multiple, m) == shifted(reduced(multiple, m), code.ring.bits, m)
  claim (ring ^ multiple).bit_width() <= code.check_bits()
  claim multiple.bit_width() + code.ring.bits <= code.check_bits()

  algebra.sum_shifted(field, reduced(ring, m), 64, m)
  algebra.sum_is_reduced(field, reduced(ring, m), m)
  divider_gives_multiple(code, field ^ reduced(ring, m), multiple)
  algebra.times_sum(1, ring, multiple, m)
  algebra.already_reduced(multiple, m)
  gf2.degree_grows(ring, multiple)
}

proof fn multiple_clears_the_ring(code: Code, ring: u64, multiple: u64) {
  spec m = code.ring.modulus()

  require is_reduced(ring, m)

  claim ring ^ reduced(ring ^ multiple, m) == shifted(reduced(multiple, m), code.ring.bits, m)

  algebra.times_sum(1, ring, multiple, m)
  algebra.already_reduced(ring, m)
  turns_change_nothing(reduced(multiple, m), 1, code.ring.bits)
}

proof fn flip_adds_to_remainders(code: Code, a: [u8], b: [u8], pattern: u64, power: Int) {
  spec last = code.frame_bits() - 1 - power
  spec ring = code.ring.modulus()
  spec field = code.field.modulus

  require a.size == code.frame_bytes(),
    0 <= power < code.frame_bits(),
    pattern.bit_width() <= last + 1
  require wire.differ_by(a, b, pattern, last, code.order)

  claim code.ring_damage(b) == code.ring_damage(a) ^ shifted(reduced(pattern, ring), power, ring)
  claim code.field_damage(b)
    == code.field_damage(a) ^ shifted(reduced(pattern, field), power, field)

  wire.flip_adds_its_remainder(a, b, pattern, last, code.frame_bits(), code.order, ring)
  wire.flip_adds_its_remainder(a, b, pattern, last, code.frame_bits(), code.order, field)
}

proof fn flip_stays_in_check_bits(
  code: Code,
  first: [u8],
  a: [u8],
  b: [u8],
  pattern: u64,
  power: Int,
) {
  spec last = code.frame_bits() - 1 - power

  require power >= 0, pattern.bit_width() + power <= code.check_bits()
  require wire.differ_by(a, b, pattern, last, code.order), code.differ_only_in_check_bits(first, a)

  claim code.differ_only_in_check_bits(first, b)

  prove every at in 0..8 * a.size {
    code.data_bits() <= at < code.frame_bits()
      or wire.bit_at(a, at, code.order) == wire.bit_at(b, at, code.order)
  }
}

proof fn data_bytes_are_kept(code: Code, a: [u8], b: [u8]) {
  require a.size == code.frame_bytes(), b.size == a.size, code.differ_only_in_check_bits(a, b)
  claim a[..code.data_bytes()] == b[..code.data_bytes()]

  wire.same_bits_are_same_bytes(a, b, code.data_bytes(), code.order)
}
