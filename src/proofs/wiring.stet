// Why a code can tell what becomes of inverted frames without being given one.

part of firecode

proof fn inverting_adds_ones(code: Code, sent: [u8], arrived: [u8]) {
  require code.is_sealed(sent), code.is_inverted(sent, arrived)
  claim code.ring_damage(arrived) == algebra.ones(code.frame_bits(), code.ring.modulus())
  claim code.field_damage(arrived) == algebra.ones(code.frame_bits(), code.field.modulus)

  wire.inverse_goes_in(sent, arrived, code.frame_bits(), code.order, code.ring.modulus())
  wire.inverse_goes_in(sent, arrived, code.frame_bits(), code.order, code.field.modulus)
}
