// Why flipping the burst that was located gives back the frame that was sent.

part of firecode

// A burst explains a frame just when undoing it leaves a sealed one.
proof fn burst_explains_its_damage(code: Code, sent: [u8], burst: Burst, received: [u8]) {
  require code.differ_by(sent, received, burst)
  claim code.is_sealed(sent) == code.explains(burst, received)

  if sent.size == code.frame_bytes() {
    pattern_is_a_remainder(code, burst.pattern)
    flip_adds_to_remainders(code, sent, received, burst.pattern, code.power_of(burst))
    (ring, field, power) = (code.ring.modulus(), code.field.modulus, code.power_of(burst))
    only_zero_adds_nothing(code.remainder_by(sent, ring), shifted(burst.pattern, power, ring))
    only_zero_adds_nothing(code.remainder_by(sent, field), shifted(burst.pattern, power, field))
    unfold code.explains(burst, received)
  }
}

proof fn only_zero_adds_nothing(a: u64, b: u64) { claim (a ^ b == b) == (a == 0) }
