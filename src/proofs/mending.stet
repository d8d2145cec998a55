// Why flipping the burst that was located gives back the frame that was sent.

part of firecode

// A burst explains a frame just when undoing it leaves a sealed one.
proof fn burst_explains_its_damage(code: Code, sent: [u8], burst: Burst, received: [u8]) {
  require code.differ_by(sent, received, burst)
  claim code.is_sealed(sent) == code.explains(burst, received)

  if sent.size == code.frame_bytes() {
    pattern_is_a_remainder(code, burst.pattern)
    flip_adds_to_remainders(code, sent, received, burst.pattern, code.power_of(burst))
    (ring, field, power) = (code.ring.modulus(), code.field.modulus, code.power_of(burst))
    only_zero_adds_nothing(code.ring_damage(sent), shifted(burst.pattern, power, ring))
    only_zero_adds_nothing(code.field_damage(sent), shifted(burst.pattern, power, field))
  }
}

proof fn only_zero_adds_nothing(a: u64, b: u64) { claim (a ^ b == b) == (a == 0) }

internal proof fn short_damage_is_a_burst(
  code: Code,
  a: [u8],
  b: [u8],
  from: Size,
  to: Size,
  order: BitOrder,
) {
  require order == code.order, from <= to <= min(from + code.burst_bits(), code.frame_bits())
  require wire.differ_only_in(a, b, from, to, order)
  claim a == b or any burst: Burst { code.differ_by(a, b, burst) }

  end = wire.end_of_damage(a, b, from, to, order)
  wire.damage_is_a_pattern(a, b, from, end, order)
  if from < end {
    pattern = wire.damage(a, b, from, end, order)
    length = pattern.bit_width()
    prove code.differ_by(a, b, Burst { start: end - length, length, pattern: u32(pattern) })
  }
}
