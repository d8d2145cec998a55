// Why the mark can be taken off a frame's remainders, and why a dead wire then shows in just one.

part of firecode

proof fn mark_comes_off(code: Code, frame: [u8], word: u64, residue: u32) {
  spec m = code.field.modulus

  require reduced(word ^ u64(residue), m) == code.remainder_by(frame, m)

  claim reduced(word ^ code.mark.field ^ u64(residue), m) == code.field_damage(frame)

  prove word ^ code.mark.field ^ u64(residue) == word ^ u64(residue) ^ code.mark.field by bits
  algebra.times_sum(1, word ^ u64(residue), code.mark.field, m)
  algebra.already_reduced(code.mark.field, m)
}

proof fn dead_wire_shows_in_one(code: Code, frame: [u8]) {
  require code.is_quiet_dead_wire(frame)
  claim (code.ring_damage(frame) == 0) != (code.field_damage(frame) == 0)

  bit: u64 = if wire.is_all(frame, 0, code.frame_bits(), code.order) { 0 } else { 1 }
  wire.level_goes_in(frame, bit, code.frame_bits(), code.order, code.ring.modulus())

  // The field's remainder is likewise that of all zeros or all ones.
  wire.level_goes_in(frame, bit, code.frame_bits(), code.order, code.field.modulus)
}

// If it were sealed, undoing the damage would be a burst, and a burst shows in both remainders.
internal proof fn noisy_dead_wire_is_not_sealed(
  code: Code,
  dead: [u8],
  arrived: [u8],
  from: Size,
  to: Size,
) {
  require code.is_quiet_dead_wire(dead), wire.differ_only_in(arrived, dead, from, to, code.order)
  require from <= to <= min(from + code.burst_bits(), code.frame_bits())
  claim not code.is_sealed(arrived)

  dead_wire_shows_in_one(code, dead)
  short_damage_is_a_burst(code, arrived, dead, from, to, code.order)
  prove every burst: Burst {
    if code.differ_by(arrived, dead, burst) { not code.is_sealed(arrived) }
  } by {
    burst_explains_its_damage(code, arrived, burst, dead)
    if code.explains(burst, dead) { burst_shows_in_both(code, burst, code.damage_to(dead)) }
  }
}

// The two marks differ in just one remainder, and a burst changes both.
internal proof fn other_mark_is_no_burst(sender: Code, receiver: Code, sent: [u8], mended: [u8]) {
  require sender.frame_bits() == receiver.frame_bits(), sender.order == receiver.order
  require sender.polynomials() == receiver.polynomials(), sender.is_sealed(sent)
  require sender.design.reject_dead_wire != receiver.design.reject_dead_wire
  claim not receiver.is_sealed(sent)
  claim every burst: Burst {
    if receiver.differ_by(mended, sent, burst) { not receiver.is_sealed(mended) }
  }

  // One end's mark is zero, and the other's is zero in just one remainder.
  prove (receiver.ring_damage(sent) == 0) != (receiver.field_damage(sent) == 0)
  prove every burst: Burst {
    if receiver.differ_by(mended, sent, burst) { not receiver.is_sealed(mended) }
  } by {
    burst_explains_its_damage(receiver, mended, burst, sent)
    if receiver.explains(burst, sent) {
      burst_shows_in_both(receiver, burst, receiver.damage_to(sent))
    }
  }
}
