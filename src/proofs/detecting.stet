// Why the ring alone tells a burst that's only to be detected from a clean frame, and from every
// burst that can be mended.

part of firecode

proof fn long_burst_is_unexplained(code: Code, frame: [u8]) {
  require code.has_long_burst(frame)
  claim code.is_unexplained(frame)

  prove every sent: List<u8> {
    every from: Size {
      every to: Size {
        if code.is_sealed(sent) and code.differ_by_long_burst(sent, frame, from, to) {
          code.is_unexplained(frame)
        }
      }
    }
  } by {
    ring_sees_long_burst(code, sent, frame, from, to)
  }
}

proof fn ring_sees_long_burst(code: Code, sent: [u8], frame: [u8], from: Size, to: Size) {
  require code.is_sealed(sent), code.differ_by_long_burst(sent, frame, from, to)
  claim code.is_unexplained(frame)

  unfold code.differ_by_long_burst(sent, frame, from, to)
  (bits, m) = (code.ring.bits, code.ring.modulus())
  (pattern, power) = (wire.damage(sent, frame, from, to, code.order), code.frame_bits() - to)
  wire.damage_is_a_pattern(sent, frame, from, to, code.order)
  prove code.ring_damage(frame) == shifted(pattern, power, m) by {
    algebra.already_reduced(pattern, m)
    flip_adds_to_remainders(code, sent, frame, pattern, power)
  }

  prove code.ring_damage(frame) == shifted(pattern, power % bits, m) by {
    turns_change_nothing(pattern, power / bits, bits)
    algebra.shifts_add(pattern, (power / bits) * bits, power % bits, m)
  }

  algebra.shift_cancels(pattern, 0, power, m)
  prove every burst: Burst { not code.explains(burst, frame) } by {
    if code.explains(burst, frame) {
      burst_shows_in_both(code, burst, code.damage_to(frame))
      short = code.as_trapped(burst)
      ring_tells_bursts_apart(pattern, power % bits, short.pattern, short.offset, bits)
    }
  }
}
