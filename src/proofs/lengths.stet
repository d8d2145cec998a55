// Why the two remainders don't repeat together before the least common multiple of their periods.

part of design

proof fn fitting_frame_never_repeats(
  frame_bits: Int,
  ring_bits: RingBits,
  period: Size,
  field: u64,
) {
  require algebra.is_period(period, field),
    frame_bits <= ring_bits * (period / period.gcd(ring_bits))
  claim turns_differ(frame_bits, ring_bits, field)

  prove every turns in 1..frame_bits {
    if ring_bits * turns < frame_bits { algebra.shifted(1, ring_bits * turns, field) != 1 }
  } by {
    algebra.returns_at_multiples(ring_bits * turns, period, field)
    common_multiple_is_long(ring_bits, turns, period, ring_bits * turns / period)
  }
}

proof fn common_multiple_is_long(ring_bits: RingBits, turns: Int, period: Size, periods: Int) {
  require turns >= 1, period >= 1, ring_bits * turns == period * periods
  decreases turns
  claim period / period.gcd(ring_bits) <= turns

  quotient = period / turns
  if period % turns > 0 {
    common_multiple_is_long(ring_bits, period % turns, period, ring_bits - quotient * periods)
  } else {
    // The quotient divides both lengths, so it's at most their greatest common divisor.
    prove period == quotient * turns and 1 <= quotient <= period
    division_is_unique(ring_bits, quotient, periods, 0)
  }
}

pub proof fn field_has_not_repeated(checked: Design, turns: Int) {
  require turns >= 1, checked.ring_bits * turns < checked.frame_bits
  claim algebra.shifted(1, checked.ring_bits * turns, checked.field) != 1
}
