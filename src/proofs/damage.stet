// Why any damage to a short run of bits is the pattern of some burst.

part of wire

// The position just after the last bit in which two frames differ, or `from` if there's none.
pub spec fn end_of_damage(a: [u8], b: [u8], from: Int, to: Int, order: BitOrder) -> Int {
  opaque

  require from <= to, differ_only_in(a, b, from, to, order)
  decreases to - from
  claim from <= result <= to and differ_only_in(a, b, from, result, order)
  claim result == from or bit_at(a, result - 1, order) != bit_at(b, result - 1, order)

  if to == from or bit_at(a, to - 1, order) != bit_at(b, to - 1, order) { return to }
  unfold differ_only_in(a, b, from, to, order)
  unfold differ_only_in(a, b, from, to - 1, order)
  end_of_damage(a, b, from, to - 1, order)
}

pub spec fn damage(a: [u8], b: [u8], from: Int, to: Int, order: BitOrder) -> u64 {
  opaque

  decreases to - from

  if to <= from { return 0 }
  (damage(a, b, from, to - 1, order) <<% 1) ^ (bit_at(a, to - 1, order) ^ bit_at(b, to - 1, order))
}

pub proof fn damage_is_a_pattern(a: [u8], b: [u8], from: Int, to: Int, order: BitOrder) {
  spec pattern = damage(a, b, from, to, order)

  require from <= to <= from + 64, differ_only_in(a, b, from, to, order)

  claim differ_by(a, b, pattern, to - 1, order)
  claim pattern.bit_width() <= to - from
  claim if to - from <= 32 { pattern < 1 << 32 }
  claim if from == to { a == b }
  claim if from < to and bit_at(a, to - 1, order) != bit_at(b, to - 1, order) { pattern & 1 == 1 }
  claim if from < to and bit_at(a, from, order) != bit_at(b, from, order) {
    pattern.bit_width() == to - from
  }

  unfold differ_only_in(a, b, from, to, order)
  if from == to { same_bits_are_same_bytes(a, b, a.size, order) }
  bit_of_damage(a, b, from, to, from, order)
  bit_of_damage(a, b, from, to, to - 1, order)
  prove coefficient(pattern, 0) == pattern & 1 by bits
  prove every at in 0..8 * a.size {
    bit_at(b, at, order) == bit_at(a, at, order) ^ coefficient(pattern, to - 1 - at)
  } by {
    bit_of_damage(a, b, from, to, at, order)
  }
}

proof fn bit_of_damage(a: [u8], b: [u8], from: Int, to: Int, at: Int, order: BitOrder) {
  spec pattern = damage(a, b, from, to, order)

  require from <= to <= from + 64
  decreases to - from

  claim pattern.bit_width() <= to - from
  claim coefficient(pattern, to - 1 - at)
    == if from <= at < to { bit_at(a, at, order) ^ bit_at(b, at, order) } else { 0 }

  if from < to {
    bit_of_damage(a, b, from, to - 1, at, order)
    lowest = bit_at(a, to - 1, order) ^ bit_at(b, to - 1, order)
    append_term(damage(a, b, from, to - 1, order), lowest, to - 1 - at)
  }
}

proof fn append_term(high: u64, lowest: u64, power: Int) {
  spec joined = (high <<% 1) ^ lowest

  require lowest <= 1

  claim joined.bit_width() <= high.bit_width() + 1 by bits
  claim coefficient(joined, 0) == lowest by bits
  claim if 0 < power < 64 { coefficient(joined, power) == coefficient(high, power - 1) } by bits
}
