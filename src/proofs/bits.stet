// Why loading words and flipping bytes reads and changes the right bits.

part of wire

proof fn load_holds_bits(
  word: u64,
  loaded: u64,
  frame: [u8],
  byte: Size,
  count: Int,
  order: BitOrder,
) {
  require 0 < count <= 64, word == in_wire_order(loaded, order) >> (64 - count)
  require every k in 0..8 { u8.wrap(loaded >> (8 * k)) == (frame.get(byte + k) else 0) }
  claim holds_bits(word, frame, 8 * byte, count, order)

  prove every at in 0..count {
    bit_at(frame, 8 * byte + at, order) == coefficient(word, count - 1 - at)
  } by {
    prove u8.wrap(loaded >> (8 * (at / 8))) == (frame.get(byte + at / 8) else 0)
    bit_of_load(loaded, at, order)
    shift_lowers_terms(in_wire_order(loaded, order), 64 - count, count - 1 - at)
  }
}

proof fn bit_of_load(loaded: u64, at: Int, order: BitOrder) {
  require 0 <= at < 64
  claim coefficient(in_wire_order(loaded, order), 63 - at)
    == bit_of_byte(u8.wrap(loaded >> (8 * (at / 8))), at % 8, order)

  byte = u8.wrap(loaded >> (8 * (at / 8)))
  prove coefficient(loaded.swap_bytes(), 63 - at) == coefficient(byte, 7 - at % 8) by bits
}

proof fn shift_lowers_terms(word: u64, shift: Int, power: Int) {
  require 0 <= shift < 64, 0 <= power < 64
  claim coefficient(word >> shift, power) == coefficient(word, power + shift) by bits
  claim (word >> shift).bit_width() <= max(0, word.bit_width() - shift) by bits
}

// A pattern divided by x^power, which may be negative.
spec fn terms_from(pattern: u64, power: Int) -> u64 {
  opaque

  if 0 <= power < 64 { pattern >> power } else if -8 < power < 0 { pattern <<% -power } else { 0 }
}

proof fn next_byte(pattern: u64, power: Int) {
  claim if 0 <= power < 64 {
    terms_from(pattern, power + 8) == terms_from(pattern, power) >> 8
  } by bits

  claim if 0 <= power < 64 {
    (terms_from(pattern, power) == 0) == (pattern.bit_width() <= power)
  } by bits

  claim if power >= 64 { terms_from(pattern, power) == 0 }
  claim if -8 < power <= 0 {
    terms_from(pattern, power) == pattern <<% -power
      and terms_from(pattern, power + 8) == pattern >> (power + 8)
  }
}

spec fn mask_for(byte: Int, pattern: u64, last: Int, order: BitOrder) -> u8 {
  in_memory_order(u8.wrap(terms_from(pattern, last - 7 - 8 * byte)), order)
}

spec fn has_flipped_bytes(
  a: [u8],
  b: [u8],
  from: Int,
  pattern: u64,
  last: Int,
  order: BitOrder,
) -> Bool {
  a.size == b.size and every i in 0..a.size {
    b[i] == if from <= i <= last / 8 { a[i] ^ mask_for(i, pattern, last, order) } else { a[i] }
  }
}

proof fn flipping_bytes_flips_bits(
  a: [u8],
  b: [u8],
  from: Int,
  pattern: u64,
  last: Size,
  order: BitOrder,
) {
  require from <= last / 8, terms_from(pattern, last + 1 - 8 * from) == 0
  require has_flipped_bytes(a, b, from, pattern, last, order)
  claim differ_by(a, b, pattern, last, order)

  prove every at in 0..8 * a.size {
    bit_at(b, at, order) == bit_at(a, at, order) ^ coefficient(pattern, last - at)
  } by {
    if from <= at / 8 <= last / 8 {
      bit_of_masked_byte(a[at / 8], pattern, last - 7 - 8 * (at / 8), at % 8, order)
    }
  }
}

proof fn bit_of_masked_byte(byte: u8, pattern: u64, power: Int, at: Int, order: BitOrder) {
  spec mask = u8.wrap(terms_from(pattern, power))

  require power > -8, 0 <= at < 8

  claim bit_of_byte(byte ^ in_memory_order(mask, order), at, order)
    == bit_of_byte(byte, at, order) ^ coefficient(pattern, power + 7 - at)

  if power < 64 {
    prove coefficient(mask, 7 - at) == coefficient(pattern, power + 7 - at) by bits
  }

  bit_of_sum(byte, mask, at)
}

proof fn bit_of_sum(a: u8, b: u8, at: Int) {
  require 0 <= at < 8
  claim coefficient(u64(a ^ b), 7 - at) == coefficient(a, 7 - at) ^ coefficient(b, 7 - at) by bits
  claim coefficient(u64(a ^ b.reverse_bits()), at)
    == coefficient(a, at) ^ coefficient(b, 7 - at) by bits
}

pub proof fn flipping_is_symmetric(a: [u8], b: [u8], pattern: u64, last: Int, order: BitOrder) {
  require differ_by(a, b, pattern, last, order)
  claim differ_by(b, a, pattern, last, order)
}

pub proof fn flipping_twice_restores(
  a: [u8],
  b: [u8],
  c: [u8],
  pattern: u64,
  last: Int,
  order: BitOrder,
) {
  require differ_by(a, b, pattern, last, order), differ_by(b, c, pattern, last, order)
  claim a == c

  same_bits_are_same_bytes(a, c, a.size, order)
}

pub proof fn flipping_nothing_changes_nothing(a: [u8], b: [u8], last: Int, order: BitOrder) {
  require differ_by(a, b, 0, last, order)
  claim a == b

  same_bits_are_same_bytes(a, b, a.size, order)
}

pub proof fn same_bits_are_same_bytes(a: [u8], b: [u8], size: Int, order: BitOrder) {
  require 0 <= size <= a.size, size <= b.size
  require every at in 0..8 * size { bit_at(a, at, order) == bit_at(b, at, order) }
  claim a[..size] == b[..size]

  prove every i in 0..size { a[i] == b[i] } by {
    power = (a[i] ^ b[i]).trailing_zeros()
    bytes_differ_in_a_bit(a[i], b[i])
    at = 8 * i + if order is :high_first { 7 - power } else { power }
    prove bit_at(a, at, order) == coefficient(a[i], power)
  }
}

pub proof fn flipped_bit(a: [u8], b: [u8], pattern: u64, last: Int, at: Int, order: BitOrder) {
  require differ_by(a, b, pattern, last, order), 0 <= at < 8 * a.size
  claim bit_at(b, at, order) == bit_at(a, at, order) ^ coefficient(pattern, last - at)
}

proof fn bytes_differ_in_a_bit(a: u8, b: u8) {
  spec power = (a ^ b).trailing_zeros()

  claim if a != b { power < 8 and coefficient(a, power) != coefficient(b, power) } by bits
}
