// Why the tables hold products, and why looking up each digit adds up to one.

part of field

spec fn holds_products(row: [u32; 16], count: Int, weight: u64, m: u64) -> Bool {
  every digit in 0..16 {
    if digit < count { row[digit] == times(weight, u64(digit), m) }
  }
}

proof fn entry_is_a_sum(weight: u64, place: Int, lower: Int, m: u64) {
  require 0 <= place < 4, 0 <= lower < 1 << place
  claim times(weight, u64((1 << place) + lower), m)
    == times(weight, u64(lower), m) ^ shifted(weight, place, m)

  prove u64((1 << place) + lower) == u64(lower) ^ (u64(1) <<% place) by bits

  algebra.times_sum(weight, u64(lower), u64(1) <<% place, m)
  algebra.times_shifted_word(weight, 1, place, m)
}

spec fn low_digits(p: u32, count: Int) -> u64 {
  opaque

  require 0 <= count <= 8
  claim if count == 0 { result == 0 }
  claim if count == 8 { result == p }

  u64(p) & ~(u64.max_value() <<% (4 * count))
}

proof fn add_digit(factor: u64, p: u32, at: Int, m: u64) {
  spec digit = u64((p >> (4 * at)) & 15)

  require 0 <= at < 8

  claim times(factor, low_digits(p, at + 1), m)
    == times(factor, low_digits(p, at), m) ^ times(shifted(factor, 4 * at, m), digit, m)

  prove low_digits(p, at + 1) == low_digits(p, at) ^ (digit <<% (4 * at)) by bits
  algebra.times_sum(factor, low_digits(p, at), digit <<% (4 * at), m)
  algebra.times_shifted_word(factor, digit, 4 * at, m)
  algebra.shift_commutes(factor, 4 * at, digit, m)
}

proof fn halves_add_up(word: u64, carried: u32, m: Modulus) {
  spec high = word >> 32
  spec low = u64(u32.wrap(word) ^ carried)

  claim times(shifted(1, 96, m), high, m) ^ times(shifted(1, 64, m), low, m)
    == residue_of(reduced(word ^ u64(carried), m), m)

  prove word ^ u64(carried) == (high <<% 32) ^ low and high.bit_width() <= 32 by bits
  algebra.times_sum(shifted(1, 64, m), high <<% 32, low, m)
  algebra.times_shifted_word(shifted(1, 64, m), high, 32, m)
  algebra.shift_commutes(shifted(1, 64, m), 32, high, m)
  algebra.shifts_add(1, 64, 32, m)
}

// Adding the residue of the bits that a shift pushes out of a word makes up for them.
pub proof fn spill_is_carried(word: u64, shift: Int, m: Modulus) {
  spec carried = residue_of(reduced(word >> (64 - shift), m), m)

  require 0 < shift < 64

  claim reduced((word <<% shift) ^ carried, m) == shifted(reduced(word, m), shift, m)

  algebra.shift_spills(word, shift, m)
  algebra.times_sum(1, word <<% shift, carried, m)
  algebra.already_reduced(carried, m)
}
