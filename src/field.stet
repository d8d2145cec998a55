// Remainders by the irreducible polynomial, worked out four bits at a time from small tables.
//
// A *residue* is the remainder of a polynomial times x^64, as a CRC is. That lets one table both
// shift a word in and reduce the result. The factor cancels when one residue is divided by another.

import ./gf2 { Modulus }

// Multiplies by a fixed polynomial. Each row has the products for one hex digit of the input.
pub type Multiplier<digits> { rows: [[u32; 16]; digits] }

pub fn Multiplier.new(factor: u32, modulus: Modulus) -> Multiplier<digits> {
  var rows = [[u32(0); 16]; digits], weight = gf2.remainder(factor, modulus)
  for edit row in rows {
    for bit in [1, 2, 4, 8] {
      for lower in 0..bit { row[bit + lower] = row[lower] ^ weight }
      weight = gf2.remainder(u64(weight) << 1, modulus)
    }
  }

  Multiplier { rows }
}

pub inline fn Multiplier.times(self, polynomial: u64) -> u32 {
  var product = u32(0)
  for digit in 0..digits {
    product ^= @rows[digit][Int((polynomial >> (4 * digit)) & 15)]
  }

  product
}

pub type Field { pub readonly modulus: Modulus, word_shift: Multiplier<16> }

pub fn Field.new(modulus: Modulus) -> Field {
  Field { modulus, word_shift: Multiplier<16>.new(gf2.power_of_x(64, modulus), modulus) }
}

// Returns a word with the same remainder as register * x^64 + word.
pub inline fn Field.shift_in(self, register: u64, word: u64) -> u64 {
  u64(@word_shift.times(register)) ^ word
}

pub fn Field.residue(self, register: u64) -> u32 { @word_shift.times(register) }

// Returns the residue of pattern * x^shift.
pub fn Field.shifted_residue(self, pattern: u32, shift: Size) -> u32 {
  require shift < 64

  // The high word takes two shifts, since one of 64 bits isn't allowed.
  @residue(@shift_in((u64(pattern) >> 1) >> (63 - shift), u64(pattern) <<% shift))
}

// Returns the residue of a quotient, given those of its parts. The divisor mustn't be 0.
pub fn Field.divide(self, dividend: u32, divisor: u32) -> u32 {
  @residue(gf2.divide(dividend, divisor, @modulus) else panic("only 0 has no inverse in a field"))
}

// Returns a table that divides by a remainder, which mustn't be 0.
pub fn Field.divider(self, divisor: u32) -> Multiplier<8> {
  inverse = gf2.divide(1, divisor, @modulus) else panic("only 0 has no inverse in a field")
  Multiplier<8>.new(gf2.remainder(inverse, @modulus), @modulus)
}
