// Remainders by the irreducible polynomial, worked out four bits at a time from small tables.
//
// A *residue* is the remainder of a polynomial times x^64, as a CRC is. That lets one table both
// shift a word in and reduce the result. The factor cancels when one residue is divided by another.

import ./gf2 { Modulus }

// Multiplies by a fixed polynomial. Each row has the products for one hex digit of the input.
pub type Multiplier { rows: [[u32; 16]; 8] }

pub fn Multiplier.new(factor: u32, modulus: Modulus) -> Multiplier {
  var rows = [[u32(0); 16]; 8], weight = gf2.remainder(factor, modulus)
  for edit row in rows {
    for bit in [1, 2, 4, 8] {
      for lower in 0..bit { row[bit + lower] = row[lower] ^ weight }
      weight = gf2.remainder(u64(weight) << 1, modulus)
    }
  }

  Multiplier { rows }
}

pub inline fn Multiplier.times(self, polynomial: u32) -> u32 {
  var product = u32(0)
  for digit in 0..8 {
    product ^= @rows[digit][Int((polynomial >> (4 * digit)) & 15)]
  }

  product
}

// The multipliers are x^64 and x^96, for the two halves of a word.
pub type Field { pub readonly modulus: Modulus, low_half: Multiplier, high_half: Multiplier }

pub fn Field.new(modulus: Modulus) -> Field {
  Field {
    modulus,
    low_half: Multiplier.new(gf2.power_of_x(64, modulus), modulus),
    high_half: Multiplier.new(gf2.power_of_x(96, modulus), modulus),
  }
}

// Returns the residue of high * x^64 + low, given the residue of `high`. Adding that to just the
// low half lets a loop look up the high half without waiting for the word before.
pub inline fn Field.residue(self, low: u64, residue_of_high: u32 = 0) -> u32 {
  @high_half.times(u32(low >> 32)) ^ @low_half.times(u32.wrap(low) ^ residue_of_high)
}

// Returns the residue of polynomial * x^shift.
pub fn Field.shifted_residue(self, polynomial: u32, shift: Size) -> u32 {
  require shift < 64

  // The high word takes two shifts, since one of 64 bits isn't allowed.
  @residue(u64(polynomial) <<% shift, @residue((u64(polynomial) >> 1) >> (63 - shift)))
}

// Returns the residue of a quotient, given those of its parts. The divisor mustn't be 0.
pub fn Field.divide(self, dividend: u32, divisor: u32) -> u32 {
  @residue(gf2.divide(dividend, divisor, @modulus) else panic("only 0 has no inverse in a field"))
}

// Returns a table that divides by a remainder, which mustn't be 0.
pub fn Field.divider(self, divisor: u32) -> Multiplier {
  inverse = gf2.divide(1, divisor, @modulus) else panic("only 0 has no inverse in a field")
  Multiplier.new(gf2.remainder(inverse, @modulus), @modulus)
}
