// Remainders by the irreducible polynomial, worked out four bits at a time from small tables.
//
// A *residue* is the remainder of a polynomial times x^64, as a CRC is. That lets one table both
// shift a word in and reduce the result. The factor cancels when one residue is divided by another.

part proofs/tables

import ./algebra { is_reduced, ones, reduced, shifted, times }
import ./gf2 { Modulus }

pub spec fn residue_of(remainder: u64, m: u64) -> u64 { shifted(remainder, 64, m) }

// Multiplies by a fixed polynomial. Each row has the products for one hex digit of the input.
pub type Multiplier {
  rows: [[u32; 16]; 8],
  pub readonly factor: ProofOnly<u64>,
  pub readonly modulus: ProofOnly<Modulus>,
}
  claim is_reduced(@factor, @modulus)
  claim every at in 0..8 {
    holds_products(@rows[at], 16, shifted(@factor, 4 * at, @modulus), @modulus)
  }

pub fn Multiplier.new(factor: u32, modulus: Modulus) -> Multiplier {
  spec first = reduced(factor, modulus)

  claim result.factor == first and result.modulus == modulus

  var rows = [[u32(0); 16]; 8], weight = gf2.remainder(factor, modulus)
  for digit in 0..8 {
    spec row_weight = shifted(first, 4 * digit, modulus)

    invariant weight == row_weight

    var row = [u32(0); 16]
    for place in 0..4 {
      invariant weight == shifted(row_weight, place, modulus)
      invariant holds_products(row, 1 << place, row_weight, modulus)

      bit = 1 << place
      for lower in 0..bit {
        invariant holds_products(row, bit + lower, row_weight, modulus)

        proof entry_is_a_sum(row_weight, place, lower, modulus)
        row[bit + lower] = row[lower] ^ weight
      }

      proof gf2.double_power(weight, row_weight, place, modulus)
      weight = gf2.remainder(u64(weight) << 1, modulus)
    }

    proof algebra.shifts_add(first, 4 * digit, 4, modulus)
    rows[digit] = row
  }

  Multiplier { rows, factor: proof_only(first), modulus: proof_only(modulus) }
}

pub inline fn Multiplier.times(self, polynomial: u32) -> u32 {
  claim result == times(@factor, polynomial, @modulus)

  var product = u32(0)
  for digit in 0..8 {
    invariant product == times(@factor, low_digits(polynomial, digit), @modulus)

    proof add_digit(@factor, polynomial, digit, @modulus)
    product ^= @rows[digit][Int((polynomial >> (4 * digit)) & 15)]
  }

  product
}

// The multipliers are x^64 and x^96, for the two halves of a word.
pub type Field { pub readonly modulus: Modulus, low_half: Multiplier, high_half: Multiplier }
  claim algebra.is_field(@modulus)
  claim @low_half.modulus == @modulus, @low_half.factor == shifted(1, 64, @modulus)
  claim @high_half.modulus == @modulus, @high_half.factor == shifted(1, 96, @modulus)

pub fn Field.new(modulus: Modulus) -> Field {
  proved require algebra.is_field(modulus)
  claim result.modulus == modulus

  proof algebra.already_reduced(shifted(1, 64, modulus), modulus)
  Field {
    modulus,
    low_half: Multiplier.new(gf2.power_of_x(64, modulus), modulus),
    high_half: Multiplier.new(gf2.power_of_x(96, modulus), modulus),
  }
}

// Returns the residue of high * x^64 + low, given the residue of `high`. Adding that to just the
// low half lets a loop look up the high half without waiting for the word before.
pub inline fn Field.residue(self, low: u64, residue_of_high: u32 = 0) -> u32 {
  claim result == residue_of(reduced(low ^ u64(residue_of_high), @modulus), @modulus)
  claim if residue_of_high == 0 { result == residue_of(reduced(low, @modulus), @modulus) }

  prove if residue_of_high == 0 { low ^ u64(residue_of_high) == low } by bits
  proof halves_add_up(low, residue_of_high, @modulus)
  @high_half.times(u32(low >> 32)) ^ @low_half.times(u32.wrap(low) ^ residue_of_high)
}

// Returns the residue of polynomial * x^shift.
pub fn Field.shifted_residue(self, polynomial: u32, shift: Size) -> u32 {
  require shift < 64
  claim result == residue_of(shifted(reduced(polynomial, @modulus), shift, @modulus), @modulus)

  proof if shift > 0 {
    prove (u64(polynomial) >> 1) >> (63 - shift) == u64(polynomial) >> (64 - shift) by bits
    spill_is_carried(polynomial, shift, @modulus)
  }

  // The high word takes two shifts, since one of 64 bits isn't allowed.
  @residue(u64(polynomial) <<% shift, @residue((u64(polynomial) >> 1) >> (63 - shift)))
}

// Returns the residue of a quotient, given those of its parts. The divisor mustn't be 0.
pub fn Field.divide(self, dividend: u32, divisor: u32) -> u32 {
  proved require is_reduced(dividend, @modulus), is_reduced(divisor, @modulus), divisor != 0
  claim is_reduced(result, @modulus)
  claim times(divisor, result, @modulus) == residue_of(dividend, @modulus)

  quotient = @quotient(dividend, divisor)
  proof algebra.product_of_shifts(divisor, 0, reduced(quotient, @modulus), 64, @modulus)
  @residue(quotient)
}

// Returns a table that divides by a remainder, which mustn't be 0.
pub fn Field.divider(self, divisor: u32) -> Multiplier {
  proved require is_reduced(divisor, @modulus), divisor != 0
  claim result.modulus == @modulus and times(divisor, result.factor, @modulus) == 1

  inverse = gf2.remainder(@quotient(1, divisor), @modulus)
  proof algebra.already_reduced(inverse, @modulus)
  Multiplier.new(inverse, @modulus)
}

// Returns the remainder of a frame that's all ones, which is (x^frame_bits + 1) / (x + 1).
pub fn Field.remainder_of_ones(self, frame_bits: Size) -> u32 {
  proved require is_reduced(0b11, @modulus)
  claim result == ones(frame_bits, @modulus)
  claim if result == 0 { shifted(1, frame_bits, @modulus) == 1 }

  proof algebra.ones_telescope(frame_bits, @modulus)
  quotient = @quotient(gf2.power_of_x(frame_bits, @modulus) ^ 1, 0b11)
  proof {
    algebra.factor_cancels(0b11, reduced(quotient, @modulus), ones(frame_bits, @modulus), @modulus)
    algebra.already_reduced(ones(frame_bits, @modulus), @modulus)
  }

  gf2.remainder(quotient, @modulus)
}

fn Field.quotient(self, dividend: u32, divisor: u32) -> u64 {
  proved require is_reduced(dividend, @modulus), is_reduced(divisor, @modulus), divisor != 0
  claim times(divisor, reduced(result, @modulus), @modulus) == dividend
  claim never panics

  proof algebra.remainder_shares_no_factor(divisor, @modulus)
  quotient = gf2.divide(dividend, divisor, @modulus) else never
  proof {
    algebra.already_reduced(dividend, @modulus)
    algebra.times_commutes(divisor, quotient, @modulus)
  }

  quotient
}
