// Polynomials whose coefficients are bits. Bit i of a number is the coefficient of x^i, so adding
// two of them is an exclusive or.

part proofs/words, proofs/listed

import ./algebra { is_reduced, reduced, share_no_factor, shifted, times }
import ./primes

pub const max_degree = 32

// A polynomial of degree 1 to 32. Its remainders fit in 32 bits, and their products in 64.
pub type Modulus = u64 where 2 <= it < 1 << (max_degree + 1)

// The polynomial 0 has degree -1.
pub fn degree(polynomial: u64) -> Int {
  claim if polynomial == 0 { result == -1 } else { 0 <= result < 64 and polynomial >> result == 1 }

  polynomial.bit_width() - 1
}

pub fn remainder(dividend: u64, modulus: Modulus) -> u32 {
  claim result == reduced(dividend, modulus)
  claim never panics

  var rest = dividend
  for shift in reverse 0..64 - degree(modulus) {
    // Each pass clears one term, and keeps the remainder.
    invariant degree(rest) < shift + degree(modulus),
      reduced(rest, modulus) == reduced(dividend, modulus)

    proof subtract_modulus(rest, shift, modulus)
    if (rest >> (shift + degree(modulus))) & 1 == 1 { rest ^= modulus << shift }
  }

  proof algebra.already_reduced(rest, modulus)
  u32(rest)
}

pub fn multiply(a: u32, b: u32, modulus: Modulus) -> u32 {
  claim result == times(reduced(a, modulus), b, modulus)

  var product = u64(0)
  for shift in 0..32 {
    // So far, this is `a` times the low terms of `b`.
    invariant reduced(product, modulus) == times(reduced(a, modulus), low_terms(b, shift), modulus)

    proof add_partial_product(product, a, b, shift, modulus)
    if (b >> shift) & 1 == 1 { product ^= u64(a) << shift }
  }

  prove low_terms(b, 32) == b
  remainder(product, modulus)
}

// Returns the remainder of x^exponent.
pub fn power_of_x(exponent: Size, modulus: Modulus) -> u32 {
  claim result == shifted(1, exponent, modulus)

  var power = u32(1)
  for bit in reverse 0..u64(exponent).bit_width() {
    // The exponent's bits are taken from the top.
    invariant power == shifted(1, exponent >> bit, modulus)

    prove exponent >> bit == 2 * (exponent >> (bit + 1)) + ((exponent >> bit) & 1) by bits
    proof square_power(power, exponent >> (bit + 1), modulus)
    power = multiply(power, power, modulus)
    proof double_power(power, 1, 2 * (exponent >> (bit + 1)), modulus)
    if (exponent >> bit) & 1 == 1 { power = remainder(u64(power) << 1, modulus) }
  }

  power
}

// Divides by Euclid's algorithm. Returns none if the divisor shares a factor with the modulus.
// The quotient isn't reduced, since a caller with tables can do that faster than `remainder`.
pub fn divide(dividend: u32, divisor: u32, modulus: Modulus) -> u64? {
  spec top = reduced(dividend, modulus)
  spec bottom = reduced(divisor, modulus)

  claim if result is some(quotient) { times(bottom, quotient, modulus) == top }
  claim if share_no_factor(divisor, modulus) { result is not none }
  claim never panics
  claim terminates

  var rest = u64(divisor), quotient = u64(dividend)
  var other_rest: u64 = modulus, other_quotient = u64(0)
  proof algebra.factors_swap(1, dividend, divisor, modulus)
  proof algebra.times_modulus(top, modulus)

  // Each pass lowers the degree of one rest, and the two add up to 63 at most.
  for _pass in 0..64 {
    invariant other_rest > 1, degree(rest) + degree(other_rest) < 64 - _pass
    invariant times(bottom, quotient, modulus) == times(top, rest, modulus)
    invariant times(bottom, other_quotient, modulus) == times(top, other_rest, modulus)
    invariant degree(quotient) + degree(other_rest) < 64, degree(other_quotient) + degree(rest) < 64
    invariant if share_no_factor(divisor, modulus) { share_no_factor(rest, other_rest) }

    if rest <= 1 { break }
    if rest < other_rest {
      swap(edit rest, edit other_rest)
      swap(edit quotient, edit other_quotient)
    }

    shift = degree(rest) - degree(other_rest)
    proof {
      subtract_multiple(top, rest, other_rest, shift, modulus)
      subtract_multiple(bottom, quotient, other_quotient, shift, modulus)
      algebra.subtracting_adds_no_factor(rest, other_rest, shift)
    }

    rest ^= other_rest << shift
    quotient ^= other_quotient << shift
  }

  proof algebra.zero_shares_every_factor(other_rest)
  if rest == 1 { quotient } else { none }
}

// This is Ben-Or's test: any factor of degree d also divides x^(2^d) + x.
pub fn is_irreducible(modulus: Modulus) -> Bool {
  claim result == algebra.has_no_factor(modulus)

  for factor_degree in 1..degree(modulus) / 2 + 1 {
    // Each round rules out the factors of one more degree.
    invariant algebra.has_no_factor_below(factor_degree, modulus)

    proof if algebra.has_no_factor(modulus) {
      algebra.irreducible_passes_round(factor_degree, modulus)
    }

    _inverse = divide(1, power_of_x(1 << factor_degree, modulus) ^ 0b10, modulus) else return false
    proof algebra.round_rules_out_degree(factor_degree, _inverse, modulus)
  }

  proof algebra.low_factors_are_enough(degree(modulus) / 2 + 1, modulus)
  true
}

// Returns the least positive exponent that makes a power of x equal to 1. Returns none if the
// modulus has factors, or is x itself.
pub fn period(modulus: Modulus) -> Size? {
  claim (result is not none) == algebra.is_field(modulus)
  claim if result is some(shifts) { 1 <= shifts < 1 << max_degree }
  claim if result is some(shifts) { algebra.is_period(shifts, modulus) }
  claim never panics
  claim terminates

  if modulus & 1 == 0 or not is_irreducible(modulus) { return none }

  // The period divides the number of remainders that aren't 0.
  var exponent: Size = (1 << degree(modulus)) - 1
  proof algebra.fermat(modulus)
  spec least = algebra.first_return(1, exponent, modulus)
  proof algebra.returns_at_multiples(exponent, least, modulus)

  factors = primes.factors(exponent)
  for _at, prime in factors {
    invariant primes.leads_to(least, exponent, primes.product_of(factors[_at..]))

    proof primes.try_prime(least, exponent, prime, primes.product_of(factors[_at + 1..]))
    if power_of_x(exponent / prime, modulus) == 1 { exponent /= prime }
  }

  proof primes.goal_is_reached(least, exponent)
  exponent
}

// Returns the lowest polynomial of a degree whose period is the longest possible.
pub fn lowest_primitive(of_degree: Int) -> Modulus {
  require 1 <= of_degree <= max_degree
  claim degree(result) == of_degree

  lowest_primitives[of_degree - 1]
}

// These are part of the wire format, so they can never change.
const lowest_primitives: [Modulus; max_degree] = [
  0x3, 0x7, 0xb, 0x13, 0x25, 0x43, 0x83, 0x11d, 0x211, 0x409, 0x805, 0x1053, 0x201b, 0x402b,
  0x8003, 0x1002d, 0x20009, 0x40027, 0x80027, 0x100009, 0x200005, 0x400003, 0x800021, 0x100001b,
  0x2000009, 0x4000047, 0x8000027, 0x10000009, 0x20000005, 0x40000053, 0x80000009, 0x1000000af,
]
