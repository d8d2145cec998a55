// The words that the claims use for polynomials over GF(2). None of this is compiled, and it shares
// no code with the package.
//
// All of it rests on one step of a shift register, `times_x`. The modulus `m` can have any degree
// from 1 to 63, so the same words serve for the ring and for the field.

part proofs/products, proofs/factors, proofs/fermat, proofs/irreducible, proofs/periods
part proofs/conjugates, proofs/ones

// Whether `a` has a lower degree than `m`, so that it's a remainder.
pub spec fn is_reduced(a: u64, m: u64) -> Bool {
  opaque

  claim if result { m >= 2 and a < m } by bits
  claim if m >= 2 and a <= 1 { result } by bits

  m >= 2 and a.bit_width() < m.bit_width()
}

// The remainder `a` times x.
pub spec fn times_x(a: u64, m: u64) -> u64 {
  opaque

  claim if is_reduced(a, m) { is_reduced(result, m) } by { step_stays_reduced(a, m) }
  claim if a == 0 { result == 0 }

  without_top_term(a <<% 1, m)
}

// Subtracts the modulus if that clears the modulus's top term.
spec fn without_top_term(p: u64, m: u64) -> u64 {
  if p ^ m < p { p ^ m } else { p }
}

// The remainder `a` times x^n.
pub spec fn shifted(a: u64, n: Int, m: u64) -> u64 {
  opaque

  claim if is_reduced(a, m) { is_reduced(result, m) }
  claim if a == 0 or n == 0 { result == a }

  if n <= 0 { a } else { times_x(shifted(a, n - 1, m), m) }
}

// The remainder `a` times any polynomial, by Horner's rule.
pub spec fn times(a: u64, p: u64, m: u64) -> u64 {
  opaque

  claim if is_reduced(a, m) { is_reduced(result, m) } by {
    if p != 0 {
      sum_is_reduced(times_x(times(a, p >> 1, m), m), times_low_bit(a, p), m)
    }
  }

  claim if a == 0 or p == 0 { result == 0 }
  claim if p == 1 { result == a }

  if p == 0 { 0 } else { times_x(times(a, p >> 1, m), m) ^ times_low_bit(a, p) }
}

pub spec fn times_low_bit(a: u64, p: u64) -> u64 {
  if p & 1 == 1 { a } else { 0 }
}

// The remainder of any polynomial.
pub spec fn reduced(p: u64, m: u64) -> u64 { times(1, p, m) }

// The remainder of a run of ones.
pub spec fn ones(count: Int, m: u64) -> u64 {
  opaque

  claim if count == 0 { result == 0 }
  claim if m >= 2 { is_reduced(result, m) }

  if count <= 0 { return 0 }
  earlier = times_x(ones(count - 1, m), m)
  proof sum_is_reduced(earlier, 1, m)
  earlier ^ 1
}

// Whether `m` is irreducible: nothing of a lower degree divides it, except 1.
pub spec fn has_no_factor(m: u64) -> Bool {
  opaque

  every f: u64 {
    if f >= 2 and is_reduced(f, m) { reduced(m, f) != 0 }
  }
}

// This leaves out x itself, which is irreducible but has no period.
pub spec fn is_field(m: u64) -> Bool { m >= 2 and m & 1 == 1 and has_no_factor(m) }

pub spec fn share_no_factor(p: u64, q: u64) -> Bool {
  opaque

  every f: u64 {
    if f >= 2 { reduced(p, f) != 0 or reduced(q, f) != 0 }
  }
}

// Whether a register that starts at 1 first holds 1 again after this many shifts.
pub spec fn is_period(shifts: Int, m: u64) -> Bool {
  opaque

  claim if result { shifts >= 1 and shifted(1, shifts, m) == 1 }

  shifts >= 1 and shifted(1, shifts, m) == 1 and every n in 1..shifts { shifted(1, n, m) != 1 }
}

// The polynomial x^bits + 1.
pub spec fn ring_of(bits: Int) -> u64 {
  opaque

  require 1 <= bits <= 63
  claim result >= 2 and result & 1 == 1 and result.bit_width() == bits + 1 by bits

  (u64(1) <<% bits) ^ 1
}
