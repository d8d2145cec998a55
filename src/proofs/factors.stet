// Division with a remainder, and why a factor can be canceled in a field.

part of algebra

// A quotient has a 1 for each step of the register that subtracts the divisor.
spec fn quotient(p: u64, f: u64) -> u64 {
  opaque

  if p == 0 { 0 } else { (quotient(p >> 1, f) <<% 1) | carry(reduced(p >> 1, f), f) }
}

spec fn carry(a: u64, f: u64) -> u64 {
  opaque

  claim result <= 1

  if times_x(a, f) == a <<% 1 { 0 } else { 1 }
}

proof fn degree_of_quotient(p: u64, f: u64) {
  require f >= 2
  claim quotient(p, f).bit_width() == max(0, p.bit_width() - f.bit_width() + 1)

  if p != 0 {
    degree_of_quotient(p >> 1, f)
    append_bit(quotient(p >> 1, f), carry(reduced(p >> 1, f), f))
    first_carry(p, f)
    if is_reduced(p >> 1, f) { already_reduced(p >> 1, f) }
  }
}

pub proof fn compare_degrees(a: u64, m: u64) {
  claim is_reduced(a, m) == (m >= 2 and a.bit_width() < m.bit_width())
  claim (m >= 2) == (m.bit_width() >= 2) by bits
}

proof fn append_bit(q: u64, bit: u64) {
  require bit <= 1, q.bit_width() < 64
  claim ((q <<% 1) | bit).bit_width() == if q == 0 { Int(bit) } else { q.bit_width() + 1 } by bits
  claim ((q <<% 1) | bit) >> 1 == q and ((q <<% 1) | bit) & 1 == bit by bits
}

proof fn first_carry(p: u64, f: u64) {
  require p != 0
  claim (p >> 1).bit_width() == p.bit_width() - 1 by bits
  claim if is_reduced(p >> 1, f) {
    (carry(p >> 1, f) == 1) == (p.bit_width() == f.bit_width())
  } by bits
}

proof fn step_as_sum(a: u64, f: u64) {
  claim times_x(a, f) == (a <<% 1) ^ (if carry(a, f) == 1 { f } else { 0 }) by bits
}

// p is f times the quotient, plus the remainder. That holds under any other modulus.
proof fn long_division(a: u64, p: u64, f: u64, m: u64) {
  require f >= 2
  claim times(a, p, m) == times(times(a, f, m), quotient(p, f), m) ^ times(a, reduced(p, f), m)

  if p != 0 {
    (multiple, high, rest) = (times(a, f, m), quotient(p >> 1, f), reduced(p >> 1, f))
    subtracted = if carry(rest, f) == 1 { multiple } else { 0 }
    (left, right) = (times_x(times(multiple, high, m), m), times_x(times(a, rest, m), m))
    prove times(a, p, m) == left ^ right ^ times_low_bit(a, p) by {
      long_division(a, p >> 1, f, m)
      horner(a, p, m)
      sum_times_x(times(multiple, high, m), times(a, rest, m), m)
    }

    prove times(multiple, quotient(p, f), m) == left ^ subtracted by {
      degree_of_quotient(p >> 1, f)
      append_bit(high, carry(rest, f))
    }

    prove times(a, reduced(p, f), m) == right ^ subtracted ^ times_low_bit(a, p) by {
      horner(1, p, f)
      times_sum(a, times_x(rest, f), times_low_bit(1, p), m)
      times_step(a, rest, f, m)
    }

    middle_cancels(left, right, subtracted, times_low_bit(a, p))
  }
}

proof fn middle_cancels(a: u64, b: u64, c: u64, d: u64) { claim (a ^ c) ^ (b ^ c ^ d) == a ^ b ^ d }

proof fn times_step(a: u64, r: u64, f: u64, m: u64) {
  require is_reduced(r, f)
  claim times(a, times_x(r, f), m)
    == times_x(times(a, r, m), m) ^ (if carry(r, f) == 1 { times(a, f, m) } else { 0 })

  step_as_sum(r, f)
  times_sum(a, r <<% 1, if carry(r, f) == 1 { f } else { 0 }, m)
  times_shifted_word(a, r, 1, m)
}

pub proof fn product_is_not_zero(a: u64, b: u64, m: u64) {
  require has_no_factor(m), is_reduced(a, m), is_reduced(b, m), a != 0, b != 0
  decreases b
  claim times(a, b, m) != 0

  // Otherwise the remainder of m by b would be a smaller such b.
  if b >= 2 and times(a, b, m) == 0 {
    rest = reduced(m, b)
    prove rest != 0 by { unfold has_no_factor(m) }
    prove is_reduced(rest, m) by {
      compare_degrees(rest, b)
      compare_degrees(b, m)
      compare_degrees(rest, m)
    }

    long_division(a, m, b, m)
    times_modulus(a, m)
    product_is_not_zero(a, rest, m)
  }
}

pub proof fn factor_cancels(a: u64, p: u64, q: u64, m: u64) {
  require has_no_factor(m), is_reduced(a, m), a != 0, times(a, p, m) == times(a, q, m)
  claim reduced(p, m) == reduced(q, m)

  times_sum(a, p, q, m)
  times_sum(1, p, q, m)
  times_commutes(a, p ^ q, m)
  if reduced(p ^ q, m) != 0 { product_is_not_zero(a, reduced(p ^ q, m), m) }
}

pub proof fn shift_cancels(a: u64, b: u64, n: Int, m: u64) {
  require m & 1 == 1, is_reduced(a, m), is_reduced(b, m), n >= 0
  claim if shifted(a, n, m) == shifted(b, n, m) { a == b }

  if n > 0 {
    shift_cancels(a, b, n - 1, m)
    step_is_undone(shifted(a, n - 1, m), m)
    step_is_undone(shifted(b, n - 1, m), m)
  }
}

// One step of the register, backward.
pub spec fn over_x(a: u64, m: u64) -> u64 {
  opaque

  (if a & 1 == 1 { a ^ m } else { a }) >> 1
}

pub proof fn step_is_undone(a: u64, m: u64) {
  claim if m & 1 == 1 and is_reduced(a, m) {
    over_x(times_x(a, m), m) == a and times_x(over_x(a, m), m) == a and is_reduced(over_x(a, m), m)
  } by bits
}

pub proof fn remainder_shares_no_factor(a: u64, m: u64) {
  require has_no_factor(m), is_reduced(a, m), a != 0
  claim share_no_factor(a, m)

  prove every f: u64 {
    if f >= 2 { reduced(a, f) != 0 or reduced(m, f) != 0 }
  } by {
    if is_reduced(a, f) { already_reduced(a, f) } else { unfold has_no_factor(m) }
  }
}

// One step of Euclid's algorithm.
pub proof fn subtracting_adds_no_factor(p: u64, q: u64, n: Int) {
  require 0 <= n < 64, q.bit_width() + n <= 64
  claim if share_no_factor(p, q) or share_no_factor(q, p) { share_no_factor(p ^ (q <<% n), q) }

  prove every f: u64 {
    if reduced(q, f) == 0 { reduced(p ^ (q <<% n), f) == reduced(p, f) }
  } by {
    times_sum(1, p, q <<% n, f)
    times_shifted_word(1, q, n, f)
  }
}

pub proof fn zero_shares_every_factor(f: u64) {
  require f >= 2
  claim not share_no_factor(0, f)

  times_modulus(1, f)
}
