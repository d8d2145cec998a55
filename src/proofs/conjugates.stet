// Why a polynomial that has no factor passes Ben-Or's test.
//
// It could only fail if d squarings brought x back to itself, for some d below its degree. Take the
// product of Y + r, where r runs over those d squares, which are x's conjugates. Squaring would
// only shuffle them, so each coefficient would be its own square, and so be 0 or 1. Then x would be
// a root of a polynomial of bits of degree d, which is too low to be a multiple of the modulus.

part of algebra

pub proof fn irreducible_passes_round(degree: Int, m: u64) {
  require has_no_factor(m), 1 <= degree < m.bit_width() - 1
  claim share_no_factor(shifted(1, 1 << degree, m) ^ 0b10, m)

  x_does_not_come_back(degree, m)
  conjugate_is_a_power(degree, m)
  sum_is_reduced(shifted(1, 1 << degree, m), 0b10, m)
  remainder_shares_no_factor(shifted(1, 1 << degree, m) ^ 0b10, m)
}

// The remainder `r`, squared n times.
spec fn conjugate(r: u64, n: Int, m: u64) -> u64 {
  opaque

  claim if is_reduced(r, m) { is_reduced(result, m) }

  if n <= 0 { r } else { square(conjugate(r, n - 1, m), m) }
}

spec fn square(a: u64, m: u64) -> u64 { times(a, a, m) }

// The coefficient of Y^power in (Y + r)(Y + r^2)(Y + r^4)…, with `count` factors.
spec fn term(r: u64, count: Int, power: Int, m: u64) -> u64 {
  opaque

  decreases count
  claim if power < 0 or power > max(count, 0) { result == 0 }
  claim if power == max(count, 0) { result == 1 }
  claim if m >= 2 { is_reduced(result, m) }

  if count <= 0 {
    return if power == 0 { 1 } else { 0 }
  }

  lower = term(square(r, m), count - 1, power - 1, m)
  same = term(square(r, m), count - 1, power, m)
  proof sum_is_reduced(lower, times(same, r, m), m)
  lower ^ times(same, r, m)
}

proof fn x_does_not_come_back(degree: Int, m: u64) {
  require has_no_factor(m), 1 <= degree < m.bit_width() - 1
  claim conjugate(0b10, degree, m) != 0b10

  // Otherwise there would be a term below the constant one.
  if conjugate(0b10, degree, m) == 0b10 { terms_grow(degree, degree, m) }
}

// Without the factor Y + x, each coefficient is x times the one above it, plus a bit.
proof fn terms_grow(below_top: Int, degree: Int, m: u64) {
  require 1 <= degree < m.bit_width() - 1, 0 <= below_top <= degree
  require has_no_factor(m), conjugate(0b10, degree, m) == 0b10
  decreases below_top
  claim term(square(0b10, m), degree - 1, degree - 1 - below_top, m).bit_width() == below_top + 1

  if below_top > 0 {
    power = degree - below_top
    lower = term(square(0b10, m), degree - 1, power - 1, m)
    same = term(square(0b10, m), degree - 1, power, m)
    terms_grow(below_top - 1, degree, m)
    term_is_a_bit(0b10, degree, power, m)
    first_factor_splits_off(0b10, degree, power, m)
    horner(same, 0b10, m)
    step_adds_to_degree(same, lower, m)
  }
}

proof fn term_is_a_bit(r: u64, count: Int, power: Int, m: u64) {
  require has_no_factor(m), is_reduced(r, m), count >= 1, conjugate(r, count, m) == r
  claim term(r, count, power, m) <= 1

  coefficient = term(r, count, power, m)
  last_factor_splits_off(square(r, m), count, power, m)
  conjugate_of_square(r, count - 1, m)
  square_of_term(r, count, power, m)
  already_reduced(coefficient, m)
  if coefficient != 0 { factor_cancels(coefficient, coefficient, 1, m) }
}

proof fn first_factor_splits_off(r: u64, count: Int, power: Int, m: u64) {
  require count >= 1
  claim term(r, count, power, m)
    == term(square(r, m), count - 1, power - 1, m)
      ^ times(term(square(r, m), count - 1, power, m), r, m)
}

proof fn last_factor_splits_off(r: u64, count: Int, power: Int, m: u64) {
  spec last = conjugate(r, count - 1, m)

  require count >= 1
  decreases count

  claim term(r, count, power, m)
    == term(r, count - 1, power - 1, m) ^ times(term(r, count - 1, power, m), last, m)

  if count > 1 {
    next = square(r, m)
    low = term(next, count - 2, power - 2, m)
    middle = term(next, count - 2, power - 1, m)
    high = term(next, count - 2, power, m)
    conjugate_of_square(r, count - 2, m)
    last_factor_splits_off(next, count - 1, power - 1, m)
    last_factor_splits_off(next, count - 1, power, m)
    roots_swap(low, middle, high, r, last, m)
  }
}

// Multiplying by Y + r and by Y + s gives the same coefficient in either order.
proof fn roots_swap(low: u64, middle: u64, high: u64, r: u64, s: u64, m: u64) {
  claim (low ^ times(middle, s, m)) ^ times(middle ^ times(high, s, m), r, m)
    == (low ^ times(middle, r, m)) ^ times(middle ^ times(high, r, m), s, m)

  sum_times(middle, times(high, s, m), r, m)
  factors_swap(high, r, s, m)
  regroup(low, times(middle, s, m), times(middle, r, m), times(times(high, r, m), s, m))
}

proof fn square_of_term(r: u64, count: Int, power: Int, m: u64) {
  require is_reduced(r, m), count >= 0
  decreases count
  claim square(term(r, count, power, m), m) == term(square(r, m), count, power, m)

  if count > 0 {
    next = square(r, m)
    (lower, same) = (term(next, count - 1, power - 1, m), term(next, count - 1, power, m))
    square_of_term(next, count - 1, power - 1, m)
    square_of_term(next, count - 1, power, m)
    square_of_sum(lower, times(same, r, m), m)
    square_of_product(same, r, m)
  }
}

proof fn square_of_sum(a: u64, b: u64, m: u64) {
  require is_reduced(a, m), is_reduced(b, m)
  claim square(a ^ b, m) == square(a, m) ^ square(b, m)

  sum_times(a, b, a ^ b, m)
  times_sum(a, a, b, m)
  times_sum(b, a, b, m)
  remainders_commute(a, b, m)
}

proof fn square_of_product(a: u64, b: u64, m: u64) {
  require is_reduced(a, m), is_reduced(b, m)
  claim square(times(a, b, m), m) == times(square(a, m), square(b, m), m)

  products_associate(times(a, b, m), a, b, m)
  factors_swap(a, a, b, m)
}

proof fn products_associate(a: u64, b: u64, c: u64, m: u64) {
  require is_reduced(a, m), is_reduced(b, m)
  claim times(a, times(b, c, m), m) == times(times(a, b, m), c, m)

  remainders_commute(a, times(b, c, m), m)
  factors_swap(b, c, a, m)
}

proof fn conjugate_of_square(r: u64, n: Int, m: u64) {
  require n >= 0
  claim conjugate(square(r, m), n, m) == conjugate(r, n + 1, m)

  if n > 0 { conjugate_of_square(r, n - 1, m) }
}

proof fn conjugate_is_a_power(n: Int, m: u64) {
  require m.bit_width() > 2, 0 <= n < 63
  claim conjugate(0b10, n, m) == shifted(1, 1 << n, m)

  if n > 0 {
    conjugate_is_a_power(n - 1, m)
    product_of_shifts(1, 1 << (n - 1), 1, 1 << (n - 1), m)
  }
}

proof fn step_adds_to_degree(a: u64, next: u64, m: u64) {
  claim if a.bit_width() + 1 < m.bit_width() { times_x(a, m) == a <<% 1 } by bits
  claim if 1 <= a.bit_width() < 64 and next ^ (a <<% 1) <= 1 {
    next.bit_width() == a.bit_width() + 1
  } by bits
}
