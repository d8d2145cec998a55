// How a frame's remainder follows from its words, and how flipping bits changes it.

part of wire

proof fn next_bit_goes_in(frame: [u8], at: Int, order: BitOrder, m: u64) {
  require at >= 0
  claim register_after(frame, at + 1, order, m)
    == times_x(register_after(frame, at, order, m), m) ^ bit_at(frame, at, order)
}

pub proof fn word_goes_in(word: u64, frame: [u8], start: Int, count: Int, order: BitOrder, m: u64) {
  spec before = register_after(frame, start, order, m)

  require start >= 0, 0 <= count <= 64, holds_bits(word, frame, start, count, order)
  decreases count

  claim register_after(frame, start + count, order, m)
    == shifted(before, count, m) ^ reduced(word, m)

  if count > 0 {
    drop_last_bit(word, frame, start, count, order)
    word_goes_in(word >> 1, frame, start, count - 1, order, m)
    next_bit_goes_in(frame, start + count - 1, order, m)
    algebra.shift_once_more(before, count - 1, m)
    algebra.horner(1, word, m)
  }
}

proof fn drop_last_bit(word: u64, frame: [u8], start: Int, count: Int, order: BitOrder) {
  require 0 < count <= 64, holds_bits(word, frame, start, count, order)
  claim holds_bits(word >> 1, frame, start, count - 1, order)
  claim bit_at(frame, start + count - 1, order) == algebra.times_low_bit(1, word)
}

// Damage adds its own remainder to the frame's.
pub proof fn flip_adds_its_remainder(
  a: [u8],
  b: [u8],
  pattern: u64,
  last: Size,
  count: Int,
  order: BitOrder,
  m: u64,
) {
  require differ_by(a, b, pattern, last, order),
    pattern.bit_width() <= last + 1 <= count <= 8 * a.size
  decreases count
  claim register_after(b, count, order, m)
    == register_after(a, count, order, m) ^ shifted(reduced(pattern, m), count - 1 - last, m)

  if count == last + 1 {
    pattern_goes_in(a, b, pattern, last, count, order, m)
    prove terms_from(pattern, 0) == pattern
  } else {
    flip_adds_its_remainder(a, b, pattern, last, count - 1, order, m)
    difference_goes_in(
      a,
      b,
      pattern,
      last,
      count - 1,
      shifted(reduced(pattern, m), count - 2 - last, m),
      order,
      m,
    )
    algebra.shift_once_more(reduced(pattern, m), count - 2 - last, m)
  }
}

proof fn pattern_goes_in(
  a: [u8],
  b: [u8],
  pattern: u64,
  last: Size,
  count: Int,
  order: BitOrder,
  m: u64,
) {
  require differ_by(a, b, pattern, last, order), pattern.bit_width() <= last + 1
  require 0 <= count <= last + 1 <= 8 * a.size
  decreases count
  claim register_after(b, count, order, m)
    == register_after(a, count, order, m) ^ reduced(terms_from(pattern, last + 1 - count), m)

  next_term(pattern, last + 1 - count)
  if count > 0 {
    pattern_goes_in(a, b, pattern, last, count - 1, order, m)
    difference = reduced(terms_from(pattern, last + 2 - count), m)
    difference_goes_in(a, b, pattern, last, count - 1, difference, order, m)
    algebra.horner(1, terms_from(pattern, last + 1 - count), m)
  }
}

proof fn next_term(pattern: u64, power: Int) {
  spec terms = terms_from(pattern, power)

  require power >= 0

  claim terms_from(pattern, power + 1) == terms >> 1
  claim coefficient(pattern, power) == algebra.times_low_bit(1, terms)
  claim if power >= pattern.bit_width() { terms == 0 }
}

proof fn difference_goes_in(
  a: [u8],
  b: [u8],
  pattern: u64,
  last: Size,
  at: Int,
  difference: u64,
  order: BitOrder,
  m: u64,
) {
  spec before = register_after(a, at, order, m)

  require differ_by(a, b, pattern, last, order), 0 <= at < 8 * a.size
  require register_after(b, at, order, m) == before ^ difference

  claim register_after(b, at + 1, order, m)
    == register_after(a, at + 1, order, m)
      ^ (times_x(difference, m) ^ coefficient(pattern, last - at))

  algebra.sum_times_x(before, difference, m)
  algebra.regroup(
    times_x(before, m),
    times_x(difference, m),
    bit_at(a, at, order),
    coefficient(pattern, last - at),
  )
}
