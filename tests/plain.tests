// A slow, obvious Fire code to check the package against. It keeps one Bool for each bit, divides
// by the whole generator polynomial, and shares no code with the package.

pub fn bits_of(bytes: [u8]) -> List<Bool> {
  List.filled_by(8 * bytes.size, at => (bytes[at / 8] >> (7 - at % 8)) & 1 == 1)
}

// Returns the coefficients of (x^ring_bits + 1) * field, highest first.
pub fn generator(ring_bits: Int, field: u64) -> List<Bool> {
  terms = field.to_radix(2).bytes.map(digit => digit == '1')
  var product = terms + List.filled(ring_bits, false)
  for at, term in terms { product[at + ring_bits] = product[at + ring_bits] != term }
  product
}

// This is long division, as it's done by hand.
pub fn remainder(bits: [Bool], divisor: [Bool]) -> List<Bool> {
  var rest = copy bits
  for start in 0..=bits.size - divisor.size {
    if not rest[start] { continue }
    for at, term in divisor { rest[start + at] = rest[start + at] != term }
  }

  copy rest.last_items(divisor.size - 1)
}

pub fn flip(edit bytes: [u8], start: Int, pattern: u64) {
  for index, digit in pattern.to_radix(2).bytes {
    at = start + index
    if digit == '1' { bytes[at / 8] ^= u8(1) << (7 - at % 8) }
  }
}

pub fn seal(data: [Bool], divisor: [Bool]) -> List<Bool> {
  data + remainder(data + List.filled(divisor.size - 1, false), divisor)
}

// Returns a frame's remainders by the ring and by the field, as numbers.
pub fn remainders(bits: [Bool], ring_bits: Int, field: u64) -> (Int, Int) {
  field_terms = field.to_radix(2).bytes.map(digit => digit == '1')
  (number(remainder(bits, generator(ring_bits, 1))), number(remainder(bits, field_terms)))
}

pub fn number(bits: [Bool]) -> Int {
  var total = 0
  for bit in bits { total = 2 * total + Int(bit) }
  total
}

// R and F, from A and B, as NOTES.md gives them for a code that rejects dead wires.
pub fn sealed_remainders(frame_bits: Int, ring_bits: Int, field: u64) -> (Int, Int) {
  (a, b) = remainders(List.filled(frame_bits, true), ring_bits, field)
  if a == 0 {
    return (0, if b == 1 { 2 } else { 1 })
  }

  if b == 0 {
    return (if a == 1 { 2 } else { 1 }, 0)
  }

  (a, 0)
}

// Whether the bits are all alike, apart from at most one burst, which is measured from its first
// bad bit to its last.
pub fn looks_dead(bits: [Bool], burst_bits: Int) -> Bool {
  [false, true].any(bad => {
    first = bits.find(bad) else return true
    last = bits.find_last_where(bit => bit == bad) else first
    last - first + 1 <= burst_bits
  })
}
