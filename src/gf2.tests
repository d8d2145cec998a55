test "arithmetic in AES's field matches the examples in FIPS 197" {
  expect multiply(0x57, 0x83, 0x11b) == 0xc1
  expect divide(1, 0x53, 0x11b) == 0xca
  expect period(0x11b) == 51
}

test "a quotient times its divisor is the dividend" (a: u32, b: u32, modulus: Modulus) {
  if divide(a, b, modulus) is some(quotient) {
    expect multiply(remainder(quotient, modulus), b, modulus) == remainder(a, modulus)
  } else {
    expect remainder(b, modulus) == 0 or not is_irreducible(modulus)
  }
}

test "irreducibility matches trial division" {
  for modulus in 2..1024 {
    has_factor = (any factor in 2..min(modulus, 32) {
      degree(u64(factor)) < degree(u64(modulus)) and remainder(u64(modulus), u64(factor)) == 0
    })

    expect is_irreducible(u64(modulus)) == not has_factor
  }
}

test "the period is how long a shift register takes to repeat" {
  for modulus in 3..1024 by 2 {
    var register = remainder(0b10, u64(modulus)), shifts = 1
    if not is_irreducible(u64(modulus)) {
      expect period(u64(modulus)) is none
      continue
    }

    while register != 1 {
      register = remainder(u64(register) << 1, u64(modulus))
      shifts += 1
    }

    expect period(u64(modulus)) == shifts
  }

  expect period(0b10) is none
}

// A period that's too long would let in a frame that's too long. Each degree from 10 up that has
// such polynomials is here with its shortest period and its longest. SymPy gave these.
test "the periods of irreducible polynomials that aren't primitive" {
  expected: List<(Modulus, Int)> = [
    (0x7ff, 11),
    (0x40f, 341),
    (0xae3, 23),
    (0x9ef, 89),
    (0x1fff, 13),
    (0x145b, 1365),
    (0x688b, 43),
    (0x4941, 5461),
    (0xc4d7, 151),
    (0xaaab, 4681),
    (0x13559, 257),
    (0x10173, 21_845),
    (0x7ffff, 19),
    (0x411f9, 87_381),
    (0x108421, 25),
    (0x10000f, 349_525),
    (0x204001, 49),
    (0x24924d, 299_593),
    (0x730665, 69),
    (0x408103, 1_398_101),
    (0x8c76ef, 47),
    (0x933c25, 178_481),
    (0x1505ba7, 119),
    (0x1030511, 5_592_405),
    (0x2aeecdd, 601),
    (0x202a73f, 1_082_401),
    (0x603fe03, 2731),
    (0x4040e59, 22_369_621),
    (0xf9704f7, 262_657),
    (0x81265c3, 19_173_961),
    (0x1fffffff, 29),
    (0x1000000f, 89_478_485),
    (0x2370a6fd, 233),
    (0x2155ffb5, 2_304_167),
    (0x74e74e9d, 77),
    (0x4050444b, 357_913_941),
    (0x185d39743, 65_537),
    (0x100c028bb, 1_431_655_765),
  ]
  for (modulus, shifts) in expected { expect period(modulus) == shifts }
}

test "a product of two polynomials has no period" (a: u16, b: u16) {
  var product = u64(0)
  for shift in 0..=16 {
    if ((u64(b) + 2) >> shift) & 1 == 1 { product ^= (u64(a) + 2) << shift }
  }

  expect period(product) is none
}

// Only the last round of the test for factors can find these.
test "a polynomial of degree 32 has no period if it has a factor of degree 16" {
  expect remainder(0x1_0000_0451, 0x1002d) == 0
  expect period(0x1_0000_0451) is none
}

// Both ends of a wire have to choose alike, so these can never change. SymPy gave this list.
test "the lowest primitive polynomial of each degree" {
  expected: List<u64> = [
    0x3, 0x7, 0xb, 0x13, 0x25, 0x43, 0x83, 0x11d, 0x211, 0x409, 0x805, 0x1053, 0x201b, 0x402b,
    0x8003, 0x1002d, 0x20009, 0x40027, 0x80027, 0x100009, 0x200005, 0x400003, 0x800021, 0x100001b,
    0x2000009, 0x4000047, 0x8000027, 0x10000009, 0x20000005, 0x40000053, 0x80000009, 0x1000000af,
  ]
  for index, polynomial in expected { expect lowest_primitive(index + 1) == polynomial }
}

test "a search for each degree's lowest primitive polynomial finds the one that's listed" {
  of_degree = each(1..=max_degree)
  var candidate = u64(1) << of_degree
  while period(candidate) != (1 << of_degree) - 1 { candidate += 1 }
  expect candidate == lowest_primitive(of_degree)
}
