test "arithmetic in AES's field matches the examples in FIPS 197" {
  expect multiply(0x57, 0x83, 0x11b) == 0xc1
  expect divide(1, 0x53, 0x11b) == 0xca
  expect period(0x11b) == 51
}

test "a quotient times its divisor is the dividend" (a: u32, b: u32, modulus: Modulus) {
  if divide(a, b, modulus) is some(quotient) {
    expect multiply(remainder(quotient, modulus), b, modulus) == remainder(a, modulus)
  } else {
    expect remainder(b, modulus) == 0 or not is_irreducible(modulus)
  }
}

test "irreducibility matches trial division" {
  for modulus in 2..1024 {
    has_factor = (any factor in 2..min(modulus, 32) {
      degree(u64(factor)) < degree(u64(modulus)) and remainder(u64(modulus), u64(factor)) == 0
    })

    expect is_irreducible(u64(modulus)) == not has_factor
  }
}

test "the period is how long a shift register takes to repeat" {
  for modulus in 3..1024 by 2 {
    var register = remainder(0b10, u64(modulus)), shifts = 1
    if not is_irreducible(u64(modulus)) {
      expect period(u64(modulus)) is none
      continue
    }

    while register != 1 {
      register = remainder(u64(register) << 1, u64(modulus))
      shifts += 1
    }

    expect period(u64(modulus)) == shifts
  }

  expect period(0b10) is none
}

// Both ends of a wire have to choose alike, so these can never change. SymPy gave this list.
test "the lowest primitive polynomial of each degree" {
  expected: List<u64> = [
    0x3, 0x7, 0xb, 0x13, 0x25, 0x43, 0x83, 0x11d, 0x211, 0x409, 0x805, 0x1053, 0x201b, 0x402b,
    0x8003, 0x1002d, 0x20009, 0x40027, 0x80027, 0x100009, 0x200005, 0x400003, 0x800021, 0x100001b,
    0x2000009, 0x4000047, 0x8000027, 0x10000009, 0x20000005, 0x40000053, 0x80000009, 0x1000000af,
  ]
  for index, polynomial in expected { expect lowest_primitive(index + 1) == polynomial }
}
