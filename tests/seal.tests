import firecode { Code }
import random
import ./codes { generator_of, gsm, random_code }
import ./plain

test "a lone data bit is sealed into the textbook generator" {
  // Lin and Costello give x^14 + x^11 + x^9 + x^5 + x^2 + 1.
  var frame: List<u8> = [0b0100_0000, 0]
  Code.new(16, 5).seal(edit frame)
  expect frame == [0b0100_1010, 0b0010_0101]
}

test "a lone data bit is sealed into GSM's generator" {
  // That's x^40 + x^26 + x^23 + x^17 + x^3 + 1.
  var frame = List.filled(28, u8(0))
  frame[22] = 1
  Code.new(224, 12, gsm).seal(edit frame)
  expect frame[22..] == [0x01, 0x00, 0x04, 0x82, 0x00, 0x09]
}

test "a code says how its frames are laid out" {
  code = Code.new(279, 5)
  expect (code.frame_bits(), code.data_bits(), code.check_bits()) == (279, 265, 14)
  expect (code.frame_bytes(), code.data_bytes(), code.burst_bits()) == (35, 33, 5)
}

test "setup refuses a frame that's too long for the polynomials" {
  expect Code.new(3_014_634, 12, gsm) fails :frame_too_long(3_014_633)
}

test "sealing matches long division, and changes only the check bits" (seed: u64) {
  var rng = random.new(seed)
  code = random_code(edit rng, 32, 400)
  var frame = rng.bytes(code.frame_bytes())
  before = plain.bits_of(frame)
  code.seal(edit frame)

  sealed = plain.seal(before[..code.data_bits()], generator_of(code))
  expect plain.bits_of(frame) == sealed + before[code.frame_bits()..]
}

test "a buffer of the wrong size isn't sealed" {
  size = each(0, 34, 36)
  var frame = List.filled(size, u8(7))
  expect Code.new(279, 5).seal(edit frame) fails :wrong_size
  expect frame == List.filled(size, u8(7))
}
