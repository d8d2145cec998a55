import firecode { Burst, Code, Polynomials }
import random
import ./codes { damaged, every_burst, generator_of, gsm, random_burst, random_code, random_frame }
import ./plain

test "every burst is found in small codes of full length" {
  (frame_bits, burst_bits) = each((255, 1), (93, 2), (35, 3), (105, 4), (279, 5))
  code = Code.new(frame_bits, burst_bits)
  var rng = random.new(1)
  frame = random_frame(edit rng, code)

  expect code.locate(frame) is none
  for burst in every_burst(code) { expect code.locate(damaged(frame, burst)) == burst }
}

test "a burst is found under any polynomials" (seed: u64) {
  var rng = random.new(seed)
  code = random_code(edit rng, 32, 6000)
  frame = random_frame(edit rng, code)
  expect code.locate(frame) is none
  for _ in 0..8 {
    burst = random_burst(edit rng, code)
    expect code.locate(damaged(frame, burst)) == burst
  }
}

test "a solid burst of each designed length is found at every position" {
  length = each(1..=32)
  code = Code.new(200, length)
  var rng = random.new(2)
  frame = random_frame(edit rng, code)
  for start in 0..=200 - length {
    burst = Burst { start, length, pattern: u32((1 << length) - 1) }
    expect code.locate(damaged(frame, burst)) == burst
  }
}

// Any damage at all leaves the same remainders as some damage to the check bits, so this tries all
// that a decoder can ever see.
test "for every possible remainder, the answer is that of a search through all bursts" {
  code = each(
    Code.new(35, 3),
    Code.new(20, 3),
    Code.new(70, 4),
    Code.new(300, 1),
    Code.new(51, 2, Polynomials { ring_bits: 3, field: 0x11b }),
    Code.new(30, 3, Polynomials { ring_bits: 6, field: 0b1_1111 }),
  )
  blank = List.filled(code.frame_bytes(), u8(0))
  generator = generator_of(code)
  var bursts = Map<List<Bool>, Burst>()
  for burst in every_burst(code) {
    bits = plain.bits_of(damaged(blank, burst))
    bursts[plain.remainder(bits[..code.frame_bits()], generator)] = burst
  }

  for damage in 1..1 << code.check_bits() {
    var frame = copy blank
    plain.flip(edit frame, code.frame_bits() - u64(damage).bit_width(), u32(damage))
    expected = bursts.get(plain.bits_of(frame)[code.data_bits()..code.frame_bits()])
    located = code.locate(frame) catch e {
      expect expected is none and e is :not_a_burst | :outside_frame
      continue
    }

    expect located is not none and located == expected
  }
}

test "a correction that starts before the frame is rejected, even by one bit" {
  // The frame is the end of a longer one, whose remainders it's given by way of its check bits.
  (short, long) = (Code.new(224, 12, gsm), Code.new(2224, 12, gsm))
  start = each(-2000, -23, -12, -11, -1, 0)
  burst = Burst { start: 2000 + start, length: 12, pattern: 0b1011_0000_1101 }
  var longer = damaged(List.filled(278, u8(0)), burst)
  long.seal(edit longer)
  frame = List.filled(23, u8(0)) + longer.last_items(5)

  if start < 0 {
    expect short.locate(frame) fails :outside_frame
  } else {
    expect short.locate(frame) == Burst { ..burst, start }
  }
}

test "a burst that wraps from a frame's end to its start is rejected" {
  // At full length the code is cyclic, so these two bits look like neighbors.
  var frame = List.filled(35, u8(0))
  for at in [0, 278] { plain.flip(edit frame, at, 1) }
  expect Code.new(279, 5).locate(frame) fails :outside_frame
}

test "damage that only one remainder shows isn't a burst" {
  var frame = List.filled(28, u8(0))
  plain.flip(edit frame, 50, each(u32(0x80_0001), u32(0x2_0009)))
  expect Code.new(224, 12, gsm).locate(frame) fails :not_a_burst
}

test "spare bits in the last byte are ignored" {
  expect Code.new(279, 5).locate(List.filled(34, u8(0)) + [1]) is none
}

test "a frame of the wrong size is rejected" {
  expect Code.new(279, 5).locate(List.filled(each(0, 34, 36), u8(0))) fails :wrong_size
}
