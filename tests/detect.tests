import firecode { BitOrder, Burst, Code, Polynomials, Tally }
import random
import ./codes {
  bytes, damaged, every_burst, gsm, in_order, random_code, random_frame, sealed, shed_code,
}
import ./plain
import ./receiver { answer }

// Whether a burst makes `mend` fail with the right error.
fn rejects_burst(code: Code, order: BitOrder, sent: [u8], start: Int, pattern: u64) -> Bool {
  var on_wire = in_order(sent, order), tally = Tally.new()
  plain.flip(edit on_wire, start, pattern)
  match answer(code, in_order(on_wire, order), edit tally) {
    :rejected(:not_a_burst | :outside_frame) => true
    :rejected(:dead_wire) =>
      plain.looks_dead(plain.bits_of(on_wire)[..code.frame_bits()], code.burst_bits())
    else => false
  }
}

test "a burst of 10 bits is rejected by a code that mends 8 and detects 24" {
  code = Code.new(128, 8, order: :low_first, reject_dead_wire: true, detect_bits: 24)
  expect code.polynomials() == Polynomials { ring_bits: 31, field: 0x11d }
  expect code.data_bits() == 89 and code.detect_bits() == 24

  var frame = sealed(code, "bin4 6.2 C"), tally = Tally.new()
  expect frame[..10] == [0x62, 0x69, 0x6e, 0x34, 0x20, 0x36, 0x2e, 0x32, 0x20, 0x43]
  expect frame[10..] == [0x00, 0xac, 0x35, 0x61, 0x06, 0x0c]

  frame[5] ^= 0x03
  frame[6] ^= 0x02
  arrived = copy frame
  expect code.locate(frame) fails :not_a_burst
  expect code.mend(edit frame, edit tally) fails :not_a_burst
  expect frame == arrived
}

test "without the option, the same burst is mended wrongly" {
  code = Code.new(128, 8, order: :low_first, reject_dead_wire: true)
  expect code.detect_bits() == 8

  var frame = sealed(code, "bin4 6.2 C"), tally = Tally.new()
  frame[5] ^= 0x03
  frame[6] ^= 0x02
  expect code.mend(edit frame, edit tally) is some(Burst { start: 19, length: 8, .. })
  expect frame[..10] == "bif2 5,2 C".bytes
}

test "in small codes, every short burst is mended and every longer one is rejected" {
  (frame_bits, burst_bits, detect_bits, ring_bits, field) =
    each((64, 2, 10, 11, u64(0xb)), (128, 4, 12, 15, u64(0x25)), (40, 1, 3, 3, u64(0x25)))
  order = each(BitOrder.all)
  code = Code.new(frame_bits, burst_bits, none, order, each(false, true), detect_bits)
  expect code.polynomials() == Polynomials { ring_bits, field }

  var rng = random.new(1), tally = Tally.new()
  sent = random_frame(edit rng, code)
  for burst in every_burst(code) {
    var frame = in_order(damaged(in_order(sent, order), burst), order)
    expect code.mend(edit frame, edit tally) == burst
    expect frame == sent
  }

  for pattern in (1 << burst_bits) + 1..1 << detect_bits by 2 {
    for start in 0..=frame_bits - u64(pattern).bit_width() {
      expect rejects_burst(code, order, sent, start, u64(pattern))
    }
  }
}

test "under any polynomials, a burst of each length that's only detected is rejected" (seed: u64) {
  var rng = random.new(seed)
  reject_dead_wire = rng.chance(0.5)
  code = random_code(edit rng, 31, 400, :high_first, reject_dead_wire)
  expect code.detect_bits() == code.polynomials().ring_bits - code.burst_bits() + 1

  sent = random_frame(edit rng, code)
  for length in code.burst_bits() + 1..=code.detect_bits() {
    // Two bad bits with only good ones between come nearest to a short burst that wraps the ring.
    ends = (1 << (length - 1)) | 1
    for pattern in [ends, ends | rng.below(ends)] {
      start = rng.below(code.frame_bits() - length + 1)
      expect rejects_burst(code, :high_first, sent, start, u64(pattern))
    }
  }
}

test "a length to detect that's out of range is refused, straight after a bad burst length" {
  detect_bits = each(Int.min_value(), 0, 7, 57, Int.max_value())
  expect Code.new(each(0, 128), 8, detect_bits: detect_bits) fails :detect_out_of_range
  expect Code.new(128, 33, detect_bits: detect_bits) fails :burst_out_of_range

  useless = Polynomials { ring_bits: 0, field: 0 }
  expect Code.new(128, 8, useless, detect_bits: detect_bits) fails :detect_out_of_range
  expect Code.new(128, 33, useless, detect_bits: detect_bits) fails :burst_out_of_range
}

test "each further bit to detect takes a check bit" {
  (asked, left_out) = (Code.new(128, 8, detect_bits: 8), Code.new(128, 8))
  expect asked.polynomials() == left_out.polynomials() and asked.detect_bits() == 8
  expect sealed(asked, "bin4 6.2 C") == sealed(left_out, "bin4 6.2 C")
  expect Code.new(128, 8, detect_bits: 56).check_bits() == 71
  expect Code.new(39, 8, detect_bits: 24) fails :frame_too_short(40)
}

test "a caller's own ring may detect more than was asked for, but not less" {
  expect Code.new(224, 8, gsm, detect_bits: each(10, 16)).detect_bits() == 16
  expect Code.new(224, 8, gsm, detect_bits: 17) fails :ring_too_short(24)
}

test "a receiver that names the sender's polynomials can mend less and detect more" {
  sender = Code.new(128, 12, order: :low_first)
  receiver = Code.new(128, 4, Polynomials { ring_bits: 23, field: 0x1053 }, :low_first)
  expect receiver.detect_bits() == 20

  sent = sealed(sender, "bin4 6.2 C")
  var frame = copy sent, tally = Tally.new()
  expect receiver.mend(edit frame, edit tally) is none

  frame[7] ^= 0x1c
  expect receiver.mend(edit frame, edit tally) == Burst { start: 58, length: 3, pattern: 0b111 }
  expect frame == sent

  frame[7] ^= 0x5c
  expect receiver.mend(edit frame, edit tally) fails :not_a_burst
  expect sender.mend(edit frame, edit tally) == Burst { start: 58, length: 5, pattern: 0b1_1101 }
  expect frame == sent
}

test "the example keeps its 81st data bit, and rejects a burst of 24 in its check bits" {
  code = shed_code()
  expect code.data_bits() == 81

  var frame = "bin4 6.2 C".bytes + bytes("FF FF FF FF FF"), tally = Tally.new()
  code.seal(edit frame)
  expect frame == bytes("62 69 6E 34 20 36 2E 32 20 43 BF 4A 34 E1 59")

  frame[12..].copy_from(bytes("CB 1E A6"))
  expect code.mend(edit frame, edit tally) fails :not_a_burst
  expect frame == bytes("62 69 6E 34 20 36 2E 32 20 43 BF 4A CB 1E A6")
}
