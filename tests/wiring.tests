// Wiring faults that aren't a fan: a swapped pair, a slip, a cut, and ends that differ.

import firecode { BitOrder, Burst, Code, Polynomials, Tally }
import random
import ./codes { bytes, gsm, in_order, random_code, random_frame, sealed, shed_code }
import ./plain
import ./receiver { is_rejected }

fn inverted(frame: [u8]) -> List<u8> { frame.map(byte => ~byte) }

// What's read from `delay` bits later in the stream, where `fill` is the bit next to the frame.
// Any spare bits are left as they were.
fn slipped(code: Code, sent: [u8], order: BitOrder, delay: Int, fill: Bool) -> List<u8> {
  var frame = in_order(sent, order)
  bits = plain.bits_of(frame)
  stream = [fill] + bits[..code.frame_bits()] + [fill]
  for at in 0..code.frame_bits() {
    if stream[1 + at + delay] != bits[at] { plain.flip(edit frame, at, 1) }
  }

  in_order(frame, order)
}

fn every_slip(code: Code, sent: [u8], order: BitOrder) -> List<List<u8>> {
  [(1, false), (1, true), (-1, false), (-1, true)].map(((delay, fill)) => {
    slipped(code, sent, order, delay, fill)
  })
}

test "a swapped pair can look like a fan" {
  code = Code.for_data(9, 8, order: :low_first, reject_dead_wire: true)
  arrived = inverted(sealed(code, "bin4 6.2C"))
  expect arrived == bytes("9D 96 91 CB DF C9 D1 CD BC 07 9D 8D")
  expect code.locate(arrived) is some(Burst { start: 30, length: 6, .. })
}

test "without the option, a frame that's one bit late can be clean" {
  code = shed_code(reject_dead_wire: false)
  arrived = slipped(code, sealed(code, "bin4 6.2 C"), :low_first, delay: 1, fill: false)
  expect arrived == bytes("B1 34 37 1A 10 1B 17 19 90 21 BA 2A 9A 30 5E")
  expect code.locate(arrived) is none
}

test "a cut after one byte is mended into zeros, or with the option is a dead wire" {
  arrived = bytes("62") + List.filled(14, u8(0))
  expect shed_code(reject_dead_wire: false).locate(arrived)
    is some(Burst { start: 1, length: 6, .. })
  expect shed_code().locate(arrived) fails :dead_wire
}

// The share of frames that give wrong data, in percent, if the wire reads 0 from some bit on.
fn wrong_after_cuts(code: Code) -> Int {
  var rng = random.new(1), tally = Tally.new(), wrong = 0
  for _ in 0..200 {
    sent = random_frame(edit rng, code)
    var cut = in_order(sent, :low_first)
    for at in reverse 0..code.frame_bits() {
      cut[at / 8] &= ~(u8(0x80) >> (at % 8))
      var frame = in_order(cut, :low_first)
      _ = code.mend(edit frame, edit tally) catch _ { continue }
      wrong += Int(frame[..code.data_bytes()] != sent[..code.data_bytes()])
    }
  }

  (100 * wrong + tally.frames() / 2) / tally.frames()
}

// README.md quotes these.
test "without the option, designing for longer bursts lets more cuts through" {
  expect wrong_after_cuts(shed_code(reject_dead_wire: false)) == 9
  expect wrong_after_cuts(Code.for_data(10, 32, order: :low_first)) == 20
  expect wrong_after_cuts(shed_code()) == 0
  expect wrong_after_cuts(Code.for_data(10, 32, order: :low_first, reject_dead_wire: true)) == 0
}

test "a frame that's one byte late can look like a fan" {
  arrived = bytes("69 6E 34 20 36 2E 32 20 43 0A EB 2D 61 83 AF")
  expect shed_code().locate(bytes("AF") + arrived[..14]) is none
  expect shed_code().locate(arrived) is some(Burst { start: 23, length: 7, .. })
}

test "a receiver that leaves out the sender's detect_bits can mend an undamaged frame" {
  receiver = Code.new(120, 8, order: :low_first, reject_dead_wire: true)
  expect receiver.locate(sealed(shed_code(), "bin37 5.9C"))
    is some(Burst { start: 54, length: 8, .. })
}

test "the example rejects its frame when that's inverted or slipped" {
  sent = sealed(shed_code(), "bin4 6.2 C")
  expect sent == bytes("62 69 6E 34 20 36 2E 32 20 43 CE 4B 34 61 E1")
  expect is_rejected(shed_code(), inverted(sent))
  for arrived in every_slip(shed_code(), sent, :low_first) {
    expect is_rejected(shed_code(), arrived)
  }
}

test "a code says whether it rejects those frames" {
  (code, answers) = each(
    (shed_code(), (true, true)),
    (shed_code(reject_dead_wire: false), (true, false)),
    (Code.for_data(9, 8, order: :low_first, reject_dead_wire: true), (false, true)),
    (Code.for_data(9, 8, order: :low_first), (false, false)),
    (Code.for_data(10, 8, order: :low_first, reject_dead_wire: true), (true, true)),
    (Code.new(100, 8, reject_dead_wire: true), (true, true)),
    (Code.new(279, 5, reject_dead_wire: true), (true, false)),
  )
  expect (code.rejects_inverted(), code.rejects_bit_slip()) == answers
}

test "GSM's code rejects inverted frames, and with the option, slipped ones too" {
  code = Code.new(224, 12, gsm, reject_dead_wire: true)
  expect sealed(code, []) == List.filled(23, u8(0)) + bytes("F9 55 FF F2 AB")
  expect code.rejects_inverted() and code.rejects_bit_slip()

  without = Code.new(224, 12, gsm)
  expect without.rejects_inverted() and not without.rejects_bit_slip()
}

test "with the option, a slip can still look like a fan" {
  expect [53, 54, 55].map(size => shed_code(size).rejects_bit_slip()) == [true, false, true]

  code = shed_code(54)
  sent = sealed(code, [])
  expect sent[54..] == bytes("04 FF FF FF 83")
  expect code.locate(slipped(code, sent, :low_first, delay: 1, fill: true))
    is some(Burst { start: 216, length: 1, .. })
  expect is_rejected(code, slipped(code, sent, :low_first, delay: 1, fill: false))
}

// README.md quotes how many there are.
test "the answers depend on the size of the data, and not on the bit order" {
  order = each(BitOrder.all)
  sizes = List.filled_by(256, at => at + 1)
  expect sizes.filter(size => not shed_code(size, order).rejects_inverted())
    == [49, 89, 103, 111, 149, 166, 211, 219, 227, 235]

  slipping = sizes.filter(size => not shed_code(size, order).rejects_bit_slip())
  expect slipping.size == 30 and slipping[..3] == [54, 82, 85]
}

fn sizes_that_reject_both(burst_bits: Int) -> List<Int> {
  var sizes = List<Int>()
  for size in 1..=256 {
    code = Code.for_data(size, burst_bits, reject_dead_wire: true)
    if code.rejects_inverted() and code.rejects_bit_slip() { sizes.push(size) }
  }

  sizes
}

// README.md quotes these.
test "for short bursts, the sizes that answer both questions with true are few and far apart" {
  (burst_bits, count) = each((1, 0), (4, 62), (8, 216), (12, 256))
  sizes = sizes_that_reject_both(burst_bits)
  expect sizes.size == count
  if burst_bits == 4 { expect sizes.first_where(size => size >= 171) == 171 + 52 }
}

test "a receiver that mends less can reject a swapped pair" {
  polynomials = Polynomials { ring_bits: 15, field: 0x11d }
  (burst_bits, rejects) = each((6, false), (5, true))
  receiver = Code.new(96, burst_bits, polynomials, :low_first, reject_dead_wire: true)
  expect receiver.rejects_inverted() == rejects and receiver.rejects_bit_slip()
  expect is_rejected(receiver, bytes("9D 96 91 CB DF C9 D1 CD BC 07 9D 8D")) == rejects
}

fn expect_true_answers(code: Code, order: BitOrder, frames: [List<u8>]) {
  for sent in frames {
    expect is_rejected(code, inverted(sent)) == code.rejects_inverted()
  }

  expect code.rejects_bit_slip()
    == frames.all(sent => every_slip(code, sent, order).all(arrived => is_rejected(code, arrived)))
}

test "the answers are true of all the frames of every short code" {
  (order, reject_dead_wire) = (each(BitOrder.all), each(false, true))
  (burst_bits, field) = (each(1..=4), u64(each(0x7, 0xb, 0xd, 0x13, 0x19, 0x1f, 0x25)))
  for ring_bits in 1..=9 {
    for data_bits in 1..=6 {
      frame_bits = data_bits + ring_bits + field.bit_width() - 1
      polynomials = Polynomials { ring_bits, field }
      code = Code.new(frame_bits, burst_bits, polynomials, order, reject_dead_wire) catch _ {
        continue
      }

      expect_true_answers(code, order, List.filled_by(1 << data_bits, data => {
        sealed(code, in_order([u8(data << (8 - data_bits))], order))
      }))
    }
  }
}

test "under any polynomials, the answers are true of frames with any data" (seed: u64) {
  var rng = random.new(seed)
  (order, reject_dead_wire) = (BitOrder.all[rng.below(2)], rng.chance(0.8))
  code = random_code(edit rng, if rng.chance(0.7) { 5 } else { 32 }, 400, order, reject_dead_wire)
  expect_true_answers(code, order, List.filled_by(40, _ => random_frame(edit rng, code)))
}

test "no code without the option rejects bit slips" (seed: u64) {
  var rng = random.new(seed)
  expect not random_code(edit rng, 32, 100_000).rejects_bit_slip()
}

test "the answers are true at every frame length" {
  var rng = random.new(1)
  burst_bits = each(1..=5)
  for frame_bits in 3 * burst_bits + 2..=140 {
    code = Code.new(frame_bits, burst_bits, reject_dead_wire: true)
    expect_true_answers(code, :high_first, List.filled_by(16, _ => random_frame(edit rng, code)))
  }
}

// Its frames are 33 GB, so this is worked out by hand. All ones leave 0 in the field alone, as no
// burst does. A sealed frame leaves 1 in the ring and 0 in the field, so a slip can add x and 1.
// At full length, some one bad bit does that too.
test "the longest code of all answers without a frame" {
  code = Code.new(261_993_004_995, 31, reject_dead_wire: true)
  expect (code.rejects_inverted(), code.rejects_bit_slip()) == (true, false)
}
