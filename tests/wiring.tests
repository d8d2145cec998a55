// Wiring faults that aren't a fan: a swapped pair, a slip, a cut, and ends that differ.

import codec
import firecode { BitOrder, Burst, Code, Tally }
import random
import ./codes { in_order, random_frame }

fn shed_code(
  data_bytes: Int = 10,
  order: BitOrder = :low_first,
  reject_dead_wire: Bool = true,
) -> Code {
  Code.for_data(data_bytes, 8, none, order, reject_dead_wire, detect_bits: 24)
}

fn bytes(hex: Str) -> List<u8> { codec.from_hex(hex.replace(" ", "")) else panic("not hex") }

fn sealed(code: Code, data: [u8]) -> List<u8> {
  var frame = data + List.filled(code.frame_bytes() - data.size, u8(0))
  code.seal(edit frame)
  frame
}

test "a swapped pair can look like a fan" {
  code = Code.for_data(9, 8, order: :low_first, reject_dead_wire: true)
  arrived = sealed(code, "bin4 6.2C").map(byte => ~byte)
  expect arrived == bytes("9D 96 91 CB DF C9 D1 CD BC 07 9D 8D")
  expect code.locate(arrived) is some(Burst { start: 30, length: 6, .. })
}

test "without the option, a frame that's one bit late can be clean" {
  arrived = bytes("B1 34 37 1A 10 1B 17 19 90 21 BA 2A 9A 30 5E")
  expect shed_code(reject_dead_wire: false).locate(arrived) is none
}

test "a cut after one byte is mended into zeros, or with the option is a dead wire" {
  arrived = bytes("62") + List.filled(14, u8(0))
  expect shed_code(reject_dead_wire: false).locate(arrived)
    is some(Burst { start: 1, length: 6, .. })
  expect shed_code().locate(arrived) fails :dead_wire
}

// The share of frames that give wrong data, in percent, if the wire reads 0 from some bit on.
fn wrong_after_cuts(code: Code) -> Int {
  var rng = random.new(1), tally = Tally.new(), wrong = 0
  for _ in 0..200 {
    sent = random_frame(edit rng, code)
    var cut = in_order(sent, :low_first)
    for at in reverse 0..code.frame_bits() {
      cut[at / 8] &= ~(u8(0x80) >> (at % 8))
      var frame = in_order(cut, :low_first)
      _ = code.mend(edit frame, edit tally) catch _ { continue }
      wrong += Int(frame[..code.data_bytes()] != sent[..code.data_bytes()])
    }
  }

  (100 * wrong + tally.frames() / 2) / tally.frames()
}

// README.md quotes these.
test "without the option, designing for longer bursts lets more cuts through" {
  expect wrong_after_cuts(shed_code(reject_dead_wire: false)) == 9
  expect wrong_after_cuts(Code.for_data(10, 32, order: :low_first)) == 20
  expect wrong_after_cuts(shed_code()) == 0
  expect wrong_after_cuts(Code.for_data(10, 32, order: :low_first, reject_dead_wire: true)) == 0
}

test "a frame that's one byte late can look like a fan" {
  arrived = bytes("69 6E 34 20 36 2E 32 20 43 0A EB 2D 61 83 AF")
  expect shed_code().locate(bytes("AF") + arrived[..14]) is none
  expect shed_code().locate(arrived) is some(Burst { start: 23, length: 7, .. })
}

test "a receiver that leaves out the sender's detect_bits can mend an undamaged frame" {
  receiver = Code.new(120, 8, order: :low_first, reject_dead_wire: true)
  expect receiver.locate(sealed(shed_code(), "bin37 5.9C"))
    is some(Burst { start: 54, length: 8, .. })
}
