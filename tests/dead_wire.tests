import firecode { BitOrder, Code, Polynomials, Tally }
import random
import ./codes { damaged, every_burst, gsm, random_burst, random_code, random_frame }
import ./plain

// Turns bytes whose high bit is sent first into those that put the same bits on the wire, or back.
fn in_order(bytes: [u8], order: BitOrder) -> List<u8> {
  bytes.map(byte => if order is :high_first { byte } else { byte.reverse_bits() })
}

test "the check bits of zeros are those that NOTES.md lists" {
  (frame_bits, ring_bits, field, constant) = each(
    (8, 4, u64(0xb), 0x33),
    (120, 15, u64(0x11d), 0x45_008a),
    (21, 5, u64(0xb), 0xc4),
    (35, 5, u64(0xb), 0x62),
    (96, 15, u64(0x11d), 0x36_8052),
  )
  code = Code.new(frame_bits, 2, Polynomials { ring_bits, field }, reject_dead_wire: true)
  var frame = List.filled(code.frame_bytes(), u8(0))
  code.seal(edit frame)
  expect plain.number(plain.bits_of(frame)[..frame_bits]) == constant
}

test "under any polynomials, sealing follows NOTES.md, and a burst is mended" (seed: u64) {
  var rng = random.new(seed), tally = Tally.new()
  code = random_code(edit rng, 32, 400, reject_dead_wire: true)
  (size, data_bits) = (code.frame_bits(), code.data_bits())
  Polynomials { ring_bits, field } = code.polynomials()
  var sent = rng.bytes(code.frame_bytes())
  before = plain.bits_of(sent)
  code.seal(edit sent)
  after = plain.bits_of(sent)
  expect after[..data_bits] == before[..data_bits] and after[size..] == before[size..]
  expect plain.remainders(after[..size], ring_bits, field)
    == plain.sealed_remainders(size, ring_bits, field)

  burst = random_burst(edit rng, code)
  var frame = damaged(sent, burst)
  expect code.mend(edit frame, edit tally) == burst
  expect frame == sent
}

test "data of all zeros or all ones is kept, reads as clean, and is mended after every burst" {
  order = each(BitOrder.all)
  (code, data_bits, check_bits) = each(
    (Code.new(96, 8, none, order, reject_dead_wire: true), 73, 23),
    (Code.new(21, 2, none, order, reject_dead_wire: true), 15, 6),
    (Code.new(35, 3, none, order, reject_dead_wire: true), 27, 8),
    (Code.new(126, 1, none, order, reject_dead_wire: true), 118, 8),
    (Code.new(224, 12, gsm, order, reject_dead_wire: true), 184, 40),
  )
  expect code.data_bits() == data_bits and code.check_bits() == check_bits

  level = each(u8(0), u8(0xff))
  var sent = List.filled(code.frame_bytes(), level), tally = Tally.new()
  code.seal(edit sent)
  on_wire = in_order(sent, order)
  expect plain.bits_of(on_wire)[..data_bits] == List.filled(data_bits, level != 0)
  expect code.locate(sent) is none
  for burst in every_burst(code) {
    var frame = in_order(damaged(on_wire, burst), order)
    expect code.mend(edit frame, edit tally) == burst
    expect frame == sent
  }
}

test "only a ring of 1 bit at full length changes what setup chooses or accepts" {
  for code in [Code.new(126, 1, reject_dead_wire: true), Code.new(126, 1), Code.new(127, 1)] {
    expect code.check_bits() == 8 and code.polynomials().field == 0x83
  }

  full = Code.new(127, 1, reject_dead_wire: true)
  expect full.check_bits() == 9 and full.polynomials().field == 0x11d

  own = Polynomials { ring_bits: 1, field: 0x83 }
  expect Code.new(each(127, 128), 1, own, reject_dead_wire: true) fails :frame_too_long(126)
  expect Code.new(126, 1, own, reject_dead_wire: true).frame_bits() == 126
}

test "without the option, zeros are clean and ones are mended" {
  code = Code.new(96, 8)
  expect code.locate(List.filled(12, u8(0))) is none

  var frame = List.filled(12, u8(0xff)), tally = Tally.new()
  _ = code.mend(edit frame, edit tally)
  expect frame == [0xff, 0xff, 0xff, 0xfc, 0x0f, 0xff, 0xff, 0xff, 0xff, 0xff, 0xff, 0xff]
}

test "a reading is rejected if only one end has the option" {
  without = Code.new(128, 12, order: :low_first)
  rejecting = Code.new(128, 12, order: :low_first, reject_dead_wire: true)
  var frame = "bin4 6.2 C".bytes + List.filled(6, u8(0))
  without.seal(edit frame)
  expect frame[..10] == [0x62, 0x69, 0x6e, 0x34, 0x20, 0x36, 0x2e, 0x32, 0x20, 0x43]
  expect frame[10..] == [0x00, 0x60, 0x50, 0x2e, 0x68, 0x35]
  expect rejecting.locate(frame) fails :not_a_burst

  rejecting.seal(edit frame)
  expect without.locate(frame) fails :not_a_burst
}

test "if only one end has it, any frame is rejected, whatever their burst lengths" (seed: u64) {
  var rng = random.new(seed)
  rejecting = random_code(edit rng, 8, 200, reject_dead_wire: true)
  for burst_bits in 1..=32 {
    without = Code.new(rejecting.frame_bits(), burst_bits, rejecting.polynomials()) catch _ {
      expect burst_bits > rejecting.burst_bits()
      break
    }

    expect without.locate(random_frame(edit rng, rejecting)) fails :not_a_burst
    frame = random_frame(edit rng, without)
    expect rejecting.locate(frame) fails :not_a_burst
  }
}
