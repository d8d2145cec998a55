import firecode { BitOrder, Code, Polynomials, Tally }
import random
import ./codes { damaged, every_burst, gsm, in_order, random_burst, random_code, sealed }
import ./plain
import ./receiver { answer }

test "the check bits of zeros are those that NOTES.md lists" {
  (frame_bits, ring_bits, field, constant) = each(
    (8, 4, u64(0xb), 0x33),
    (120, 15, u64(0x11d), 0x45_008a),
    (21, 5, u64(0xb), 0xc4),
    (35, 5, u64(0xb), 0x62),
    (96, 15, u64(0x11d), 0x36_8052),
  )
  code = Code.new(frame_bits, 2, Polynomials { ring_bits, field }, reject_dead_wire: true)
  var frame = List.filled(code.frame_bytes(), u8(0))
  code.seal(edit frame)
  expect plain.number(plain.bits_of(frame)[..frame_bits]) == constant
}

test "under any polynomials, sealing follows NOTES.md, and a burst is mended" (seed: u64) {
  var rng = random.new(seed), tally = Tally.new()
  code = random_code(edit rng, 32, 400, reject_dead_wire: true)
  (size, data_bits) = (code.frame_bits(), code.data_bits())
  Polynomials { ring_bits, field } = code.polynomials()
  var sent = rng.bytes(code.frame_bytes())
  before = plain.bits_of(sent)
  code.seal(edit sent)
  after = plain.bits_of(sent)
  expect after[..data_bits] == before[..data_bits] and after[size..] == before[size..]
  expect plain.remainders(after[..size], ring_bits, field)
    == plain.sealed_remainders(size, ring_bits, field)

  burst = random_burst(edit rng, code)
  var frame = damaged(sent, burst)
  expect code.mend(edit frame, edit tally) == burst
  expect frame == sent
}

test "all zeros or all ones is a dead wire until it's sealed, and then every burst is mended" {
  order = each(BitOrder.all)
  (code, data_bits, check_bits) = each(
    (Code.new(96, 8, none, order, reject_dead_wire: true), 73, 23),
    (Code.new(21, 2, none, order, reject_dead_wire: true), 15, 6),
    (Code.new(35, 3, none, order, reject_dead_wire: true), 27, 8),
    (Code.new(126, 1, none, order, reject_dead_wire: true), 118, 8),
    (Code.new(224, 12, gsm, order, reject_dead_wire: true), 184, 40),
  )
  expect code.data_bits() == data_bits and code.check_bits() == check_bits

  level = each(u8(0), u8(0xff))
  var sent = List.filled(code.frame_bytes(), level), tally = Tally.new()
  expect code.locate(sent) fails :dead_wire
  code.seal(edit sent)
  on_wire = in_order(sent, order)
  expect plain.bits_of(on_wire)[..data_bits] == List.filled(data_bits, level != 0)
  expect code.locate(sent) is none
  for burst in every_burst(code) {
    var frame = in_order(damaged(on_wire, burst), order)
    expect code.mend(edit frame, edit tally) == burst
    expect frame == sent
  }
}

test "only a ring of 1 bit at full length changes what setup chooses or accepts" {
  for code in [Code.new(126, 1, reject_dead_wire: true), Code.new(126, 1), Code.new(127, 1)] {
    expect code.check_bits() == 8 and code.polynomials().field == 0x83
  }

  full = Code.new(127, 1, reject_dead_wire: true)
  expect full.check_bits() == 9 and full.polynomials().field == 0x11d

  own = Polynomials { ring_bits: 1, field: 0x83 }
  expect Code.new(each(127, 128), 1, own, reject_dead_wire: true) fails :frame_too_long(126)
  expect Code.new(126, 1, own, reject_dead_wire: true).frame_bits() == 126
}

test "without the option, zeros are clean and ones are mended" {
  code = Code.new(96, 8)
  expect code.locate(List.filled(12, u8(0))) is none

  var frame = List.filled(12, u8(0xff)), tally = Tally.new()
  _ = code.mend(edit frame, edit tally)
  expect frame == [0xff, 0xff, 0xff, 0xfc, 0x0f, 0xff, 0xff, 0xff, 0xff, 0xff, 0xff, 0xff]
}

test "a reading is rejected if only one end has the option" {
  without = Code.new(128, 12, order: :low_first)
  rejecting = Code.new(128, 12, order: :low_first, reject_dead_wire: true)
  var frame = "bin4 6.2 C".bytes + List.filled(6, u8(0))
  without.seal(edit frame)
  expect frame[..10] == [0x62, 0x69, 0x6e, 0x34, 0x20, 0x36, 0x2e, 0x32, 0x20, 0x43]
  expect frame[10..] == [0x00, 0x60, 0x50, 0x2e, 0x68, 0x35]
  expect rejecting.locate(frame) fails :not_a_burst

  rejecting.seal(edit frame)
  expect without.locate(frame) fails :not_a_burst
}

test "if only one end has it, any frame is rejected, whatever their burst lengths" (seed: u64) {
  var rng = random.new(seed)
  rejecting = random_code(edit rng, 8, 200, reject_dead_wire: true)
  for burst_bits in 1..=32 {
    without = Code.new(rejecting.frame_bits(), burst_bits, rejecting.polynomials()) catch _ {
      expect burst_bits > rejecting.burst_bits()
      break
    }

    var frame = rng.bytes(without.frame_bytes())
    if rng.chance(0.25) { frame.fill(0) }
    rejecting.seal(edit frame)
    expect without.locate(frame) fails :not_a_burst

    without.seal(edit frame)
    if plain.looks_dead(plain.bits_of(frame)[..without.frame_bits()], rejecting.burst_bits()) {
      expect rejecting.locate(frame) fails :dead_wire
    } else {
      expect rejecting.locate(frame) fails :not_a_burst
    }
  }
}

test "a dead wire is left as it came and tallied as rejected, and a wrong size comes first" {
  code = Code.new(96, 8, order: each(BitOrder.all), reject_dead_wire: true)
  var tally = Tally.new()
  for level in [u8(0), 0xff] {
    var frame = List.filled(12, level)
    expect code.mend(edit frame, edit tally) fails :dead_wire
    expect frame == List.filled(12, level)
  }

  var short = List.filled(11, u8(0))
  expect code.mend(edit short, edit tally) fails :wrong_size
  expect (tally.rejected, tally.clean, tally.mended()) == (3, 0, 0)
}

test "spare bits don't hide a dead wire" {
  (order, level, last) = each(
    (BitOrder.high_first, u8(0), u8(0x0f)),
    (BitOrder.high_first, u8(0xff), u8(0xf0)),
    (BitOrder.low_first, u8(0), u8(0xf0)),
    (BitOrder.low_first, u8(0xff), u8(0x0f)),
  )
  code = Code.new(100, 8, order: order, reject_dead_wire: true)
  expect code.locate(List.filled(12, level) + [last]) fails :dead_wire
}

test "of all the buffers that a short code can be given, just the dead ones are called so" {
  (frame_bits, burst_bits) = each((9, 1), (12, 2), (15, 3), (16, 4))
  order = each(BitOrder.all)
  code = Code.new(frame_bits, burst_bits, none, order, reject_dead_wire: true)

  // These are the frames that a sender and at most one burst can give, which have to be accepted.
  var readings = Set<Int>()
  bursts = every_burst(code)
  for data in 0..1 << code.data_bits() {
    var sealed = in_order(u16(data << (16 - code.data_bits())).be_bytes(), order)
    code.seal(edit sealed)
    on_wire = in_order(sealed, order)
    readings.add(plain.number(plain.bits_of(on_wire)[..frame_bits]))
    for burst in bursts {
      readings.add(plain.number(plain.bits_of(damaged(on_wire, burst))[..frame_bits]))
    }
  }

  for bits in 0..1 << 16 {
    var is_called_dead = false
    _ = code.locate(in_order(u16(bits).be_bytes(), order)) catch e {
      is_called_dead = e is :dead_wire
    }

    arrived = plain.bits_of(u16(bits).be_bytes())[..frame_bits]
    expect is_called_dead
      == (plain.looks_dead(arrived, burst_bits) and not readings.has(plain.number(arrived)))
    if plain.looks_dead(arrived, 0) { expect is_called_dead }
  }
}

test "both dead wires are rejected at every frame length" {
  burst_bits = each(1..=32)
  for frame_bits in 3 * burst_bits + 2..=300 {
    code = Code.new(frame_bits, burst_bits, reject_dead_wire: true)
    for level in [u8(0), 0xff] {
      expect code.locate(List.filled(code.frame_bytes(), level)) fails :dead_wire
    }
  }
}

test "the longest frame of all is set up without running through it" {
  expect Code.new(261_993_004_995, 31, reject_dead_wire: true).check_bits() == 93
}

test "the shortest code with the option has one bit of data" {
  code = Code.new(5, 1, reject_dead_wire: true)
  expect (code.data_bits(), code.data_bytes()) == (1, 0)
  expect sealed(code, [0x00]) == [0x58] and sealed(code, [0x80]) == [0xb0]
  expect not code.rejects_inverted() and not code.rejects_bit_slip()

  var tally = Tally.new()
  for byte in 0..256 { _ = answer(code, [u8(byte)], edit tally) }
  expect (tally.clean, tally.mended(), tally.dead_wire, tally.unmendable) == (16, 80, 64, 96)
}
