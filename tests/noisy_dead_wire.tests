// Dead wires that pick up a fan's burst.

import firecode { BitOrder, Burst, Code, Tally }
import random
import ./codes { damaged, every_burst, in_order, random_code, sealed, shed_code }
import ./plain
import ./receiver { answer }

// A frame of one level, but for the bytes that are named by their positions.
fn frame_of(level: u8, named: [(Int, u8)], size: Size = 15) -> List<u8> {
  var frame = List.filled(size, level)
  for (at, byte) in named { frame[at] = byte }
  frame
}

fn is_dead(code: Code, frame: [u8]) -> Bool {
  var tally = Tally.new()
  answer(code, frame, edit tally) is :rejected(:dead_wire) and tally.dead_wire == 1
}

fn is_unmendable(code: Code, frame: [u8]) -> Bool {
  var tally = Tally.new()
  answer(code, frame, edit tally) is :rejected(:not_a_burst | :outside_frame)
    and tally.unmendable == 1
}

test "zeros or ones with one bad byte are a dead wire" {
  expect is_dead(shed_code(), frame_of(0, [(7, 0x5c)]))
  expect is_dead(shed_code(), frame_of(0xff, [(7, 0xa3)]))
}

test "the limit is the length that's mended, whatever the code detects" {
  expect is_dead(shed_code(), frame_of(0, [(4, 0x81)]))
  expect is_unmendable(shed_code(), frame_of(0, [(4, 0x01), (5, 0x01)]))
}

test "the burst is measured in the wire's bit order" {
  expect is_dead(shed_code(), frame_of(0, [(4, 0x80), (5, 0x01)]))
  expect is_unmendable(shed_code(order: :high_first), frame_of(0, [(4, 0x80), (5, 0x01)]))
  expect is_dead(shed_code(order: :high_first), frame_of(0, [(4, 0x01), (5, 0x80)]))
}

test "the burst can be at either end, but doesn't wrap, and the level doesn't change partway" {
  expect is_dead(shed_code(), frame_of(0, [(0, 0xff)]))
  expect is_dead(shed_code(), frame_of(0xff, [(14, 0)]))
  expect is_unmendable(shed_code(), frame_of(0, [(0, 0x01), (14, 0x80)]))
  expect is_unmendable(shed_code(), List.filled(7, u8(0)) + List.filled(8, u8(0xff)))
}

test "spare bits aren't part of the burst" {
  code = Code.new(100, 8, reject_dead_wire: true)
  expect is_dead(code, frame_of(0, [(2, 0x81), (12, 0x0f)], size: 13))
  expect is_unmendable(code, frame_of(0, [(2, 0x81), (12, 0x1f)], size: 13))
}

test "a dead wire is tallied as one with or without a burst, and a wrong size comes first" {
  code = shed_code()
  sent = sealed(code, "bin4 6.2 C")
  var tally = Tally.new()
  expect sent[..10] == [0x62, 0x69, 0x6e, 0x34, 0x20, 0x36, 0x2e, 0x32, 0x20, 0x43]
  expect sent[10..] == [0xce, 0x4b, 0x34, 0x61, 0xe1]
  expect answer(code, sent, edit tally) is :clean

  expect answer(code, sent[..7] + [0x6e] + sent[8..], edit tally)
    is :mended(Burst { start: 58, length: 5, .. })
  expect answer(code, sent[..5] + [0x35, 0x2c] + sent[7..], edit tally)
    is :rejected(:not_a_burst | :outside_frame)

  noisy = frame_of(0, [(7, 0x5c)])
  expect answer(code, frame_of(0, []), edit tally) is :rejected(:dead_wire)
  expect answer(code, noisy, edit tally) is :rejected(:dead_wire)
  expect answer(code, noisy[..14], edit tally) is :rejected(:wrong_size)
  expect (tally.frames(), tally.clean, tally.mended(), tally.rejected) == (6, 1, 1, 4)
  expect (tally.wrong_size, tally.dead_wire, tally.unmendable) == (1, 2, 1)
}

test "without the option, zeros with a burst are mended and ones are unmendable" {
  code = shed_code(reject_dead_wire: false)
  var tally = Tally.new()
  expect answer(code, frame_of(0, [(7, 0x5c)]), edit tally)
    is :mended(Burst { start: 58, length: 5, .. })
  expect is_unmendable(code, frame_of(0xff, [(7, 0xa3)]))
}

test "a sealed frame is mended even if its burst makes it look like a dead wire with another" {
  code = shed_code()
  var sent = frame_of(0, [(3, 0x03), (6, 0x80), (7, 0x3d)]), tally = Tally.new()
  expect code.locate(sent) is none

  var frame = frame_of(0, [(3, 0x03)])
  expect code.mend(edit frame, edit tally) == Burst { start: 55, length: 7, pattern: 0b110_1111 }
  expect frame == sent
}

// README.md quotes the first code's counts.
test "no burst makes a dead wire clean or unmendable, and few make it a frame that's mended" {
  (code, order, frames, mended) = each(
    (shed_code(), BitOrder.low_first, 29_182, 174),
    (Code.new(100, 8, reject_dead_wire: true), BitOrder.high_first, 24_062, 322),
    (Code.new(32, 2, reject_dead_wire: true), BitOrder.high_first, 126, 20),
  )
  var tally = Tally.new()
  for burst in every_burst(code) {
    for level in [u8(0), 0xff] {
      on_wire = damaged(List.filled(code.frame_bytes(), level), burst)
      _ = answer(code, in_order(on_wire, order), edit tally)
    }
  }

  expect (tally.frames(), tally.mended(), tally.dead_wire) == (frames, mended, frames - mended)
}

test "under any polynomials, the option only renames the rejections that look dead" (seed: u64) {
  var rng = random.new(seed), tally = Tally.new()
  order: BitOrder = if rng.chance(0.5) { :low_first } else { :high_first }
  max_burst_bits = if rng.chance(0.5) { 4 } else { 32 }
  code = random_code(edit rng, max_burst_bits, 300, order, reject_dead_wire: true)
  (size, burst_bits) = (code.frame_bits(), code.burst_bits())

  // Without the option's constant, a frame shows the same damage to a code that lacks the option.
  without = Code.new(size, burst_bits, code.polynomials(), order)
  constant = sealed(code, [])

  for length in 1..=burst_bits + 2 {
    var on_wire = List.filled(code.frame_bytes(), if rng.chance(0.5) { u8(0) } else { 0xff })
    last_start = size - length
    start = [0, last_start, rng.below(last_start + 1)][rng.below(3)]
    plain.flip(edit on_wire, start, u64((1 << (length - 1)) | rng.below(1 << length) | 1))
    if rng.chance(0.2) { plain.flip(edit on_wire, rng.below(size), 1) }
    for spare in size..8 * on_wire.size { plain.flip(edit on_wire, spare, u64(rng.below(2))) }

    frame = in_order(on_wire, order)
    unmarked = List.filled_by(frame.size, at => frame[at] ^ constant[at])
    expected = answer(without, unmarked, edit tally)
    looks_dead = plain.looks_dead(plain.bits_of(on_wire)[..size], burst_bits)
    expect answer(code, frame, edit tally)
      == if looks_dead and expected is :rejected(_) { :rejected(:dead_wire) } else { expected }
  }
}
