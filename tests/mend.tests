import firecode { Burst, Code, Tally }
import random
import ./codes {
  bytes, damaged, every_burst, generator_of, gsm, random_burst, random_code, random_frame, sealed,
}
import ./plain

test "every burst is mended, in the data or the check bits, and tallied by its length" {
  code = Code.new(64, 8)
  var rng = random.new(1), tally = Tally.new()
  sent = random_frame(edit rng, code)
  for burst in every_burst(code) {
    var frame = damaged(sent, burst)
    expect code.mend(edit frame, edit tally) == burst
    expect frame == sent
  }

  // A burst's first and last bits are bad, and those between may be either.
  expect tally.bursts(1) == 64
  for length in 2..=8 {
    expect tally.bursts(length) == (65 - length) * (1 << (length - 2))
  }

  for length in 9..=32 { expect tally.bursts(length) == 0 }
  expect tally.clean == 0 and tally.rejected == 0
}

test "a burst is mended under any polynomials" (seed: u64) {
  var rng = random.new(seed), tally = Tally.new()
  code = random_code(edit rng, 32, 1000)
  sent = random_frame(edit rng, code)
  burst = random_burst(edit rng, code)
  var frame = damaged(sent, burst)

  expect code.mend(edit frame, edit tally) == burst
  expect frame == sent and tally.bursts(burst.length) == 1 and tally.frames() == 1
}

test "noise is either left alone or made into a sealed frame by one short burst" (seed: u64) {
  var rng = random.new(seed), tally = Tally.new()

  // Noise only passes for a burst, or for a clean frame, if there are few check bits.
  tight = Code.new(15 + rng.below(40), 1 + rng.below(4))
  code = if rng.chance(0.5) { tight } else { random_code(edit rng, 4, 120) }
  for _ in 0..32 {
    received = rng.bytes(code.frame_bytes())
    var frame = copy received
    located = code.mend(edit frame, edit tally) catch _ {
      expect frame == received
      continue
    }

    expect not plain.remainder(plain.bits_of(frame)[..code.frame_bits()], generator_of(code))
      .has(true)
    if located is some(burst) {
      expect burst.length <= code.burst_bits() and burst.start + burst.length <= code.frame_bits()
      expect frame == damaged(received, burst)
    } else {
      expect frame == received
    }
  }

  expect tally.frames() == 32
}

test "every burst that starts before a shortened frame is rejected, and changes nothing" {
  // The frame is the end of a longer one, whose remainders it's given by way of its check bits.
  long = Code.new(279, 5)
  cut_bytes = each(1, 16, 31)
  short = Code.new(279 - 8 * cut_bytes, 5, long.polynomials())
  outside = every_burst(long).filter(burst => burst.start < 8 * cut_bytes)
  var tally = Tally.new()
  for burst in outside {
    var longer = damaged(List.filled(35, u8(0)), burst)
    long.seal(edit longer)
    received = List.filled(short.data_bytes(), u8(0)) + longer[long.data_bytes()..]
    var frame = copy received
    expect short.mend(edit frame, edit tally) fails :outside_frame
    expect frame == received
  }

  expect tally.rejected == outside.size and tally.frames() == outside.size
  expect (tally.wrong_size, tally.dead_wire, tally.unmendable) == (0, 0, outside.size)
}

test "clean and rejected frames are counted, and left as they came" {
  code = Code.new(224, 12, gsm)
  var rng = random.new(2), tally = Tally.new()
  sent = random_frame(edit rng, code)
  var frame = copy sent
  expect code.mend(edit frame, edit tally) is none
  expect code.mend(edit frame[1..], edit tally) fails :wrong_size
  expect frame == sent

  too_long = Burst { start: 30, length: 13, pattern: 0x1fff }
  frame = damaged(sent, too_long)
  expect code.mend(edit frame, edit tally) fails :not_a_burst
  expect frame == damaged(sent, too_long)
  expect (tally.clean, tally.mended(), tally.rejected, tally.frames()) == (1, 0, 2, 3)
}

test "each rejected frame is tallied under its reason" {
  code = Code.new(32, 2, reject_dead_wire: true, detect_bits: 12)
  var frame = List.filled(4, u8(0)), tally = Tally.new()
  code.seal(edit frame)
  expect frame == [0, 0, 0, 0x3f]
  expect code.mend(edit frame, edit tally) is none

  frame = [0, 0, 0, 0x3c]
  expect code.mend(edit frame, edit tally) == Burst { start: 30, length: 2, pattern: 0b11 }

  frame = [0, 0, 0, 0x38]
  expect code.mend(edit frame, edit tally) fails :not_a_burst
  expect (tally.wrong_size, tally.dead_wire, tally.unmendable) == (0, 0, 1)

  // All zeros is also a burst of 6 bits away from what was sent.
  for level in [u8(0), 0xff] {
    frame.fill(level)
    expect code.mend(edit frame, edit tally) fails :dead_wire
  }

  frame = [0, 0, 0]
  expect code.mend(edit frame, edit tally) fails :wrong_size
  expect (tally.frames(), tally.clean, tally.mended(), tally.rejected) == (6, 1, 1, 4)
  expect (tally.wrong_size, tally.dead_wire, tally.unmendable) == (1, 2, 1)
}

test "a frame is mended inside a larger buffer, and its neighbors are left alone" {
  code = Code.new(128, 12)
  var buffer = List.filled(48, u8(0xa5)), tally = Tally.new()
  code.seal(edit buffer[16..32])
  sent = copy buffer
  plain.flip(edit buffer, each(128, 244), 0xfff)

  _ = code.mend(edit buffer[16..32], edit tally)
  expect buffer == sent
}

test "a burst can touch five bytes" {
  code = Code.for_data(10, 32, order: :low_first, reject_dead_wire: true)
  var frame = sealed(code, "bin4 6.2 C"), tally = Tally.new()
  sent = bytes("62 69 6E 34 20 36 2E 32 20 43 30 5D 25 3D 16 59 37 44 7C 5C E5 6C")
  expect frame == sent

  frame[7..12].copy_from(bytes("D2 DF BC CF 42"))
  expect code.mend(edit frame, edit tally) == Burst { start: 61, length: 32, pattern: 0xffff_ffff }
  expect frame == sent
  expect code.mend(edit frame, edit tally) is none
  expect (tally.frames(), tally.clean, tally.bursts(32)) == (2, 1, 1)
}

test "damage that runs into the spare bits is mended only in the frame" {
  code = Code.new(100, 8, order: :low_first, reject_dead_wire: true)
  var frame = "bin4 6.2C".bytes + bytes("FF FF FF FF"), tally = Tally.new()
  code.seal(edit frame)
  expect frame == bytes("62 69 6E 34 20 36 2E 32 43 1F E6 01 FD")

  frame[12] = 0xc1
  expect code.mend(edit frame, edit tally) == Burst { start: 98, length: 2, pattern: 0b11 }
  expect frame == bytes("62 69 6E 34 20 36 2E 32 43 1F E6 01 CD")
}
