// Mends bursts at the ends and the middle of frames that are as long as their polynomials allow,
// and rejects longer bursts there, and dead wires of those lengths, with a burst and without.
// It also compares what each code says of inverted and slipped frames with what becomes of them.

import firecode { Burst, Code, Polynomials, Tally }

fn flip_run(edit frame: [u8], start: Size, length: Size) {
  for bit in start..start + length { frame[bit / 8] ^= u8(0x80) >> (bit % 8) }
}

fn sealed_frame(code: Code) -> List<u8> {
  var frame = List.filled_by(code.frame_bytes(), at => u8.wrap(at * 157 + (at >> 11)))
  code.seal(edit frame)
  frame
}

fn try_short_bursts(code: Code, sent: [u8]) {
  var frame = copy sent, tally = Tally.new()
  length = code.burst_bits()
  last_start = code.frame_bits() - length
  for start in [0, last_start / 2, last_start] {
    flip_run(edit frame, start, length)
    expected = Burst { start, length, pattern: u32((1 << length) - 1) }
    if code.mend(edit frame, edit tally) != expected or frame != sent {
      panic("a burst at bit {start} of {code.frame_bits()} wasn't mended")
    }
  }
}

fn try_long_bursts(code: Code, sent: [u8]) {
  var frame = copy sent, tally = Tally.new()
  long = code.detect_bits()
  for start in [0, (code.frame_bits() - long) / 2, code.frame_bits() - long] {
    flip_run(edit frame, start, long)
    _ = code.mend(edit frame, edit tally) catch _ {}
    flip_run(edit frame, start, long)
  }

  if tally.unmendable != 3 or frame != sent {
    panic("a burst of {long} bits in {code.frame_bits()} wasn't rejected")
  }
}

fn try_dead_wire(code: Code, level: u8) {
  _ = code.locate(List.filled(code.frame_bytes(), level)) catch :dead_wire { return }
  panic("a dead wire passed for a frame of {code.frame_bits()} bits")
}

// At full length, many of these are also a sealed frame after another burst, and so are mended.
// A code without the option says which, once the option's constant is taken off the check bits.
fn try_noisy_dead_wire(code: Code, level: u8) {
  without = Code.new(code.frame_bits(), code.burst_bits(), code.polynomials())
  var constant = List.filled(code.frame_bytes(), u8(0))
  code.seal(edit constant)

  length = code.burst_bits()
  for start in [0, (code.frame_bits() - length) / 2, code.frame_bits() - length] {
    var frame = List.filled(code.frame_bytes(), level), tally = Tally.new()
    flip_run(edit frame, start, length)
    unmarked = List.filled_by(frame.size, at => frame[at] ^ constant[at])
    expected = without.locate(unmarked) catch _ { none }
    mended = code.mend(edit frame, edit tally) catch _ { none }
    if mended != expected or tally.dead_wire != Int(expected is none) {
      panic("a dead wire with a burst at bit {start} of {code.frame_bits()} got the wrong answer")
    }
  }
}

fn is_rejected(code: Code, frame: [u8]) -> Bool {
  _ = code.locate(frame) catch _ { return true }
  false
}

fn bit_at(frame: [u8], at: Size) -> Bool { frame[at / 8] & (u8(0x80) >> (at % 8)) != 0 }

fn rejects_slips_of(code: Code, sent: [u8]) -> Bool {
  var late = List.filled_by(sent.size, at => (sent[at] <<% 1) | ((sent.get(at + 1) else 0) >> 7))
  var early = List.filled_by(sent.size, at => (sent[at] >> 1) | ((sent.get(at - 1) else 0) <<% 7))
  if not is_rejected(code, late) or not is_rejected(code, early) { return false }

  flip_run(edit late, code.frame_bits() - 1, 1)
  flip_run(edit early, 0, 1)
  is_rejected(code, late) and is_rejected(code, early)
}

fn try_answers(code: Code, sent: [u8]) {
  if is_rejected(code, sent.map(byte => ~byte)) != code.rejects_inverted() {
    panic("a code for {code.frame_bits()} bits was wrong about inverted frames")
  }

  // The second frame differs from the first in both of the bits that a slip can lose.
  var other = copy sent
  flip_run(edit other, 0, 1)
  code.seal(edit other)
  if bit_at(other, code.frame_bits() - 1) == bit_at(sent, code.frame_bits() - 1) {
    flip_run(edit other, code.data_bits() - 1, 1)
    code.seal(edit other)
  }

  if (rejects_slips_of(code, sent) and rejects_slips_of(code, other)) != code.rejects_bit_slip() {
    panic("a code for {code.frame_bits()} bits was wrong about slipped frames")
  }
}

fn main() {
  gsm = Polynomials { ring_bits: 23, field: 0x2_0009 }
  for reject_dead_wire in [false, true] {
    codes = [
      Code.new(3_014_633, 12, gsm, :high_first, reject_dead_wire),
      Code.for_data(376_824, 4, gsm, :high_first, reject_dead_wire, detect_bits: 20),
      Code.new(63 * ((1 << 17) - 1), 8, none, :high_first, reject_dead_wire, detect_bits: 56),
      Code.new(31 * ((1 << 16) - 1), 16, none, :high_first, reject_dead_wire),
      Code.new(47 * ((1 << 24) - 1), 24, none, :high_first, reject_dead_wire),
      Code.new((1 << 24) - 1 - Int(reject_dead_wire), 1, none, :high_first, reject_dead_wire),
    ]
    for code in codes {
      sent = sealed_frame(code)
      try_short_bursts(code, sent)
      if code.detect_bits() > code.burst_bits() { try_long_bursts(code, sent) }
      try_answers(code, sent)
      if reject_dead_wire {
        try_dead_wire(code, 0)
        try_dead_wire(code, 0xff)
        try_noisy_dead_wire(code, 0)
        try_noisy_dead_wire(code, 0xff)
      }
    }
  }
}
