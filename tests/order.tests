import firecode { Burst, Code, Tally }
import random
import ./codes { damaged, random_burst, random_code }

fn mirrored(bytes: [u8]) -> List<u8> { bytes.map(byte => byte.reverse_bits()) }

test "on a UART, a byte's highest bit is next to the following byte's lowest" {
  var frame: List<u8> = [0b1100_0000, 0b0000_0001, 0, 0], tally = Tally.new()
  code = Code.new(32, 3, order: :low_first)
  expect code.mend(edit frame, edit tally) == Burst { start: 6, length: 3, pattern: 0b111 }
  expect frame == [0, 0, 0, 0]
}

test "both orders put the same bits on the wire, and mend the same bursts" (seed: u64) {
  var rng = random.new(seed), tally = Tally.new()
  high = random_code(edit rng, 32, 600)
  low = Code.new(high.frame_bits(), high.burst_bits(), high.polynomials(), :low_first)
  var on_wire = rng.bytes(high.frame_bytes())
  var frame = mirrored(on_wire)
  high.seal(edit on_wire)
  low.seal(edit frame)
  expect frame == mirrored(on_wire)

  burst = random_burst(edit rng, low)
  frame = mirrored(damaged(on_wire, burst))
  expect low.mend(edit frame, edit tally) == burst
  expect frame == mirrored(on_wire)
}
