import firecode { Burst, Code, Tally }
import random
import ./codes { damaged, in_order, random_burst, random_code }

test "on a UART, a byte's highest bit is next to the following byte's lowest" {
  var frame: List<u8> = [0b1100_0000, 0b0000_0001, 0, 0], tally = Tally.new()
  code = Code.new(32, 3, order: :low_first)
  expect code.mend(edit frame, edit tally) == Burst { start: 6, length: 3, pattern: 0b111 }
  expect frame == [0, 0, 0, 0]
}

test "both orders put the same bits on the wire, and mend the same bursts" (seed: u64) {
  // Two generators with one seed draw the same lengths and polynomials.
  var rng = random.new(seed), twin = random.new(seed), tally = Tally.new()
  high = random_code(edit rng, 32, 600, :high_first)
  low = random_code(edit twin, 32, 600, :low_first)
  var on_wire = rng.bytes(high.frame_bytes())
  var frame = in_order(on_wire, :low_first)
  high.seal(edit on_wire)
  low.seal(edit frame)
  expect frame == in_order(on_wire, :low_first)

  burst = random_burst(edit rng, low)
  frame = in_order(damaged(on_wire, burst), :low_first)
  expect low.mend(edit frame, edit tally) == burst
  expect frame == in_order(on_wire, :low_first)
}
