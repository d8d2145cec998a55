// Times setting up, sealing and mending, for short frames and long ones.

import firecode { BitOrder, Code, Tally }
import random
import extra/timing

fn time_code(edit bench: timing.Bench, frame_bytes: Size, burst_bits: Int, order: BitOrder) {
  name = "{frame_bytes} bytes, bursts of {burst_bits}, {order.name}"
  code = Code.new(8 * frame_bytes, burst_bits, order: order)
  var rng = random.new(1), tally = Tally.new()
  var frame = rng.bytes(frame_bytes)
  code.seal(edit frame)

  // There are too many of these for the processor to learn their branches.
  hits = timing.inputs(List.filled_by(1 << 16, _ => {
    (rng.below(frame_bytes), u8(1 + rng.below((1 << min(burst_bits, 8)) - 1)))
  }))

  bench.time("{name}: set up", timing.inputs([burst_bits]), bits => {
    Code.new(8 * frame_bytes, bits).check_bits()
  })

  bench.time("{name}: ask", timing.inputs([code]), asked => {
    (asked.rejects_inverted(), asked.rejects_bit_slip())
  })

  bench.time("{name}: seal", hits, ((at, noise)) => {
    frame[at] ^= noise
    code.seal(edit frame)
    frame[frame_bytes - 1]
  })

  bench.time("{name}: clean", hits, _ => code.mend(edit frame, edit tally))
  bench.time("{name}: mend", hits, ((at, noise)) => {
    frame[at] ^= noise
    code.mend(edit frame, edit tally)
  })
}

fn main() {
  report = timing.run((edit bench) => {
    time_code(edit bench, 16, 8, :high_first)
    time_code(edit bench, 256, 16, :high_first)
    time_code(edit bench, 256, 16, :low_first)
    time_code(edit bench, 65_536, 32, :high_first)
    time_code(edit bench, 65_536, 2, :high_first)
  })

  Console.print(report.text())
}
