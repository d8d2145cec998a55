// The whole trip from sender to receiver, in a user's terms. It mentions no polynomial arithmetic
// and no `Burst`, so a slip in how the other claims define those can't make it say less.

import ./firecode { BitOrder, Code, Polynomials, Tally }
import ./src/wire

// Whatever happens to the bits in `from..to`, if that's no longer than the designed burst, the
// receiver accepts the frame and is left with what was sent.
pub fn short_damage_is_undone(
  frame_bits: Int,
  burst_bits: Int,
  polynomials: Polynomials?,
  order: BitOrder,
  message: [u8],
  arrived: [u8],
  from: Size,
  to: Size,
) -> ProofOnly<Bool> {
  claim result

  code = Code.new(frame_bits, burst_bits, polynomials, order) catch _ { return proof_only(true) }
  var sent = copy message
  code.seal(edit sent) catch _ { return proof_only(message.size != (frame_bits + 7) / 8) }

  spec is_short = from <= to <= min(from + burst_bits, frame_bits)
    and wire.differ_only_in(sent, arrived, from, to, order)
  proof if is_short {
    firecode.short_damage_is_a_burst(code, sent, arrived, from, to, order)
  }

  var received = copy arrived, tally = Tally.new()
  _ = code.mend(edit received, edit tally) catch _ { return proof_only(not is_short) }
  spec size = code.data_bytes()
  proof_only(not is_short or (received == sent and received[..size] == message[..size]))
}
