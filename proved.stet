// The whole trip from sender to receiver, in a user's terms. It mentions no polynomial arithmetic
// and no `Burst`, so a slip in how the other claims define those can't make it say less.

import ./firecode { Code, Tally }
import ./src/setup { Setup }
import ./src/wire

// Each law holds for any arguments, so one that calls this covers every code that can be set up.
fn new_code(frame_bits: Int, setup: Setup) -> Code {
  Setup { burst_bits, polynomials, order, reject_dead_wire, detect_bits } = setup
  Code.new(frame_bits, burst_bits, polynomials, order, reject_dead_wire, detect_bits)
}

// Whatever happens to the bits in `from..to`, if that's no longer than the designed burst, the
// receiver accepts the frame and is left with what was sent. So it's never taken for a dead wire.
pub fn short_damage_is_undone(
  frame_bits: Int,
  setup: Setup,
  message: [u8],
  arrived: [u8],
  from: Size,
  to: Size,
) -> ProofOnly<Bool> {
  claim result

  code = new_code(frame_bits, setup) catch _ { return proof_only(true) }
  var sent = copy message
  code.seal(edit sent) catch _ { return proof_only(message.size != (frame_bits + 7) / 8) }

  spec is_short = from <= to <= min(from + setup.burst_bits, frame_bits)
    and wire.differ_only_in(sent, arrived, from, to, setup.order)
  proof if is_short {
    firecode.short_damage_is_a_burst(code, sent, arrived, from, to, setup.order)
  }

  var received = copy arrived, tally = Tally.new()
  _ = code.mend(edit received, edit tally) catch _ { return proof_only(not is_short) }
  spec size = code.data_bytes()
  proof_only(not is_short or (received == sent and received[..size] == message[..size]))
}

// If the bad bits span `from..to`, and that's too long to mend but no longer than was asked for or
// the code says that it detects, the receiver rejects the frame, leaves it as it came and counts
// it.
pub fn long_damage_is_never_a_reading(
  frame_bits: Int,
  setup: Setup,
  message: [u8],
  arrived: [u8],
  from: Size,
  to: Size,
) -> ProofOnly<Bool> {
  claim result

  code = new_code(frame_bits, setup) catch _ { return proof_only(true) }
  var sent = copy message
  code.seal(edit sent) catch _ { return proof_only(true) }

  spec Setup { burst_bits, order, detect_bits, .. } = setup
  spec is_long = burst_bits < to - from <= max(detect_bits else burst_bits, code.detect_bits())
    and to <= frame_bits
    and wire.damage_spans(sent, arrived, from, to, order)
  prove if is_long { code.differ_by_long_burst(sent, arrived, from, to) }

  var received = copy arrived, tally = Tally.new()
  _ = code.mend(edit received, edit tally) catch _ {
    return proof_only(
      not is_long or (received == arrived and tally.unmendable + tally.dead_wire == 1)
    )
  }

  proof_only(not is_long)
}

// If dead wires are to be rejected, a frame whose bits are all alike is refused as one, left as it
// came, and counted. No frame is called one unless its bits are alike apart from one short run.
pub fn dead_wire_is_never_a_reading(
  frame_bits: Int,
  setup: Setup,
  arrived: [u8],
) -> ProofOnly<Bool> {
  claim result

  if not setup.reject_dead_wire { return proof_only(true) }
  code = new_code(frame_bits, setup) catch _ { return proof_only(true) }

  spec Setup { burst_bits, order, .. } = setup
  spec is_dead = arrived.size == (frame_bits + 7) / 8
    and (wire.is_all(arrived, 0, frame_bits, order) or wire.is_all(arrived, 1, frame_bits, order))
  spec looks_dead = arrived.size == (frame_bits + 7) / 8
    and (wire.is_nearly_all(arrived, 0, frame_bits, burst_bits, order)
      or wire.is_nearly_all(arrived, 1, frame_bits, burst_bits, order))

  var received = copy arrived, tally = Tally.new()
  _ = code.mend(edit received, edit tally) catch e {
    return proof_only(
      (e is :dead_wire) == looks_dead
        and (looks_dead or not is_dead)
        and received == arrived
        and tally.rejected == 1
    )
  }

  proof_only(not is_dead)
}

// Whatever happens to the bits in `from..to` of a dead wire, if that's no longer than the designed
// burst, the frame is never clean or unmendable. It's counted as a dead wire and left as it came,
// unless it's mended into a sealed frame, as `short_damage_is_undone` needs of some such frames.
pub fn noisy_dead_wire_is_never_unmendable(
  frame_bits: Int,
  setup: Setup,
  dead: [u8],
  arrived: [u8],
  from: Size,
  to: Size,
) -> ProofOnly<Bool> {
  claim result

  if not setup.reject_dead_wire { return proof_only(true) }
  code = new_code(frame_bits, setup) catch _ { return proof_only(true) }

  spec Setup { burst_bits, order, .. } = setup
  spec is_noisy = dead.size == (frame_bits + 7) / 8
    and (wire.is_all(dead, 0, frame_bits, order) or wire.is_all(dead, 1, frame_bits, order))
    and from <= to <= min(from + burst_bits, frame_bits)
    and wire.differ_only_in(arrived, dead, from, to, order)
  proof if is_noisy {
    firecode.noisy_dead_wire_is_not_sealed(code, dead, arrived, from, to)
    wire.short_damage_leaves_level(dead, arrived, frame_bits, from, to, burst_bits, order)
  }

  var received = copy arrived, tally = Tally.new()
  mended = code.mend(edit received, edit tally) catch e {
    return proof_only(
      not is_noisy
        or (e is :dead_wire
          and received == arrived
          and (tally.dead_wire, tally.unmendable) == (1, 0))
    )
  }

  proof_only(
    not is_noisy or (mended is not none and code.is_sealed(received) and tally.unmendable == 0)
  )
}

// A sealed frame with all of its bits flipped is rejected if the code says so, and gets through if
// it doesn't.
pub fn inverted_frames_do_as_the_code_says(
  frame_bits: Int,
  setup: Setup,
  message: [u8],
  arrived: [u8],
) -> ProofOnly<Bool> {
  claim result

  code = new_code(frame_bits, setup) catch _ { return proof_only(true) }
  var sent = copy message
  code.seal(edit sent) catch _ { return proof_only(true) }

  spec is_inverted = arrived.size == sent.size and every at in 0..frame_bits {
    wire.bit_at(arrived, at, setup.order) != wire.bit_at(sent, at, setup.order)
  }

  says_so = code.rejects_inverted()
  var received = copy arrived, tally = Tally.new()
  _ = code.mend(edit received, edit tally) catch _ { return proof_only(not is_inverted or says_so) }
  proof_only(not is_inverted or not says_so)
}

// If the code says that it rejects bit slips, a sealed frame that's read one bit late or early
// never gets through, whichever bit fills the gap.
pub fn slipped_frames_are_rejected_if_the_code_says_so(
  frame_bits: Int,
  setup: Setup,
  message: [u8],
  arrived: [u8],
) -> ProofOnly<Bool> {
  claim result

  code = new_code(frame_bits, setup) catch _ { return proof_only(true) }
  var sent = copy message
  code.seal(edit sent) catch _ { return proof_only(true) }
  if arrived.size != sent.size or not code.rejects_bit_slip() { return proof_only(true) }

  spec is_late = every at in 0..frame_bits - 1 {
    wire.bit_at(arrived, at, setup.order) == wire.bit_at(sent, at + 1, setup.order)
  }

  spec is_early = every at in 0..frame_bits - 1 {
    wire.bit_at(arrived, at + 1, setup.order) == wire.bit_at(sent, at, setup.order)
  }

  prove if is_late or is_early { code.is_slipped(sent, arrived) }

  var received = copy arrived, tally = Tally.new()
  _ = code.mend(edit received, edit tally) catch _ { return proof_only(true) }
  proof_only(not is_late and not is_early)
}

// If the code says that it doesn't, there's a sealed frame and a slip of it that `locate` accepts.
pub fn otherwise_some_slip_gets_through(code: Code, message: [u8]) -> ProofOnly<Bool> {
  claim result

  var sealed = copy message
  code.seal(edit sealed) catch _ { return proof_only(message.size != code.frame_bytes()) }
  if code.rejects_bit_slip() { return proof_only(true) }

  proof_only(
    any sent: List<u8> {
      any arrived: List<u8> {
        code.is_sealed(sent) and code.is_slipped(sent, arrived) and is_accepted(code, arrived)
      }
    }
  )
}

fn is_accepted(code: Code, frame: [u8]) -> Bool {
  _ = code.locate(frame) catch _ { return false }
  true
}

// Both give the same burst, both find the frame clean, or both fail with the same error.
pub fn locate_and_mend_agree(code: Code, arrived: [u8], edit tally: Tally) -> Bool {
  claim result

  var received = copy arrived
  located = code.locate(arrived) catch expected {
    _ = code.mend(edit received, edit tally) catch e { return e == expected }
    return false
  }

  mended = code.mend(edit received, edit tally) catch _ { return false }
  mended == located
}

// If just one end rejects dead wires, no undamaged frame gets through, whatever bursts each end was
// designed for.
pub fn ends_that_disagree_accept_nothing(
  frame_bits: Int,
  setup: Setup,
  receiver_burst_bits: Int,
  receiver_detect_bits: Int?,
  message: [u8],
) -> Bool {
  claim result

  receiver_setup = Setup {
    ..setup,
    burst_bits: receiver_burst_bits,
    detect_bits: receiver_detect_bits,
    reject_dead_wire: not setup.reject_dead_wire,
  }

  sender = new_code(frame_bits, setup) catch _ { return true }
  receiver = new_code(frame_bits, receiver_setup) catch _ { return true }
  if sender.polynomials() != receiver.polynomials() { return true }

  var frame = copy message, tally = Tally.new()
  sender.seal(edit frame) catch _ { return true }
  spec sent = frame
  _ = receiver.mend(edit frame, edit tally) catch _ { return true }
  proof firecode.other_mark_is_no_burst(sender, receiver, sent, frame)
  false
}

// Ends that differ only in what they mend and detect agree on which frames are sealed. So all that
// `mend` claims of a sealed frame holds for one that the other end sealed.
pub fn ends_can_mend_different_lengths(
  frame_bits: Int,
  setup: Setup,
  receiver_burst_bits: Int,
  receiver_detect_bits: Int?,
  frame: [u8],
) -> ProofOnly<Bool> {
  claim result

  sender = new_code(frame_bits, setup) catch _ { return proof_only(true) }
  receiver_setup = Setup {
    ..setup,
    burst_bits: receiver_burst_bits,
    detect_bits: receiver_detect_bits,
    polynomials: sender.polynomials(),
  }

  receiver = new_code(frame_bits, receiver_setup) catch _ { return proof_only(true) }
  proof_only(sender.is_sealed(frame) == receiver.is_sealed(frame))
}

// If `Code.new` takes a frame of whole bytes that holds the data, `Code.for_data` finds one that
// holds it and is no longer. If it's as long, it's the same code.
pub fn no_frame_beats_the_sized_one(
  data_bytes: Int,
  frame_bits: Int,
  setup: Setup,
) -> ProofOnly<Bool> {
  claim result

  tried = new_code(frame_bits, setup) catch _ { return proof_only(true) }
  if frame_bits % 8 != 0 or not 1 <= data_bytes <= tried.data_bytes() { return proof_only(true) }
  prove setup.room(frame_bits / 8) == tried.data_bytes()

  sized = Code.for_data(
    data_bytes, setup.burst_bits, setup.polynomials, setup.order, setup.reject_dead_wire,
    setup.detect_bits,
  ) catch _ {
    return proof_only(false)
  }

  proof_only(
    sized.data_bytes() >= data_bytes
      and (sized.frame_bits() < frame_bits or identical(sized, tried))
  )
}
