// Fire codes, which find and mend one burst of bad bits in a frame.
//
// A frame is its data and then its check bits. Read as a polynomial whose highest term is sent
// first, a sealed frame is a multiple of both x^c + 1 (the ring) and an irreducible polynomial (the
// field). So the two remainders of a damaged frame depend only on the damage. To reject dead
// wires, it leaves a fixed pair of remainders instead (the mark), which the receiver takes off.
//
// This file has the public calls, and src/terms.stet says what their claims mean.

pub module

must only panic explicitly
must terminate

part src/scan, src/search, src/wiring_faults, src/terms
part src/proofs/scanning, src/proofs/sealing, src/proofs/locating, src/proofs/mending
part src/proofs/marking, src/proofs/detecting, src/proofs/wiring_fault_answers

import ./src/algebra { is_reduced, reduced, shifted, times }
import ./src/design { Design }
import ./src/field { Field, Multiplier, residue_of }
import ./src/gf2
import ./src/logarithm { Logarithms }
import ./src/mark as marks
import ./src/remainders { Remainders, Syndrome }
import ./src/ring {
  Ring, Trapped, only_one_burst_explains, ring_tells_bursts_apart, turns_change_nothing,
}
import ./src/setup { Setup }
import ./src/sizing
import ./src/slip { Slip }
import ./src/tally as counts
import ./src/wire

pub type BitOrder = wire.BitOrder
pub type BurstBits = design.BurstBits
pub type Polynomials = design.Polynomials
pub type SetupError = design.SetupError
pub type Tally = counts.Tally

pub type FrameError = wrong_size | not_a_burst | outside_frame | dead_wire

FrameError is Shown {
  fn text(self) -> Text {
    match self {
      :wrong_size => "the frame has the wrong number of bytes"
      :not_a_burst => "the damage isn't a single burst that's short enough to mend"
      :outside_frame => "the damage looks like a burst, but not one that lies inside the frame"
      :dead_wire => "the frame is all zeros or all ones, apart from at most one burst "
        + "within the designed length, as from a cut or shorted wire"
    }
  }
}

// A run of `length` bits whose first and last are bad. `start` counts from the first bit that was
// sent, which is 0. Written in binary, `pattern` has a 1 for each bad bit, in the order they came.
pub data Burst { start: Size, length: BurstBits, pattern: u32 }

fn Burst.last(self) -> Int { @start + @length - 1 }

// A code for frames of one length. It holds its own tables, and never changes.
pub type Code {
  design: Design,
  order: BitOrder,
  ring: Ring,
  field: Field,
  ring_divider: Multiplier,  // Divides a residue by that of x^c + 1.
  logarithms: Logarithms,    // To the base x^c, which is one whole turn of the ring.
  mark: Remainders,          // What a sealed frame leaves.
}
  claim @ring.bits == @design.ring_bits, @field.modulus == @design.field
  claim @logarithms.base_exponent == @ring.bits, @logarithms.modulus == @field.modulus
  claim @ring_divider.modulus == @field.modulus
  claim times(
    residue_of(reduced(@ring.modulus(), @field.modulus), @field.modulus),
    @ring_divider.factor,
    @field.modulus,
  ) == 1
  claim is_reduced(@mark.ring, @ring.modulus()), is_reduced(@mark.field, @field.modulus)
  claim if @design.reject_dead_wire {
    marks.shows_dead_wire(@mark, @design.frame_bits, @ring.modulus(), @field.modulus)
  } else {
    @mark.ring == 0 and @mark.field == 0
  }

// Builds a code for frames of `frame_bits`, including the check bits, that mends any one burst of
// up to `burst_bits`. Leave out `polynomials` unless you have to match another device.
// With `reject_dead_wire`, which both ends need, all zeros and all ones never pass for a frame.
// After one short burst they're still called a dead wire, unless that frame can be mended.
// A longer burst of up to `detect_bits` is always rejected. Left out, that's `burst_bits`.
pub fn Code.new(
  frame_bits: Int,
  burst_bits: Int,
  polynomials: Polynomials? = none,
  order: BitOrder = :high_first,
  reject_dead_wire: Bool = false,
  detect_bits: Int? = none,
) -> Code fails SetupError {
  spec setup = Setup { burst_bits, polynomials, order, reject_dead_wire, detect_bits }
  spec wanted = polynomials else setup.choice(frame_bits)

  claim succeeds == (wanted is some(pair) and setup.is_fire_code(frame_bits, pair))

  // The code is the one that was asked for.
  claim if succeeds {
    result.frame_bits() == frame_bits and result.burst_bits() == burst_bits
  }

  claim if succeeds { wanted == result.polynomials() and result.order == order }
  claim if succeeds { result.design.reject_dead_wire == reject_dead_wire }
  claim if succeeds { result.detect_bits() >= (detect_bits else burst_bits) }
  claim if succeeds and wanted is some(pair) {
    result.detect_bits() == pair.ring_bits - burst_bits + 1
  }

  claim if succeeds and wanted is some(pair) {
    data_bits = frame_bits - pair.ring_bits - gf2.degree(pair.field)
    result.data_bits() == data_bits and result.data_bytes() == data_bits / 8
  }

  claim if succeeds { result.data_bits() + result.check_bits() == frame_bits }

  // A caller who takes a refusal's advice on the frame's length isn't refused again.
  claim if polynomials is some(pair) and fails :frame_too_short(least) {
    setup.is_fire_code(least, pair)
  }

  claim if polynomials is some(pair) and fails :frame_too_long(most) {
    setup.is_fire_code(most, pair)
  }

  claim never panics
  claim terminates

  options = Setup { burst_bits, polynomials, order, reject_dead_wire, detect_bits }
  checked = match polynomials {
    some(given) => design.check(frame_bits, options, given)
    none => design.choose(frame_bits, options)
  }

  ring = Ring.new(checked.ring_bits)
  field = Field.new(checked.field)
  mark = if reject_dead_wire {
    marks.against_dead_wire(checked.frame_bits, ring, field)
  } else {
    marks.plain
  }

  proof ring_has_an_inverse(checked)
  Code {
    design: checked,
    order,
    ring,
    field,
    ring_divider: field.divider(field.residue(ring.polynomial())),
    logarithms: Logarithms.new(field, checked.ring_bits),
    mark,
  }
}

// Builds the code that `Code.new` does for the shortest frame of whole bytes that holds
// `data_bytes`. It takes the same options.
pub fn Code.for_data(
  data_bytes: Int,
  burst_bits: Int,
  polynomials: Polynomials? = none,
  order: BitOrder = :high_first,
  reject_dead_wire: Bool = false,
  detect_bits: Int? = none,
) -> Code fails SetupError {
  spec setup = Setup { burst_bits, polynomials, order, reject_dead_wire, detect_bits }

  claim if succeeds {
    result.frame_bits() % 8 == 0 and result.data_bytes() >= data_bytes
  }

  claim if succeeds { setup.is_shortest_for(data_bytes, result.frame_bytes()) }
  claim every bytes: Int {
    if 1 <= data_bytes <= setup.room(bytes) { succeeds }
  }

  claim if fails :data_out_of_range(most) {
    setup.holds_at_most(most) and not 1 <= data_bytes <= most
  }

  claim never panics
  claim terminates

  options = Setup { burst_bits, polynomials, order, reject_dead_wire, detect_bits }
  frame_bits = match polynomials {
    some(given) => sizing.fit_given(data_bytes, options, given)
    none => sizing.fit_chosen(data_bytes, options)
  }

  Code.new(frame_bits, burst_bits, polynomials, order, reject_dead_wire, detect_bits)
}

pub fn Code.frame_bits(self) -> Size { @design.frame_bits }
pub fn Code.burst_bits(self) -> Size { @design.burst_bits }
pub fn Code.check_bits(self) -> Size { @design.check_bits() }
pub fn Code.data_bits(self) -> Size { @frame_bits() - @check_bits() }

// One burst that's too long to mend, but no longer than this, is always rejected. With your own
// polynomials, it may be more than you asked for.
pub fn Code.detect_bits(self) -> Size { @design.ring_bits - @design.burst_bits + 1 }

// The size of a frame's buffer. Any spare bits in its last byte are ignored and left alone.
pub fn Code.frame_bytes(self) -> Size { (@frame_bits() + 7) / 8 }

// How many bytes at the start of a frame hold nothing but data.
pub fn Code.data_bytes(self) -> Size { @data_bits() / 8 }

pub fn Code.polynomials(self) -> Polynomials { @design.polynomials() }

// Whether every frame that this code seals is rejected when all of its bits are flipped, as by a
// swapped pair. If not, every such frame gets through.
pub fn Code.rejects_inverted(self) -> Bool {
  claim every sent: List<u8> {
    every arrived: List<u8> {
      if @is_sealed(sent) and @is_inverted(sent, arrived) { result == @is_unexplained(arrived) }
    }
  }

  claim never panics
  claim never allocates
  claim terminates

  // Whatever the data, that adds a frame of ones.
  damage = Remainders {
    ring: @ring.remainder_of_ones(@frame_bits()),
    field: @field.remainder_of_ones(@frame_bits()),
  }

  prove every sent: List<u8> {
    every arrived: List<u8> {
      if @is_sealed(sent) and @is_inverted(sent, arrived) { @damage_to(arrived) == damage }
    }
  } by {
    inverting_adds_ones(self, sent, arrived)
  }

  @rejects(damage)
}

// Whether every frame that this code seals is rejected when it's read one bit late, and when it's
// read one bit early, whichever bit fills the gap. It's false without `reject_dead_wire`.
pub fn Code.rejects_bit_slip(self) -> Bool {
  claim every sent: List<u8> {
    every arrived: List<u8> {
      if result and @is_sealed(sent) and @is_slipped(sent, arrived) { @is_unexplained(arrived) }
    }
  }

  // The `every` only supposes that there is a sealed frame, as `seal` shows.
  claim every sealed: List<u8> {
    if not result and @is_sealed(sealed) { @lets_a_slip_through() }
  }

  claim never panics
  claim never allocates
  claim terminates

  // Sealed frames begin with either bit, and end with either, so each of these can happen.
  rejects_all = slip.kinds.all(kind => @rejects(@damage_from(kind)))
  prove every sent: List<u8> {
    every arrived: List<u8> {
      if rejects_all and @is_sealed(sent) and @is_slipped(sent, arrived) {
        @is_unexplained(arrived)
      }
    }
  } by {
    prove every kind: Slip {
      if kind.describes(sent, arrived, @frame_bits(), @order) { @is_unexplained(arrived) }
    } by {
      slip_decides_the_answer(self, kind, sent, arrived)
    }
  }

  prove every sealed: List<u8> {
    if not rejects_all and @is_sealed(sealed) { @lets_a_slip_through() }
  } by {
    if slip.kinds.first_where(kind => not @rejects(@damage_from(kind))) is some(passing) {
      slip_can_happen(self, passing, sealed)
    }
  }

  rejects_all
}

// Sets the check bits at the end of a frame, whatever they were before.
pub fn Code.seal(self, edit frame: [u8]) fails FrameError {
  claim fails == (frame.size != @frame_bytes())
  claim if fails { (fails :wrong_size) and frame == old frame }
  claim if succeeds {
    @is_sealed(frame) and @differ_only_in_check_bits(old frame, frame)
  }

  claim if succeeds { frame[..@data_bytes()] == (old frame)[..@data_bytes()] }

  // So every sealed frame is one that a sender can give.
  claim if @is_sealed(old frame) { frame == old frame }
  claim never panics
  claim never allocates
  claim terminates

  if frame.size != @frame_bytes() { fail :wrong_size }
  syndrome = @scan(frame)

  // Adding the ring's remainder clears it. Adding a multiple of x^c + 1 then keeps it clear, and
  // one such multiple clears the field's too. Both fit in the check bits.
  added = @field.residue(syndrome.ring)
  multiple = u64(@ring_divider.times(syndrome.residue ^ added))
  proof {
    remainder = @field_damage(frame)
    multiple_clears_the_field(self, syndrome.ring, remainder, syndrome.residue ^ added, multiple)
    multiple_clears_the_ring(self, syndrome.ring, multiple)
  }

  last = @frame_bits() - 1
  wire.flip(edit frame, syndrome.ring ^ multiple, last, @order)
  spec halfway = frame
  wire.flip(edit frame, multiple, last - @ring.bits, @order)
  proof {
    flip_adds_to_remainders(self, old frame, halfway, syndrome.ring ^ multiple, 0)
    flip_adds_to_remainders(self, halfway, frame, multiple, @ring.bits)
    prove @ring_damage(frame) == 0
    prove @field_damage(frame) == 0
    flip_stays_in_check_bits(self, old frame, old frame, halfway, syndrome.ring ^ multiple, 0)
    flip_stays_in_check_bits(self, old frame, halfway, frame, multiple, @ring.bits)
    data_bytes_are_kept(self, old frame, frame)
    if @is_sealed(old frame) {
      // A sealed frame has nothing to clear, so neither flip has any bits.
      prove syndrome.ring == 0 and multiple == 0
      wire.flipping_nothing_changes_nothing(old frame, halfway, last, @order)
      wire.flipping_nothing_changes_nothing(halfway, frame, last - @ring.bits, @order)
    }
  }
}

// Mends a frame in place, and counts it in the tally. Returns the burst that it undid, or none if
// the frame was clean. A frame that's rejected is left as it came.
pub fn Code.mend(self, edit frame: [u8], edit tally: Tally) -> Burst? fails FrameError {
  // Every burst that the code covers is found and undone.
  claim every sent: List<u8> {
    every burst: Burst {
      if @is_sealed(sent) and @differ_by(sent, old frame, burst) {
        succeeds and result == burst and frame == sent
      }
    }
  }

  claim (fails :wrong_size) == (frame.size != @frame_bytes())
  claim (fails :dead_wire) == @is_dead_wire(old frame)
  claim if @is_quiet_dead_wire(old frame) { fails :dead_wire }
  claim if @has_long_burst(old frame) { fails }
  claim fails == @is_unexplained(old frame)

  // A sealed frame reads as clean, and no other does.
  claim (succeeds and result is none) == @is_sealed(old frame)

  // Only a burst that lies inside the frame changes it, and that leaves it sealed.
  claim if fails or result is none { frame == old frame }
  claim if succeeds and result is some(burst) {
    @differ_by(frame, old frame, burst) and @is_sealed(frame)
  }

  // The frame is counted once, under what became of it.
  claim tally.rejected == old tally.rejected + Int(fails)
  claim tally.clean == old tally.clean + Int(succeeds and result is none)
  claim every length: BurstBits {
    tally.bursts(length)
      == (old tally).bursts(length)
        + Int(succeeds and result is some(burst) and burst.length == length)
  }

  // A rejected frame's reason is true of the frame that came.
  spec is_wrong_size = frame.size != @frame_bytes()

  claim tally.wrong_size == old tally.wrong_size + Int(is_wrong_size)
  claim tally.dead_wire == old tally.dead_wire + Int(@is_dead_wire(old frame))
  claim tally.unmendable
    == old tally.unmendable + Int(fails and not is_wrong_size and not @is_dead_wire(old frame))

  claim never allocates
  claim never panics except [counts.add_counts]
  claim terminates

  prove every sent: List<u8> {
    every burst: Burst {
      if @is_sealed(sent) and @differ_by(sent, frame, burst) { @explains(burst, frame) }
    }
  } by {
    burst_explains_its_damage(self, sent, burst, frame)
  }

  located = @locate(frame) catch e {
    counts.count_rejected(edit tally, e)
    fail e
  }

  match located {
    none => counts.count_clean(edit tally)
    some(burst) => {
      wire.flip(edit frame, burst.pattern, burst.last(), @order)
      counts.count_burst(edit tally, burst.length)
      proof {
        wire.flipping_is_symmetric(old frame, frame, burst.pattern, burst.last(), @order)
        prove every sent: List<u8> {
          if @differ_by(sent, old frame, burst) { frame == sent }
        } by {
          wire.flipping_twice_restores(sent, old frame, frame, burst.pattern, burst.last(), @order)
        }
      }
    }
  }

  located
}

// Finds the burst that damaged a frame, or returns none if its check bits are right.
pub fn Code.locate(self, frame: [u8]) -> Burst? fails FrameError {
  claim (fails :wrong_size) == (frame.size != @frame_bytes())
  claim (fails :dead_wire) == @is_dead_wire(frame)
  claim if @is_quiet_dead_wire(frame) { fails :dead_wire }
  claim if @has_long_burst(frame) { fails }
  claim (succeeds and result is none) == @is_sealed(frame)
  claim if succeeds and result is some(burst) { @explains(burst, frame) }
  claim every burst: Burst {
    if @explains(burst, frame) { succeeds and result == burst }
  }

  claim never panics
  claim terminates

  if frame.size != @frame_bytes() { fail :wrong_size }
  syndrome = @scan(frame)
  proof algebra.shift_cancels(@field_damage(frame), 0, 64, @field.modulus)
  proof if @has_long_burst(frame) { long_burst_is_unexplained(self, frame) }
  proof if @is_quiet_dead_wire(frame) { dead_wire_shows_in_one(self, frame) }
  prove every burst: Burst {
    if @explains(burst, frame) { syndrome.ring != 0 }
  } by {
    burst_shows_in_both(self, burst, @damage_to(frame))
  }

  if syndrome.ring == 0 and syndrome.residue == 0 { return none }
  @burst_behind(syndrome, proof_only(@damage_to(frame))) catch e { fail @dead_wire_or(e, frame) }
}
