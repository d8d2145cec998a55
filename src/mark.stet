// Chooses the remainders that a sealed frame leaves, so that a dead wire can't pass for one.
//
// A burst that's short enough to mend changes both remainders. So a frame that differs from the
// mark in just one of them is neither clean nor one burst from clean. The mark makes that so of all
// zeros, and of all ones.

import ./algebra { is_reduced, ones, shifted }
import ./field { Field }
import ./gf2
import ./remainders { Remainders }
import ./ring { Ring }

// The mark of a code that doesn't reject dead wires, and the remainders of a frame of zeros.
pub const plain = Remainders { ring: 0, field: 0 }

// Whether all zeros, and all ones, each differ from the mark in just one remainder.
pub spec fn shows_dead_wire(mark: Remainders, frame_bits: Int, ring: u64, field: u64) -> Bool {
  (mark.ring == 0) != (mark.field == 0)
    and (mark.ring == ones(frame_bits, ring)) != (mark.field == ones(frame_bits, field))
}

// This is part of the wire format, as NOTES.md gives it, so it can never change.
pub fn against_dead_wire(frame_bits: Size, ring: Ring, field: Field) -> Remainders {
  proved require gf2.degree(field.modulus) >= 2
  proved require ring.bits > 1 or shifted(1, frame_bits, field.modulus) != 1
  claim is_reduced(result.ring, ring.modulus()), is_reduced(result.field, field.modulus)
  claim shows_dead_wire(result, frame_bits, ring.modulus(), field.modulus)

  apart_from_ones(ring.remainder_of_ones(frame_bits), field.remainder_of_ones(frame_bits))
}

table apart_from_ones(ring: u64, field: u32) -> Remainders {
  0 | 1 => Remainders { ring: 0, field: 0b10 }
  0 | _ => Remainders { ring: 0, field: 1 }
  1 | 0 => Remainders { ring: 0b10, field: 0 }
  _ | 0 => Remainders { ring: 1, field: 0 }
  _ | _ => Remainders { ring, field: 0 }
}
