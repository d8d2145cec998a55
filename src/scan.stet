// Reads a frame, to find how its two remainders differ from those of a sealed one.

part of firecode

// Runs the frame through both registers in one pass, a word at a time, and takes the mark off.
simd fn Code.scan(self, frame: [u8]) -> Syndrome {
  require frame.size == @frame_bytes()
  claim result.stands_for(@damage_to(frame), @field.modulus)

  // The field runs one word behind, so that a partial word at the end can join the one before it.
  var ring = u64(0), word = u64(0), residue = u32(0)
  words = @frame_bits() / 64
  for index in 0..words {
    spec field_so_far = wire.register_after(frame, 64 * index, @order, @field.modulus)

    invariant reduced(word ^ u64(residue), @field.modulus) == field_so_far
    invariant reduced(ring, @ring.modulus())
      == wire.register_after(frame, 64 * index, @order, @ring.modulus())

    residue = @field.residue(word, residue)
    word = wire.word_at(frame, 8 * index, @order)
    ring = @ring.shift_in(ring, word)
    proof {
      wire.word_goes_in(word, frame, 64 * index, 64, @order, @ring.modulus())
      wire.word_goes_in(word, frame, 64 * index, 64, @order, @field.modulus)
      residue_joins_word(word, field_so_far, @field.modulus)
    }
  }

  tail_bits = @frame_bits() % 64
  if tail_bits > 0 {
    tail = wire.first_bits(frame, 8 * words, tail_bits, @order)
    proof {
      wire.word_goes_in(tail, frame, 64 * words, tail_bits, @order, @ring.modulus())
      wire.word_goes_in(tail, frame, 64 * words, tail_bits, @order, @field.modulus)
      tail_joins_word(ring, tail, tail_bits, @ring.modulus())
      tail_joins_word(word ^ u64(residue), tail, tail_bits, @field.modulus)
    }

    ring = @ring.shift_in(ring >> (64 - tail_bits), (ring <<% tail_bits) | tail)
    field = word ^ u64(residue)
    residue = @field.residue(field >> (64 - tail_bits))
    word = (field <<% tail_bits) | tail
  }

  // Whether or not there was a partial word, the whole frame has now gone in.
  prove reduced(word ^ u64(residue), @field.modulus) == @remainder_by(frame, @field.modulus)
  proof mark_comes_off(self, frame, word, residue)
  Syndrome {
    ring: @ring.remainder(ring) ^ @mark.ring,
    residue: @field.residue(word ^ @mark.field, residue),
  }
}
