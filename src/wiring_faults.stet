// Works out what becomes of inverted and slipped frames from their damage alone, without a frame.

part of firecode

// What one kind of slip does to any sealed frame. In the ring, x^n is a single bit.
fn Code.damage_from(self, kind: Slip) -> Remainders {
  claim @can_hold(result)

  (ring, field) = (@ring.polynomial(), @field.modulus)
  Remainders {
    ring: kind.damage(@mark.ring, u64(1) << (@frame_bits() % @ring.bits), ring),
    field: kind.damage(@mark.field, gf2.power_of_x(@frame_bits(), field), field),
  }
}

// Whether a frame with this damage is rejected.
fn Code.rejects(self, damage: Remainders) -> Bool {
  proved require @can_hold(damage)
  claim result == @has_no_cause(damage)

  proof algebra.already_reduced(damage.field, @field.modulus)
  if damage.ring == 0 and damage.field == 0 { return false }
  syndrome = Syndrome { ring: damage.ring, residue: @field.residue(damage.field) }
  _ = @burst_behind(syndrome, proof_only(damage)) catch _ { return true }
  false
}
