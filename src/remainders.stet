// The two forms that a pair of remainders takes, one by the ring and one by the field.

import ./field { residue_of }

// Plain remainders, as long division gives them. The *mark* is the pair that a sealed frame leaves,
// and *damage* is a pair that a fault adds to that.
pub data Remainders { ring: u64, field: u64 }

// Damage, as the scan finds it and the search needs it. The mark has always been taken off, and the
// field's remainder is always held as its residue.
pub data Syndrome { ring: u64, residue: u32 }

pub spec fn Syndrome.stands_for(self, damage: Remainders, field: u64) -> Bool {
  @ring == damage.ring and @residue == residue_of(damage.field, field)
}
