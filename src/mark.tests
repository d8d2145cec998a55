// Shifts a 1 into a plain register.
fn shift_in_one(register: u64, modulus: u64) -> u64 {
  next = (register << 1) | 1
  min(next, next ^ modulus)
}

test "all zeros and all ones each differ from the mark in just one remainder" {
  ring = Ring.new(each(1..=63))
  field = Field.new(each(u64(0b111), 0b1011, 0b1_1111, 0x11b, gf2.lowest_primitive(32)))
  var in_ring = u64(0), in_field = u64(0)
  for frame_bits in 1..=300 {
    in_ring = shift_in_one(in_ring, (u64(1) << ring.bits) | 1)
    in_field = shift_in_one(in_field, field.modulus)
    expect ring.remainder_of_ones(frame_bits) == in_ring
    expect field.remainder_of_ones(frame_bits) == in_field

    // Setup refuses a ring of 1 bit from this length on.
    if ring.bits == 1 and in_field == 0 { break }
    mark = against_dead_wire(frame_bits, ring, field)
    expect (mark.ring == 0) != (mark.field == 0)
    expect (mark.ring == in_ring) != (mark.field == in_field)
    expect mark.ring.bit_width() <= ring.bits
  }
}
