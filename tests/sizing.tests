import firecode { BitOrder, Code, Polynomials }
import random
import ./codes { gsm, random_code, random_frame }

test "a frame has room for the data and the check bits, and takes a higher degree if it must" {
  expect Code.for_data(10, 8).frame_bits() == 104
  expect Code.for_data(10, 8, detect_bits: 24).frame_bits() == 120

  (low, high) = (Code.for_data(11, 4), Code.for_data(12, 4))
  expect low.frame_bits() == 104 and low.polynomials().field == 0x13
  expect high.frame_bits() == 112 and high.polynomials().field == 0x25

  expect Code.for_data(14, 1).frame_bits() == 120
  expect Code.for_data(15, 1).frame_bits() == 136
}

test "data that no frame holds is refused, with the most that one does" {
  expect Code.for_data(4_026_531_832, 8).frame_bits() == 32_212_254_704

  data_bytes = each(4_026_531_833, 0, -1, Int.max_value(), Int.min_value())
  expect Code.for_data(data_bytes, 8) fails :data_out_of_range(4_026_531_832)
}

test "a caller's own polynomials set the most data, which may be none" {
  expect Code.for_data(23, 12, gsm).frame_bits() == 224
  expect Code.for_data(376_824, 12, gsm).data_bytes() == 376_824

  data_bytes = each(376_825, 0, Int.max_value(), Int.min_value())
  expect Code.for_data(data_bytes, 12, gsm) fails :data_out_of_range(376_824)
  expect Code.for_data(1, 1, Polynomials { ring_bits: 1, field: 0xb }) fails :data_out_of_range(0)
}

test "refusals that don't blame the frame's length come first" {
  size = each(0, 1, Int.max_value())
  expect Code.for_data(size, 33) fails :burst_out_of_range
  expect Code.for_data(size, 8, detect_bits: 7) fails :detect_out_of_range
  expect Code.for_data(size, 8, gsm, detect_bits: 17) fails :ring_too_short(24)
  expect Code.for_data(size, 8, own(64, 0x11d)) fails :ring_too_long(63)
  expect Code.for_data(size, 8, own(23, 0x83)) fails :field_degree_too_low(8)
  expect Code.for_data(size, 8, own(23, 1 << 33)) fails :field_degree_too_high(32)
  expect Code.for_data(size, 8, own(23, 0x101)) fails :field_has_factors
  expect Code.for_data(size, 3, own(14, 0xb)) fails :field_divides_ring
  expect Code.for_data(size, 2, own(3, 0x49)) fails :no_room_for_data
}

fn own(ring_bits: Int, field: u64) -> Polynomials { Polynomials { ring_bits, field } }

test "the chosen code is the first that trying each length finds" {
  burst_bits = each(1, 2, 3, 4, 5, 8, 32)
  reject_dead_wire = each(false, true)
  for detect_bits in burst_bits..=64 - burst_bits {
    expect_as_by_trial(burst_bits, none, reject_dead_wire, detect_bits)
  }
}

test "under any polynomials, the code is the first that trying each length finds" (seed: u64) {
  var rng = random.new(seed)
  reject_dead_wire = rng.chance(0.5)
  code = random_code(edit rng, 4, 100, :high_first, reject_dead_wire)
  expect_as_by_trial(code.burst_bits(), code.polynomials(), reject_dead_wire, code.detect_bits())
}

fn expect_as_by_trial(
  burst_bits: Int,
  given: Polynomials?,
  reject_dead_wire: Bool,
  detect_bits: Int,
) {
  order = BitOrder.high_first
  var most = 0
  for bytes in 1..=66 {
    tried = Code.new(8 * bytes, burst_bits, given, order, reject_dead_wire, detect_bits) catch e {
      if e is :frame_too_short(_) { continue }
      expect Code.for_data(
        most + 1,
        burst_bits,
        given,
        order,
        reject_dead_wire,
        detect_bits,
      ) fails :data_out_of_range(most)
      return
    }

    while most < tried.data_bytes() {
      most += 1
      sized = Code.for_data(most, burst_bits, given, order, reject_dead_wire, detect_bits)
      expect sized.frame_bits() == 8 * bytes and sized.polynomials() == tried.polynomials()
    }
  }
}

test "for all lengths to mend and detect, a refusal names what the longest frame holds" {
  burst_bits = each(1..=32)
  rejects = each(false, true)
  for detect_bits in burst_bits..=64 - burst_bits {
    var longest = 0
    _ = Code.new(Int.max_value(), burst_bits, none, :high_first, rejects, detect_bits) catch e {
      if e is :frame_too_long(bits) { longest = bits - bits % 8 }
    }

    most = Code.new(longest, burst_bits, none, :high_first, rejects, detect_bits).data_bytes()
    sized = Code.for_data(most, burst_bits, none, :high_first, rejects, detect_bits)
    expect sized.frame_bits() == longest
    expect Code.for_data(
      most + 1,
      burst_bits,
      none,
      :high_first,
      rejects,
      detect_bits,
    ) fails :data_out_of_range(most)
  }
}

test "a sized code seals frames for one that was given the length and the same options" {
  (order, reject_dead_wire) = (each(BitOrder.all), each(false, true))
  var rng = random.new(1)
  frame = random_frame(edit rng, Code.for_data(10, 8, none, order, reject_dead_wire, 24))
  expect Code.new(120, 8, none, order, reject_dead_wire, 24).locate(frame) is none
}
