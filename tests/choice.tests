// A sender and a receiver choose their polynomials separately, so nothing here can ever change.

import firecode { Code, Polynomials }
import /src/gf2

// A burst length, its longest frame, and the degrees that are passed over as its frames get longer.
// Every other degree from the burst length to 32 is chosen in turn. Python gave this list.
const choices: List<(Int, Int, List<Int>)> = [
  (1, 4_294_967_295, [1, 2]),
  (2, 6_442_450_941, [2, 4, 6, 8, 10, 12, 14, 16, 18, 20, 22, 24, 26, 28, 30, 32]),
  (3, 10_737_418_235, [4, 8, 12, 16, 20, 24, 28, 32]),
  (4, 30_064_771_065, [6, 9, 12, 15, 18, 21, 24, 27, 30]),
  (5, 19_327_352_823, [6, 8, 10, 12, 14, 16, 18, 20, 22, 24, 26, 28, 30, 32]),
  (6, 47_244_640_245, [10, 20, 30]),
  (7, 55_834_574_835, [12, 24]),
  (8, 32_212_254_705, [10, 12, 14, 16, 18, 20, 22, 24, 26, 28, 30, 32]),
  (9, 36_507_221_999, [16, 24, 32]),
  (10, 81_604_378_605, [18]),
  (11, 45_097_156_587, [12, 14, 15, 18, 20, 21, 24, 26, 27, 30, 32]),
  (12, 98_784_247_785, [22]),
  (13, 53_687_091_175, [16, 20, 24, 28, 32]),
  (14, 57_982_058_469, [16, 18, 20, 22, 24, 26, 28, 30, 32]),
  (15, 124_554_051_555, [28]),
  (16, 133_143_986_145, [20, 25, 30]),
  (17, 70_866_960_351, [18, 20, 22, 24, 26, 28, 30, 32]),
  (18, 75_161_927_645, [20, 21, 24, 27, 28, 30, 32]),
  (19, 158_913_789_915, []),
  (20, 83_751_862_233, [22, 24, 26, 28, 30, 32]),
  (21, 176_093_659_095, []),
  (22, 184_683_593_685, [28]),
  (23, 96_636_764_115, [24, 26, 28, 30, 32]),
  (24, 201_863_462_865, []),
  (25, 210_453_397_455, [27, 30]),
  (26, 109_521_665_997, [28, 30, 32]),
  (27, 227_633_266_635, []),
  (28, 118_111_600_585, [30, 32]),
  (29, 122_406_567_879, [30, 32]),
  (30, 253_403_070_405, []),
  (31, 261_993_004_995, []),
  (32, 90_194_313_195, []),
]

test "each degree is chosen from the first frame that needs it to the last that it covers" {
  (burst_bits, longest, passed_over) = choices[each(0..32)]
  ring_bits = 2 * burst_bits - 1
  var covered = 0
  for degree in burst_bits..=32 {
    if passed_over.has(degree) { continue }
    expected = Polynomials { ring_bits, field: gf2.lowest_primitive(degree) }
    first = max(covered, ring_bits + degree) + 1
    covered = least_common_multiple((1 << degree) - 1, ring_bits)
    for frame_bits in [first, (first + covered) / 2, covered] {
      expect Code.new(frame_bits, burst_bits).polynomials() == expected
    }
  }

  expect covered == longest
  expect Code.new(longest + 1, burst_bits) fails :frame_too_long(longest)
}

test "each length to detect has its own ring, and the degrees are chosen for it by the same rule" {
  burst_bits = each(1..=32)
  for detect_bits in burst_bits..=64 - burst_bits {
    ring_bits = burst_bits + detect_bits - 1
    var covered = 0
    for degree in burst_bits..=32 {
      first = max(covered, ring_bits + degree) + 1
      last = least_common_multiple((1 << degree) - 1, ring_bits)
      if last < first { continue }

      // No length is skipped, so a refusal can name the nearest that's accepted.
      if covered == 0 {
        for frame_bits in [0, first - 1] {
          expect Code.new(frame_bits, burst_bits, detect_bits: detect_bits) fails :frame_too_short(
            first
          )
        }
      } else {
        expect first == covered + 1
      }

      expected = Polynomials { ring_bits, field: gf2.lowest_primitive(degree) }
      for frame_bits in [first, last] {
        expect Code.new(frame_bits, burst_bits, detect_bits: detect_bits).polynomials() == expected
      }

      covered = last
    }

    expect Code.new(covered + 1, burst_bits, detect_bits: detect_bits) fails :frame_too_long(
      covered
    )
  }
}

fn least_common_multiple(a: Int, b: Int) -> Int {
  var multiple = a
  while multiple % b != 0 { multiple += a }
  multiple
}
