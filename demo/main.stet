// A night in a potato shed. Probes report over a simulated RS-485 wire, and each fan that starts
// garbles a run of bits in the frame that's passing. Now and then a loose joint cuts or shorts the
// wire for a whole frame.

import firecode { Code, Tally }
import random

const reading_bytes = 10
const burst_bits = 12
const detect_bits = 24
const frames = 10_000
const mends_to_show = 3

// Each bit in the run has an even chance of arriving wrong. Now and then a run is too long to mend.
fn start_fan(edit frame: [u8], edit rng: random.Rng) {
  length = if rng.chance(0.02) { detect_bits } else { 1 + rng.below(burst_bits) }
  start = rng.below(8 * frame.size - length + 1)
  for bit in start..start + length {
    if rng.chance(0.5) { frame[bit / 8] ^= u8(1) << (bit % 8) }
  }
}

fn reading(edit rng: random.Rng) -> Text {
  "bin{1 + rng.below(9)} {4 + rng.below(4)}.{rng.below(10)} C"
}

fn printable(bytes: [u8]) -> Text {
  bytes.map(byte => if byte is ' '..='~' { byte } else { '?' }).utf8_lossy()
}

fn print_tally(tally: Tally) {
  Console.print("\n{tally.clean} clean, {tally.mended()} mended, {tally.rejected} rejected")
  Console.print("  {tally.unmendable} couldn't be mended")
  Console.print("  {tally.dead_wire} came from a dead wire")
  Console.print("  {tally.wrong_size} had the wrong size")
  Console.print("\nbits  bursts")
  for length in 1..=burst_bits {
    count = tally.bursts(length)
    Console.print(
      "{length.text().pad_start(4)}{count.text().pad_start(8)}  {"#".repeat(count.ceil_div(10))}"
    )
  }
}

fn main() {
  code = Code.for_data(
    reading_bytes,
    burst_bits,
    order: :low_first,
    reject_dead_wire: true,
    detect_bits: detect_bits,
  )
  Console.print("{code.data_bits()} data bits and {code.check_bits()} check bits in each frame\n")

  var rng = random.new(1), tally = Tally.new(), wrong = 0
  var frame = List.filled(code.frame_bytes(), u8(0))
  for _ in 0..frames {
    sent = reading(edit rng)
    frame[..sent.size].copy_from(sent)
    code.seal(edit frame)

    if rng.chance(0.25) { start_fan(edit frame, edit rng) }
    if rng.chance(0.005) {
      frame.fill(if rng.chance(0.5) { 0 } else { 0xff })
    }

    arrived = printable(frame[..sent.size])

    // A real receiver would ask the probe again for a frame that's rejected.
    burst = code.mend(edit frame, edit tally) catch _ { continue }
    mended = printable(frame[..sent.size])
    if mended != sent { wrong += 1 }
    if burst is some(found) and tally.mended() <= mends_to_show {
      Console.print("{arrived}  ->  {mended}  (burst of {found.length} at bit {found.start})")
    }
  }

  print_tally(tally)
  Console.print("\n{wrong} wrong readings got through")
}
