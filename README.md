# firecode

Fire codes for sensor wires that share a shed with fan motors. Give it the size of your data or your frame and a burst length, and it adds check bits that let the receiver find and mend any one run of bad bits of up to that length, in the data or in the check bits. It can also promise to reject longer runs, up to a length that you choose. It mends in place, from 2.25 KB of tables, and tallies the burst lengths that it sees and why frames were rejected.

## Using it
Add this folder to your project with `stet add DIR shed/firecode`.

```stet
import shed/firecode { Code, Tally }

fn main() {
  // Mend up to 8 bits, and never be fooled by up to 24.
  code = Code.for_data(
    data_bytes: 10,
    burst_bits: 8,
    order: :low_first,
    reject_dead_wire: true,
    detect_bits: 24,
  )

  // Some codes can't tell a swapped pair or a slip from a fan, so ask before you install one.
  if not (code.rejects_inverted() and code.rejects_bit_slip()) { panic("choose another code") }

  // The sender fills the first 10 of the frame's 15 bytes, and seals it.
  var frame = List.filled(code.frame_bytes(), u8(0))
  frame[..10].copy_from("bin4 6.2 C")
  code.seal(edit frame)

  frame[7] ^= 0b0101_1100  // A fan starts.

  // The receiver mends it. This fails if the damage can't be mended.
  var tally = Tally.new()
  if code.mend(edit frame, edit tally) is some(burst) {
    Console.print("mended {burst.length} bits at bit {burst.start}")  // mended 5 bits at bit 58
  }

  Console.print(frame[..10].utf8_lossy())  // bin4 6.2 C
  Console.print("bursts of 5 bits: {tally.bursts(5)}")  // bursts of 5 bits: 1
}
```

demo/ simulates a night in the shed, and charts its bursts. Build and run it with `stet build demo/main.stet -o tmp/demo && tmp/demo`.

| Call | What it does |
|-|-|
| `Code.new(frame_bits, burst_bits)` | Builds a code for bursts of 1 to 32 bits, or fails with a `SetupError` such as `:frame_too_long(most)`. The frame includes its check bits, of which there are at least `2 * burst_bits + detect_bits - 1`. |
| `Code.for_data(data_bytes, burst_bits)` | Builds the code that `Code.new` does for the shortest frame of whole bytes that holds your data. It takes the same options. If `data_bytes` is below 1 or no frame holds it, it fails with `:data_out_of_range(most)`, where `most` is 0 if no size is accepted. Other refusals come first. |
| `…, order: :low_first` | Says that each byte's lowest bit is sent first, as on a UART or RS-485. The default is `:high_first`, as on SPI. **It has to match the wire,** or a burst that crosses two bytes isn't one run. |
| `…, polynomials: Polynomials { ring_bits: 23, field: 0x2_0009 }` | Uses your own polynomials, here GSM's (x^23 + 1)(x^17 + x^3 + 1). |
| `…, reject_dead_wire: true` | Rejects a frame of all zeros or all ones, as a cut or shorted wire gives. One that has picked up a burst of up to `burst_bits` is a dead wire too, unless it can be mended. **Both ends need it.** The default is false. |
| `…, detect_bits: 24` | Always rejects one burst that's too long to mend, up to this length. It can be from `burst_bits`, which is the default, to `64 - burst_bits`. The package then chooses a ring of `burst_bits + detect_bits - 1` bits, and your own needs at least that many. |
| `code.seal(edit frame)` | Sets the check bits at the end of the frame. |
| `code.mend(edit frame, edit tally)` | Returns the `Burst` that it undid, or none for a clean frame. Fails with one of the errors below. |
| `code.locate(frame)` | Gives the same answer, and changes nothing. |
| `code.rejects_inverted()` | Is true just if every frame that the code seals is rejected when all of its bits are flipped. |
| `code.rejects_bit_slip()` | Is true just if every frame that it seals is rejected when it's read one bit late or one bit early, whichever bit fills the gap. |
| `tally.bursts(length)` | Counts the mended bursts of one length. A tally also has `clean`, `rejected`, `mended()` and `frames()`. |
| `tally.wrong_size`, `tally.dead_wire`, `tally.unmendable` | Count the rejected frames by reason, and add up to `rejected`. `unmendable` is for `:not_a_burst` and `:outside_frame`. |

A code also tells you its `frame_bits()`, `frame_bytes()`, `data_bits()`, `data_bytes()`, `check_bits()`, `burst_bits()` and `polynomials()`. Its `detect_bits()` is what it really promises, which with your own polynomials may be more than you asked for.

| Error | What it means |
|-|-|
| `:wrong_size` | The buffer isn't `frame_bytes()` long. This comes first. |
| `:dead_wire` | The code has `reject_dead_wire`, and the frame's bits are all 0 or all 1, apart from at most one burst of up to `burst_bits`. Spare bits in its last byte are ignored. A frame that can be mended never gives this. |
| `:not_a_burst` | The damage doesn't look like one burst within the designed length. |
| `:outside_frame` | The damage has the pattern of such a burst, but no place that's wholly inside the frame fits it. It may fit no place outside either, so treat this as you do `:not_a_burst`. |

**Nothing is promised for a burst beyond `code.detect_bits()`, or for two in one frame.** Either can be mistaken for a short one and mended wrongly. That's so of any such code. Designing for much longer bursts makes it rarer for random noise, though one bit longer may not. It's no cure for the [wiring faults](#wiring-faults) below, and can make a cut worse. Of 128-bit frames of pure noise, about 1 in 4 get through a code for bursts of 4 bits, 1 in 540 for 8 bits, and 1 in 140,000 for 12, if `detect_bits` is left out.

**Where two fans often hit one frame, check bits are better spent on `burst_bits`** than on `detect_bits`. `Code.new(128, 12)` and `Code.new(128, 8, detect_bits: 20)` both have 35 check bits. In a simulation with two bursts of 1 to 8 bits in each frame, the first gave a wrong frame about 1 time in 2,100, and the second 1 in 360.

**Both ends need the same polynomials.** The package's choice depends on `burst_bits` and `detect_bits`, so don't change those at just one end unless you name the polynomials. The check bits depend only on the frame's length and data, the polynomials, the bit order and `reject_dead_wire`. So a receiver can mend less and detect more, with no change to the probes that are already installed:

```stet
probes = Code.new(128, 12, order: :low_first)
receiver = Code.new(probes.frame_bits(), 4, probes.polynomials(), order: :low_first)
Console.print("detects {receiver.detect_bits()}")  // detects 20
```

**Without `reject_dead_wire`, a dead wire can pass for a frame.** All zeros is then always valid, and some codes mend all ones into a valid frame, as `Code.new(96, 8)` does. With it, both are rejected, and you can still send any data, even all zeros or all ones.
- It changes the check bits. If only one end has it, and their polynomials are the same, every undamaged frame is rejected.
- It costs no data bits, except that a ring of 1 bit covers a frame one bit shorter. So `Code.new(127, 1)` takes 9 check bits with it, and 8 without.
- A dead wire still picks up the fans, so it still counts as one after one burst of up to `burst_bits`, whatever the code detects. That burst is measured as any other is. It can be anywhere in the frame, but doesn't wrap from the end to the start.
- A burst that's too long to mend can leave a sealed frame looking like a dead wire, and it then counts as one.
- Nothing is promised for a dead wire that picks up two bursts, or one that's longer than `burst_bits`, even within `code.detect_bits()`. It may be mended, or even read as clean.

**A dead wire that picks up a burst can still pass for a reading.** Some such frames have the very bits of a sealed frame after a short burst, and those are always mended, since the receiver can't tell which happened. The rest fail with `:dead_wire`. The share that's mended varies widely, and can be most of them if `burst_bits` is small, even in a short frame.

| Code, with `reject_dead_wire` | Dead wires with one short burst that are mended |
|-|-|
| The example at the top | 0.6% (174 of 29,182) |
| `Code.new(2048, 8)` | 15% |
| `Code.new(279, 5)` | 39% |
| `Code.for_data(10, 4)` | 66% |
| `Code.new(270, 5)` | 92% |

**Another device has to share more than the polynomials.** Without `reject_dead_wire`, the check bits are the plain remainder, and NOTES.md says how they're made with it. If a device inverts them, as GSM does, invert them yourself after `seal` and before `mend`.

## Wiring faults
The receiver only has the bits to go by. **A frame with the bits of a sealed one is clean, and one with the bits of a sealed one after a designed burst is mended, whatever really happened.** So each of these faults can give a wrong reading with no error, and the tally may blame a fan. "The example" is the code at the top.

| Fault | The limit | What you can do |
|-|-|-|
| A swapped pair, which inverts every bit | A code rejects all such frames, or none. `Code.for_data(9, 8)` mends them all, with or without `reject_dead_wire`. | Choose a code whose `rejects_inverted()` is true. |
| A slip of one bit | Without `reject_dead_wire`, no code rejects them all, and half get through the example. With it, half still do if the example has 54 bytes of data. | Use `reject_dead_wire`, and choose a code whose `rejects_bit_slip()` is true. |
| A cut partway through a frame | Without `reject_dead_wire`, an early cut reads as data of all zeros, and longer designed bursts make that likelier. A cut at a random bit gives a wrong reading 9% of the time in the example, and 20% in `Code.for_data(10, 32)`. | Use `reject_dead_wire`. It takes both of those below 1%, but promises nothing. |
| A slip of one byte | Some such frames get through, even in the example. Neither question covers this. | Find where each frame starts by other means, such as a pause on the wire. |
| Ends that differ | Even an undamaged frame can be changed. A receiver that leaves out the example's `detect_bits` does that to about 1 in 1,000. | Keep both ends alike. If the receiver is to mend less, give it the sender's polynomials, as above. |

The two questions go by the wire's bit order, ignore spare bits, and are about frames with no other damage. Any error counts as a rejection. Ask the receiver's code, since one that mends less may reject more. If an answer is false, try another byte of data: with 1 to 256 bytes, the example lets inverted frames through at 10 sizes, and slipped ones at 30.

## How it works
A sealed frame is a multiple of x^c + 1 (the ring) and of an irreducible polynomial (the field). One pass gives both remainders.
1. The ring's remainder is rotated in a shift register until the burst is trapped at its low end. That gives the pattern, and its position modulo c.
2. Dividing the field's remainder by that much of the answer leaves a power of x^c, whose exponent is the rest of the position. One lookup finds it in a frame of up to 64c bits, and each further 64c bits takes one multiplication and another lookup.

Two different patterns can only leave the same remainder in the ring if their lengths add up to more than c + 1. So a trap for b bits never closes on a longer burst of up to c - b + 1, and detecting those takes no further step.

With `reject_dead_wire`, a sealed frame leaves a fixed pair of remainders instead, which the receiver takes off first. A short burst always changes both remainders, so the pair is chosen to differ in just one from those of all zeros, and in just one from those of all ones. Only a frame that can't be mended is read again, to see if it's a dead wire.

Inverting adds the same remainders to every sealed frame, and what a slip adds depends only on the bits that are lost and gained at the two ends. So the two questions put those few pairs of remainders through the same two steps, and need no frame.

These times are from bench/, on one core of an AMD EPYC. Setup takes 10 to 100 µs. Asking both questions takes 1 to 2 µs for frames of 16 or 256 bytes, and up to about a second for the longest codes. The longest frame for 32-bit bursts, 11 GB, was mended in 7 s.

| Frame | Burst | Seal | Check a clean frame | Mend |
|-|-|-|-|-|
| 16 bytes | 8 bits | 35 ns | 19 ns | 83 ns |
| 256 bytes | 16 bits | 190 ns | 165 ns | 250 ns |
| 64 KB | 32 bits | 40 µs | 40 µs | 40 µs |

## What's proved
These hold for every code that setup accepts, in both bit orders, with or without `reject_dead_wire` and `detect_bits`. The designed length is `burst_bits`. The claims are in firecode.stet, and proved.stet has the whole trip from sender to receiver. The numbers are those of the rules in NOTES.md.
1. **Every burst within the designed length is mended.** Whatever happens to one such run of a sealed frame's bits, `mend` gives back the frame that was sent, and reports that burst. A frame is clean just if it has the bits of a sealed one, and is mended just if it has the bits of a sealed one after a burst within the designed length. A sealed frame that arrives undamaged, or with one burst within the designed length, is never taken for a dead wire.
2. `seal` changes nothing but the check bits, and only refuses a buffer of the wrong size, which it leaves alone. What it seals reads as clean, and a clean frame is never changed, even by sealing it again.
3. When `mend` reports a burst, that burst lies wholly inside the frame and is no longer than the designed length. Only the bits that it reports were flipped, and the frame now reads as clean. That needn't be the frame that was sent, if the damage was more than rules 1 and 8 cover. A rejected frame is left as it came.
4. Setup accepts exactly the lengths and polynomials that make a Fire code, fit the package's limits and leave room for data. So it refuses a field polynomial that has factors, and a frame that's too long for its polynomials.
   - The code has the lengths, bit order and polynomials that you asked for, and detects at least the length that you asked for.
   - If setup refuses a frame's length for your own polynomials, the length that it names is accepted.
   - Left to choose, it takes a ring of `burst_bits + detect_bits - 1` bits. It has one field polynomial listed for each degree, and takes the first that covers the frame, from degree `burst_bits` up.
5. A new tally's counts are all 0. Each call of `mend` adds one, under clean, rejected or its burst's length, and changes no other count. `mended()` and `frames()` are the sums of those counts. Each rejected frame adds one to just one of `wrong_size`, `dead_wire` and `unmendable`: the first if its size is wrong, the second if it's a dead wire as in rule 7, and otherwise the third. `rejected` is always their sum.
6. No call loops forever, and nothing that arrives on the wire causes a panic. A call only panics if you give `tally.bursts` a length outside 1 to 32, or if a tally reaches 2^63 frames, which is the `panic` that `stet add` mentions. `seal`, `mend`, `rejects_inverted` and `rejects_bit_slip` never allocate.
7. **With `reject_dead_wire`, a frame of all zeros or all ones fails with `:dead_wire`.** It still does after one burst within the designed length, unless a sealed frame with such a burst could have the same bits. Then it's mended into a false reading, which is common in some codes (see the table of dead wires above). No other frame fails with `:dead_wire`, and none does without the option. With `reject_dead_wire`, a dead wire that picked up one burst within the designed length is never tallied as unmendable, or as clean.
8. **One burst that's too long to mend, but no longer than `code.detect_bits()`, is always rejected** by `locate` and `mend`, wherever it falls in a sealed frame.
9. A frame from `Code.for_data` is whole bytes and holds your data, and no shorter one that `Code.new` accepts would. It's the code that `Code.new` gives for that length. No size of 1 or more is refused if some such frame holds it, and `:data_out_of_range` names just the most that any does.
10. `locate` and `mend` give the same answer for any frame: the same burst, none, or the same error.
11. **If `rejects_inverted()` is true, every inverted frame is rejected. If `rejects_bit_slip()` is, so is every frame that's read one bit late or early.** That's for frames that the code sealed, with no other damage. If `rejects_inverted()` is false, every such inverted frame gets through. If `rejects_bit_slip()` is, some sealed frame gets through after some slip of one bit.

Two more things are proved of ends that have the same frame length, bit order and polynomials.
- If only one has `reject_dead_wire`, every undamaged frame is rejected. A damaged one can still be mended wrongly.
- If both have it, or neither does, they agree on which frames are sealed. So a receiver can mend less than its sender, and the rules above hold for the receiver's own lengths.

Nothing is proved about how long a call takes, or how often damage beyond the design is mended wrongly.

The proofs compare the code with a plain shift register that takes one bit at a time. That's defined in src/algebra.stet and src/wire.stet, and the lemmas are in src/proofs/.

## What's only tested
- **That each listed polynomial is the lowest primitive one of its degree.** The proofs show only that it's primitive. All 32 are compared with a search, and with SymPy's list. For every pair of lengths to mend and detect, the choice is pinned at the first and last frame length of each degree, since it's part of the wire format.
- **That the bits on the wire are those that other devices expect.** The check bits are compared with plain long division and two published generators, and `:low_first` with mirrored bytes. With `reject_dead_wire`, they're compared with the recipe in NOTES.md, and with its examples, which a separate Python program gave.
- Which `SetupError` a refusal gives, and that the other limits that refusals name can be met.
- Whether a rejection says `:not_a_burst` or `:outside_frame`.
- How many dead wires with a burst are mended. A test counts them for the example at the top, and the other shares were measured once.
- Which codes answer the two questions with true, and the figures for wiring faults. Tests count the sizes and the cuts, and the other shares were measured once.

The proved rules are tested too, on every burst in several small codes, on random codes, and on frames of full length up to 98 MB.
