# firecode

This package repairs messages on a sensor wire that shares a shed with fan motors. Each fan that starts can wipe out a short run of bits, which is called a *burst*. The sender *seals* each frame by adding check bits after its data. The receiver uses them to find and *mend* any one burst of up to a length that you choose, whether it hit the data or the check bits.

The check bits are those of a Fire code. The package mends frames in place, from 2.25 KB of tables, and tallies the lengths of the bursts and the reasons why frames were rejected.

## Sealing and mending a frame
Add this folder to your project with `stet add DIR shed/firecode`. This program then plays both ends of the wire. The rest of this page calls its code "the example".

```stet
import shed/firecode { Code, Tally }

fn main() {
  // Both ends build the same code. It mends a burst of up to 8 bits, and rejects one of 9 to 24.
  code = Code.for_data(
    data_bytes: 10,
    burst_bits: 8,
    order: :low_first,
    reject_dead_wire: true,
    detect_bits: 24,
  )

  // Some codes mistake a wiring fault for a fan, so ask before you install one.
  if not (code.rejects_inverted() and code.rejects_bit_slip()) { panic("choose another code") }

  // The sender fills the first 10 of the frame's 15 bytes, and seals it.
  var frame = List.filled(code.frame_bytes(), u8(0))
  frame[..10].copy_from("bin4 6.2 C")
  code.seal(edit frame)

  frame[7] ^= 0b0101_1100  // A fan starts.

  // The receiver mends it. This fails if the damage can't be mended.
  var tally = Tally.new()
  if code.mend(edit frame, edit tally) is some(burst) {
    Console.print("mended {burst.length} bits at bit {burst.start}")  // mended 5 bits at bit 58
  }

  Console.print(frame[..10].utf8_lossy())  // bin4 6.2 C
  Console.print("bursts of 5 bits: {tally.bursts(5)}")  // bursts of 5 bits: 1
}
```

`code.seal(edit frame)` sets the check bits at the end of a buffer of `code.frame_bytes()` bytes. If the frame isn't a whole number of bytes, the spare bits of its last byte are always ignored and left alone.

`code.mend(edit frame, edit tally)` mends the frame and counts it in the tally. It returns the `Burst` that it undid, or none if the frame was *clean*, which means that its check bits were right. A burst's length runs from its first bad bit to its last, and the bits between may be good. `code.locate(frame)` gives the same answer, and changes nothing.

A frame that can't be mended is *rejected*. It's left as it came, and the call fails with one of these errors.

| Error | What it means | Where it's counted |
|-|-|-|
| `:wrong_size` | The buffer isn't `frame_bytes()` long. This is checked first. | `tally.wrong_size` |
| `:dead_wire` | The frame looks like a [dead wire](#dead-wires). | `tally.dead_wire` |
| `:not_a_burst` | The damage doesn't look like one burst of up to `burst_bits`. | `tally.unmendable` |
| `:outside_frame` | The damage has the pattern of such a burst, but no place that's wholly inside the frame fits it. It may fit no place outside either, so treat this as you do `:not_a_burst`. | `tally.unmendable` |

Those three counts add up to `tally.rejected`. `tally.bursts(length)` counts the mended bursts of one length, and a tally also has `clean`, `mended()` and `frames()`.

For a longer program, see demo/, which simulates a night in the shed and charts its bursts. Run it with `stet build demo/main.stet -o tmp/demo && tmp/demo`.

## Choosing a code
Start from `burst_bits`, the longest burst to mend, which can be from 1 to 32. This page calls that the *designed length*. Two calls set up a code.
- `Code.new(frame_bits, burst_bits)` takes the length of the whole frame, including its check bits. If there's no such code, it fails with a `SetupError`, such as `:frame_too_long(most)`.
- `Code.for_data(data_bytes, burst_bits)` builds the code that `Code.new` does for the shortest frame of whole bytes that holds your data. If `data_bytes` is below 1 or no frame holds it, it fails with `:data_out_of_range(most)`, where `most` is 0 if no size is accepted. Other refusals come first.

Both take these options.

| Option | Default | What it does |
|-|-|-|
| `order` | `:high_first` | It says which bit of each byte is sent first. SPI sends the highest, and a UART or RS-485 needs `:low_first`. It has to match the wire, or a burst that crosses two bytes isn't one run. |
| `reject_dead_wire` | `false` | If it's true, the receiver rejects the frames of a [dead wire](#dead-wires). It also helps with other [wiring faults](#wiring-faults), so use it unless you have to match a device that doesn't. |
| `detect_bits` | `burst_bits` | One burst that's too long to mend is always rejected, up to this length. It can be from `burst_bits` to `64 - burst_bits`. |
| `polynomials` | `none` | It lets you name the [polynomials](#the-two-polynomials), which the package otherwise chooses. |

A frame has at least `2 * burst_bits + detect_bits - 1` check bits. Where two fans often hit one frame, they're better spent on `burst_bits` than on `detect_bits`. `Code.new(128, 12)` and `Code.new(128, 8, detect_bits: 20)` both have 35 check bits. In a simulation with two bursts of 1 to 8 bits in each frame, the first gave a wrong frame about 1 time in 2,100, and the second 1 in 360.

A code tells you its `frame_bits()`, `frame_bytes()`, `data_bits()`, `data_bytes()`, `check_bits()`, `burst_bits()`, `detect_bits()` and `polynomials()`.

### Two questions to ask of a code
- `code.rejects_inverted()` says whether every sealed frame is rejected when all of its bits are flipped, as they are by a swapped pair of wires.
- `code.rejects_bit_slip()` says whether every sealed frame is rejected when it's read one bit late or one bit early, whichever bit fills the gap.

Both go by the wire's bit order, and are about frames with no other damage. Any error counts as a rejection, even `:dead_wire`. Ask the receiver's code, since one that mends less may reject more.

If an answer is false, try longer designed bursts as well as other sizes of data, and ask again. A little more data often won't do for short bursts. With `Code.for_data(size, 4, reject_dead_wire: true)`, only 62 of the sizes from 1 to 256 answer both questions with true, and the next such size can be 52 bytes away. For bursts of 1 bit none of those sizes does, for 8 bits 216 do, and for 12 bits they all do.

### The two polynomials
A Fire code divides the frame by two polynomials. The first is x^c + 1, which is called a *ring* of c bits, since its remainder goes round in a register of that length. The second is called the *field*, and has to be irreducible, which means that it has no factors. Together they set the longest frame that the code can protect.

The package chooses a ring of `burst_bits + detect_bits - 1` bits, and the lowest primitive field polynomial of the least degree, from `burst_bits` up, that covers the frame.

Your own ring can have from that many bits to 63. Your own field can have a degree from `burst_bits` to 32, and needn't be primitive. GSM's (x^23 + 1)(x^17 + x^3 + 1) is written `Polynomials { ring_bits: 23, field: 0x2_0009 }`. A ring of c bits detects bursts of up to `c - burst_bits + 1`, so `code.detect_bits()` may be more than you asked for.

`reject_dead_wire` costs no data bits, except that a ring of 1 bit then covers a frame one bit shorter. So `Code.new(127, 1)` takes 9 check bits with it, and 8 without.

### Matching the other end
Apart from the data, the check bits depend only on the frame's length, the polynomials, the bit order and `reject_dead_wire`. Both ends have to agree on those four. The package's choice of polynomials depends on `burst_bits` and `detect_bits`, so name the polynomials if you change either at just one end. That lets a receiver mend less and detect more, with no change to the probes that are already installed.

```stet
import shed/firecode { Code }

fn main() {
  probes = Code.new(128, 12, order: :low_first)
  receiver = Code.new(probes.frame_bits(), 4, probes.polynomials(), order: :low_first)
  Console.print("detects {receiver.detect_bits()}")  // detects 20
}
```

A device that doesn't use this package also has to make its check bits in the same way, and [NOTES.md](NOTES.md#how-the-check-bits-are-made) has the recipe. Without `reject_dead_wire`, they're the plain remainder. If a device inverts them, as GSM does, invert them yourself after `seal` and before `mend`.

## Limits
The receiver only has the bits to go by. A frame with the bits of a sealed one is clean, and one with the bits of a sealed one after a burst within the designed length is mended, whatever really happened. So each fault below can give a wrong reading with no error, and the tally may blame a fan.

### Longer bursts, and more than one
Nothing is promised for a burst beyond `code.detect_bits()`, or for two in one frame. Either can be mistaken for a short one and mended wrongly, as in any such code. A burst doesn't wrap from the end of a frame to its start.

Designing for much longer bursts makes wrong mending rarer for random noise, though one bit longer may not. Of 128-bit frames of pure noise, about 1 in 4 get through a code for bursts of 4 bits, 1 in 540 for 8 bits, and 1 in 140,000 for 12, if `detect_bits` is left out.

### Dead wires
A wire that's cut or shorted is *dead*, and reads as all zeros or all ones. Without `reject_dead_wire`, all zeros is always a clean frame, and some codes mend all ones into a reading, as `Code.new(96, 8)` does. With it, both fail with `:dead_wire`, and you can still send any data, even all zeros or all ones.

A dead wire still picks up the fans. So with the option, a frame also fails with `:dead_wire` if it can't be mended, and its bits are all alike apart from one burst of up to `burst_bits`, anywhere in the frame. That leaves three limits.
- A burst that's too long to mend can leave a sealed frame looking like a dead wire, and it then counts as one.
- Nothing is promised for a dead wire that picks up two bursts, or one that's longer than `burst_bits`, even within `code.detect_bits()`. It may be mended, or even read as clean.
- A dead wire with one short burst can have the very bits of a sealed frame with another, and is then mended into a false reading. As the table shows, that can happen to most of them if `burst_bits` is small, even in a short frame.

| Code, with `reject_dead_wire` | Dead wires with one short burst that are mended |
|-|-|
| The example | 0.6% (174 of 29,182) |
| `Code.new(2048, 8)` | 15% |
| `Code.new(279, 5)` | 39% |
| `Code.for_data(10, 4)` | 66% |
| `Code.new(270, 5)` | 92% |

### Wiring faults
Designing for longer bursts doesn't rule these out.

| Fault | The limit | What you can do |
|-|-|-|
| A swapped pair, which inverts every bit | A code rejects all such frames, or none. `Code.for_data(9, 8)` mends them all, with or without `reject_dead_wire`. With 1 to 256 bytes of data, the example lets them through at 10 sizes. | Choose a code whose `rejects_inverted()` is true. |
| A slip of one bit | Without `reject_dead_wire`, no code rejects them all, and half get through the example. With it, the example still lets some through at 30 of the data sizes from 1 to 256, and half at 54 bytes. | Use `reject_dead_wire`, and choose a code whose `rejects_bit_slip()` is true. |
| A cut partway through a frame | Without `reject_dead_wire`, an early cut reads as data of all zeros, and longer designed bursts make that likelier. A cut at a random bit gives a wrong reading 9% of the time in the example, and 20% in `Code.for_data(10, 32)`. | Use `reject_dead_wire`. It takes both of those below 1%, but promises nothing. |
| A slip of one byte | Some such frames get through, even in the example. Neither question covers this. | Find where each frame starts by other means, such as a pause on the wire. |
| Ends that differ | Even an undamaged frame can be changed. A receiver that leaves out the example's `detect_bits` does that to about 1 in 1,000. If only one end has `reject_dead_wire`, a damaged frame can be mended wrongly, even with the same polynomials. | [Match the other end](#matching-the-other-end). |

## What's proved
The compiler proves these rules for every code that setup accepts, in both bit orders, with or without `reject_dead_wire` and `detect_bits`. The numbers are those of the rules in NOTES.md.
1. Every burst within the designed length is mended. Whatever happens to one such run of a sealed frame's bits, `mend` gives back the frame that was sent, and reports that burst. A frame is clean exactly when it has the bits of a sealed one, and is mended exactly when it has the bits of a sealed one after such a burst. Neither is ever taken for a dead wire.
2. `seal` changes nothing but the check bits, and only refuses a buffer of the wrong size, which it leaves alone. What it seals reads as clean, and a clean frame is never changed, even by sealing it again.
3. When `mend` reports a burst, that burst lies wholly inside the frame and is no longer than the designed length. Only the bits that it reports were flipped, and the frame now reads as clean. That needn't be the frame that was sent, if the damage was more than rules 1 and 8 cover. A rejected frame is left as it came.
4. Setup accepts exactly the lengths and polynomials that make a Fire code, fit the package's limits and leave room for data. So it refuses a field polynomial that has factors, and a frame that's too long for its polynomials.
   - The code has the lengths, bit order and polynomials that you asked for, and detects at least the length that you asked for.
   - If setup refuses a frame's length for your own polynomials, the length that it names is accepted.
   - Left to choose, it takes a ring of `burst_bits + detect_bits - 1` bits. It has one field polynomial listed for each degree, and takes the first that covers the frame, from degree `burst_bits` up.
5. A new tally's counts are all 0. Each call of `mend` adds one, under clean, rejected or its burst's length. A rejected frame also adds one to just one of `wrong_size`, `dead_wire` and `unmendable`: the first if its size is wrong, the second if it's a dead wire as in rule 7, and otherwise the third. No other count changes, and `rejected`, `mended()` and `frames()` are always the sums of their parts.
6. No call loops forever, and nothing that arrives on the wire causes a panic. A call only panics if you give `tally.bursts` a length outside 1 to 32, or if a tally reaches 2^63 frames, which is the `panic` that `stet add` mentions. `seal`, `mend`, `rejects_inverted` and `rejects_bit_slip` never allocate.
7. With `reject_dead_wire`, the frames that fail with `:dead_wire` are exactly those that [Dead wires](#dead-wires) describes, and none does without it. So all zeros and all ones always fail, and a dead wire with one burst within the designed length either fails so or is mended. It's never tallied as unmendable, or as clean.
8. One burst that's too long to mend, but no longer than `code.detect_bits()`, is always rejected by `locate` and `mend`, wherever it falls in a sealed frame.
9. A frame from `Code.for_data` is whole bytes and holds your data, and no shorter one that `Code.new` accepts would. It's the code that `Code.new` gives for that length. No size of 1 or more is refused if some such frame holds it, and `:data_out_of_range` names just the most that any does.
10. `locate` and `mend` give the same answer for any frame: the same burst, none, or the same error.
11. Both questions are answered truly, for frames that the code sealed and that have no other damage. If `rejects_inverted()` is true, every inverted frame is rejected, and otherwise every one gets through. If `rejects_bit_slip()` is true, every frame that's read one bit late or early is rejected, and otherwise at least one gets through.

Two more things are proved of ends that have the same frame length, bit order and polynomials.
- If only one has `reject_dead_wire`, every undamaged frame is rejected, whatever bursts each was designed for.
- If both have it, or neither does, they agree on which frames are sealed. So a receiver can mend less than its sender, and the rules above hold for the receiver's own lengths.

Nothing is proved about how long a call takes, or how often damage beyond the design is mended wrongly.

The claims are on the calls in firecode.stet, and src/terms.stet says what they mean. proved.stet follows the whole trip from sender to receiver. The proofs compare the code with a plain shift register that takes one bit at a time. That's defined in src/algebra.stet and src/wire.stet, and the lemmas are in src/proofs/.

## What's only tested
- The proofs show that each listed polynomial is primitive, but not that it's the lowest such one of its degree. All 32 are compared with a search, and with SymPy's list. For every pair of lengths to mend and detect, the choice is pinned at the first and last frame length of each degree, since it's part of the wire format.
- Only tests show that the bits on the wire are those that other devices expect. The check bits are compared with plain long division and two published generators, and `:low_first` with mirrored bytes. With `reject_dead_wire`, they're compared with the recipe in NOTES.md, and with its examples, which a separate Python program gave.
- Tests check the words of some errors, which `SetupError` a refusal gives, and that the other limits that refusals name can be met.
- Tests check whether a rejection says `:not_a_burst` or `:outside_frame`.
- A test counts how many dead wires with a burst the example mends. The other shares in that table were measured once.
- Tests count the sizes that answer the two questions with true, and the cuts that give a wrong reading. The other figures for wiring faults and for noise were measured once.

The proved rules are tested too, on every burst in several small codes, on random codes, and on frames of full length up to 98 MB.

## How it works
A sealed frame is a multiple of both the ring, x^c + 1, and the field. One pass over a frame gives both remainders, and two steps then find the burst.
1. The ring's remainder is rotated in a shift register until the burst is trapped at its low end. That gives the pattern, and its position modulo c.
2. Dividing the field's remainder by that much of the answer leaves a power of x^c, whose exponent is the rest of the position. One lookup finds it in a frame of up to 64c bits, and each further 64c bits takes one multiplication and another lookup.

Two different patterns can only leave the same remainder in the ring if their lengths add up to more than c + 1. So a trap for b bits never closes on a longer burst of up to c - b + 1, and detecting those takes no further step.

With `reject_dead_wire`, a sealed frame leaves a fixed pair of remainders instead, which the receiver takes off first. A short burst always changes both remainders, so the pair is chosen to differ in just one from those of all zeros, and in just one from those of all ones. Only a frame that can't be mended is read again, to see if it's a dead wire.

Inverting adds the same remainders to every sealed frame, and what a slip adds depends only on the bits that are lost and gained at the two ends. So the two questions put those few pairs of remainders through the same two steps, and need no frame.

## Speed
These times are from bench/, on one core of an AMD EPYC. Setup takes 10 to 100 µs. Asking both questions takes 1 to 2 µs for frames of 16 or 256 bytes, and up to about a second for the longest codes. The longest frame for 32-bit bursts, 11 GB, was mended in 7 s.

| Frame | Burst | Seal | Check a clean frame | Mend |
|-|-|-|-|-|
| 16 bytes | 8 bits | 35 ns | 19 ns | 83 ns |
| 256 bytes | 16 bits | 190 ns | 165 ns | 250 ns |
| 64 KB | 32 bits | 40 µs | 40 µs | 40 µs |
