# Reviews

## 2027-01-08, of 1340124
**No bug found in the code.** README.md made the first two gaps below sound smaller than they are.

### What was tried
A separate project added the package with `stet add`. Its answers were compared with a Python model, which finds its own polynomials, divides one bit at a time and tries every position for a burst.
- **205,608 setups** by `Code.new` and `Code.for_data`: every pair of lengths to mend and detect, frames at the edges of their degrees, the least and greatest Int, and given polynomials that have factors or aren't primitive. Every choice, error and named limit agreed.
- **30,000 seals and 423,000 frames in 1,500 codes,** in both bit orders, with random spare bits. The damage was bursts at and just past each limit and at both ends, two bursts, noise, wrong sizes, dead wires with and without bursts, and wires that die partway. `locate`, `mend`, the bytes left behind and the tallies all agreed.
- **The largest frames** for bursts of 1, 2 and 32 bits (0.5, 0.8 and 11 GB). A bad bit in the first or last byte was mended, in 7.4 s at most, and all zeros was rejected, in 12 s at most.
- The demo, and README.md's figures for noise, two bursts and dead wires, which all held.

### Gaps for the owner to decide
The rules allow each of these, and each was seen to give a wrong reading with no error. Bytes are in hex, and are numbered from 0. "The example" is `Code.for_data(10, 8, order: :low_first, reject_dead_wire: true, detect_bits: 24)`.

1. **In some codes, most dead wires with a burst are mended into a reading.** TICKET.md asks for `:dead_wire`, and rule 1 asks for the same bits to be mended. That's the open question in NOTES.md, but the 39% that README.md gave for a frame of full length is far from the worst, and the frame needn't be long. With `Code.for_data(10, 4, reject_dead_wire: true)`, zeros with 80 at byte 0 are mended, as 3 bits at bit 68. So are 71 of the 96 frames of zeros with one bad bit. These shares count every burst within the designed length:

   | Code, with `reject_dead_wire` | Zeros mended | Ones mended | Both |
   |-|-|-|-|
   | `Code.for_data(10, 8)` | 0.2% | 2.3% | 1.2% |
   | `Code.for_data(10, 4)` | 49% | 83% | 66% |
   | `Code.new(279, 5)` | 64% | 14% | 39% |
   | `Code.new(270, 5)` | 92% | 92% | 92% |

2. **`detect_bits` promises nothing for a dead wire,** though README.md read as if it did. In the example, zeros with 42 at byte 11 and 02 at byte 12, a burst of 9 bits, are mended as 8 bits at bit 28. With `Code.for_data(3, 2, order: :low_first, reject_dead_wire: true, detect_bits: 24)`, zeros with FC at byte 6, a burst of 6, are *clean*, since that's how data of zeros is sealed.
3. **If only one end has `reject_dead_wire`, a damaged frame can get through.** Seal "bin4 6.2 C" by the example, and change byte 6 to AE, which is one bad bit. A receiver without the option mends 7 bits at bit 86, and leaves the AE in the data. 16 of the 14,591 short bursts get through like that.
4. **Without `reject_dead_wire`, a frame that's read one byte late can be clean.** That happens if it starts with 00, and so does the next. In the example without the option, 00 04 00 3E 00 3D 00 3F 00 3C DA 11 C0 11 ED is sealed, and 04 00 3E 00 3D 00 3F 00 3C DA 11 C0 11 ED 00 is clean too. Any plain cyclic code does this, but README.md doesn't mention it. With the option, the same slip was rejected.
5. **Two bursts in one frame can be mended wrongly,** as README.md says. In the example, two bursts of 1 to 8 bits gave a wrong frame about 1 time in 700.

## 2027-01-08, of 20ebc5f
**No bug found.** This review looked where the one above didn't, and left README.md's account of the proofs alone.

### What was tried
- **Earlier versions, side by side,** on 600,000 seals and frames in 3,000 codes. Against dd9709e, from before the ticket, the check bits are the same, and the only answers that changed were unmendable frames that are now `:dead_wire`, as NOTES.md says. Without the newer options, everything matches the first version, 71f000f.
- **Other builds.** A release, `--dev`, `--min`, `--no-avx512` and JavaScript gave the same answers as a plain build on 34,000 frames, and valgrind reported nothing. `stet release` passes for the package, and so does `stet prove deps` for a caller.
- **Other ways to call it:** a frame that's a slice of a larger buffer, at 17 offsets, whose neighbours were left alone; sealing twice and mending twice; and a `Code` that's a `const`, shared by threads. I also read the text of each setup error.
- **Times.** A clean frame takes as long as before the ticket, within the noise. For every burst length, a frame of 1 MB is checked, located or called dead in 0.7 to 1.2 ms. Setup for bursts of 31 bits took 97 µs, where README.md says 10 to 30, which hurts nobody.
- **Faults that aren't a fan:** swapped wires, slipped or lost bits and bytes, a wire that dies partway, two probes at once, and ends that differ in their settings.

### Gaps for the owner to decide
Each is damage beyond the design, so the rules allow it, and each was seen to give a wrong reading with no error. The first three happen far more often than README.md's figures for noise would suggest. The numbers go on from the review above, and "the example" is the same. All codes here are `:low_first`, and the shares are for random data.

6. **In some codes, a wire that inverts every bit gives a wrong reading for every frame,** as a pair that's wired the wrong way round may. `Code.for_data(9, 8, order: :low_first, reject_dead_wire: true)` seals "bin4 6.2C" to 62 69 6E 34 20 36 2E 32 43 F8 62 72. Inverted, that's mended as 6 bits at bit 30, giving the data 9D 96 91 0B D0 C9 D1 CD BC, so the tally blames a fan. All 2,000 frames that I tried were mended, and it happens without the option too. Of the data sizes from 1 to 256 bytes, 95 do this for bursts of 4 bits, 16 for 8, and none for 12. The example rejects such frames. README.md doesn't mention it.
7. **Half of the frames that are read one bit early or late get through,** without `reject_dead_wire`, even in a code for bursts of 32 bits. Unlike gap 4, this needs no 00 in the data. In the example without the option, send "bin4 6.2 C" twice, and start reading one bit late: B1 34 37 1A 10 1B 17 19 90 21 BA 2A 9A 30 5E is *clean*. The option stops that in the example, but isn't a cure for this or for gap 4:
   - With 54 bytes of data in place of the example's 10, half still get through.
   - In the example itself, seal "bin4 6.2 C" with AF for its first byte, send it twice, and read one byte late. It's mended, as 7 bits at bit 23.
8. **Without `reject_dead_wire`, a wire that's cut early in a frame is mended into a reading of all zeros,** and designing for longer bursts makes that more likely, where README.md says that it makes wrong mending rarer. In the example without the option, 62 and then fourteen 00 is mended to all zeros, as 6 bits at bit 1. A cut at a random bit gave a wrong reading 9% of the time there, and 20% in `Code.for_data(10, 32)`. With the option, none of 100,000 cuts did in either, though 51 wires that stuck at 1 did in the example.
9. **If a receiver leaves out the sender's `detect_bits`, undamaged frames can be mended wrongly.** README.md says not to, but not that the mistake can be silent. Of 100,000 frames sealed by the example, `Code.new(120, 8, order: :low_first, reject_dead_wire: true)` changed the data of 104, and rejected nearly all the rest.
