# Reviews

## 2027-01-08, of 1340124
**No bug found in the code.** README.md made the first two gaps below sound smaller than they are.

### What was tried
A separate project added the package with `stet add`. Its answers were compared with a Python model, which finds its own polynomials, divides one bit at a time and tries every position for a burst.
- **205,608 setups** by `Code.new` and `Code.for_data`: every pair of lengths to mend and detect, frames at the edges of their degrees, the least and greatest Int, and given polynomials that have factors or aren't primitive. Every choice, error and named limit agreed.
- **30,000 seals and 423,000 frames in 1,500 codes,** in both bit orders, with random spare bits. The damage was bursts at and just past each limit and at both ends, two bursts, noise, wrong sizes, dead wires with and without bursts, and wires that die partway. `locate`, `mend`, the bytes left behind and the tallies all agreed.
- **The largest frames** for bursts of 1, 2 and 32 bits (0.5, 0.8 and 11 GB). A bad bit in the first or last byte was mended, in 7.4 s at most, and all zeros was rejected, in 12 s at most.
- The demo, and README.md's figures for noise, two bursts and dead wires, which all held.

### Gaps for the owner to decide
The rules allow each of these, and each was seen to give a wrong reading with no error. Bytes are in hex, and are numbered from 0. "The example" is `Code.for_data(10, 8, order: :low_first, reject_dead_wire: true, detect_bits: 24)`.

1. **In some codes, most dead wires with a burst are mended into a reading.** TICKET.md asks for `:dead_wire`, and rule 1 asks for the same bits to be mended. That's the open question in NOTES.md, but the 39% that README.md gave for a frame of full length is far from the worst, and the frame needn't be long. With `Code.for_data(10, 4, reject_dead_wire: true)`, zeros with 80 at byte 0 are mended, as 3 bits at bit 68. So are 71 of the 96 frames of zeros with one bad bit. These shares count every burst within the designed length:

   | Code, with `reject_dead_wire` | Zeros mended | Ones mended | Both |
   |-|-|-|-|
   | `Code.for_data(10, 8)` | 0.2% | 2.3% | 1.2% |
   | `Code.for_data(10, 4)` | 49% | 83% | 66% |
   | `Code.new(279, 5)` | 64% | 14% | 39% |
   | `Code.new(270, 5)` | 92% | 92% | 92% |

2. **`detect_bits` promises nothing for a dead wire,** though README.md read as if it did. In the example, zeros with 42 at byte 11 and 02 at byte 12, a burst of 9 bits, are mended as 8 bits at bit 28. With `Code.for_data(3, 2, order: :low_first, reject_dead_wire: true, detect_bits: 24)`, zeros with FC at byte 6, a burst of 6, are *clean*, since that's how data of zeros is sealed.
3. **If only one end has `reject_dead_wire`, a damaged frame can get through.** Seal "bin4 6.2 C" by the example, and change byte 6 to AE, which is one bad bit. A receiver without the option mends 7 bits at bit 86, and leaves the AE in the data. 16 of the 14,591 short bursts get through like that.
4. **Without `reject_dead_wire`, a frame that's read one byte late can be clean.** That happens if it starts with 00, and so does the next. In the example without the option, 00 04 00 3E 00 3D 00 3F 00 3C DA 11 C0 11 ED is sealed, and 04 00 3E 00 3D 00 3F 00 3C DA 11 C0 11 ED 00 is clean too. Any plain cyclic code does this, but README.md doesn't mention it. With the option, the same slip was rejected.
5. **Two bursts in one frame can be mended wrongly,** as README.md says. In the example, two bursts of 1 to 8 bits gave a wrong frame about 1 time in 700.
