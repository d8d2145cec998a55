# Notes

## Open questions about the spec
None.

## Rules that must always hold
1. A frame with the bits of a sealed one is clean. After one burst that's no longer than I designed for, it's always mended, wherever the burst falls, even in the check bits. That holds whatever the data, and whatever really happened on the wire, so neither frame is ever taken for a dead wire.
2. A frame that arrives undamaged is never changed, and adding the check bits never changes my data.
3. A correction that falls outside my frame, even partly, is rejected, and a rejected frame is left as it came.
4. I can't set up a code that breaks rule 1: a frame that's too long for its polynomials is refused, and so are polynomials that aren't a Fire code for my burst length.
5. The tally counts each frame once: a mended one under the length of its burst, and a rejected one under its true reason.
6. Nothing that arrives on the wire can crash or hang the receiver.
7. When I ask for dead wires to be rejected, all zeros and all ones never come back as a clean or a mended frame, and a dead wire that picked up a single burst within the designed length is never tallied as unmendable.
8. One burst that's too long to mend, but within the length that the code detects, never comes back as a clean or a mended frame, wherever it falls.
9. A frame sized for my data holds it, and no shorter frame of whole bytes would.
10. `locate` and `mend` always give the same answer for the same frame.
11. When a code says that it rejects inverted frames, or slipped ones, none ever comes back as a clean or a mended frame. When it says that it doesn't, some such frame really does get through.

## Other rules
- A frame's length includes its check bits. It's counted in bits, as a burst is.
- A designed burst is one that's to be mended. Its length b is up to 32 bits, and the length d to detect is from b to 64 - b, so that each remainder fits in one machine word. Left out, d is b.
- `:burst_out_of_range` is checked first, and `:detect_out_of_range` straight after it.
- A code with a ring of c bits detects c - b + 1. With a caller's own polynomials, that may be more than d.
- The package chooses the polynomials, unless the caller names them. Either way, a frame that's too long for them is refused.
- The package chooses x^(b + d - 1) + 1, and the lowest primitive polynomial of the least degree, from b up, that covers the frame. Both ends choose separately, so that choice is part of the wire format.
- A caller's own polynomials can have a ring of b + d - 1 to 63 bits and a field of degree b to 32. The field's needn't be primitive.
- A frame with no room for a data bit is refused at setup. So are polynomials whose check bits fill their longest frame, as `:no_room_for_data`.
- A refusal that blames the frame's length names the nearest length that's accepted.
- `Code.for_data` gives the refusals that don't blame the frame's length first, and `:no_room_for_data` is one of those. Polynomials with room for a bit of data, but not for a byte in a frame of whole bytes, fail with `:data_out_of_range(0)`.
- A frame needn't be whole bytes. The spare bits of its last byte are ignored, and left alone.
- A burst's length runs from its first bad bit to its last, and the bits between may be good.
- A burst that wraps from the end of a frame to its start falls outside the frame.
- A rejected frame is tallied under `wrong_size`, `dead_wire`, or `unmendable` for the other two errors. `rejected` is their sum.
- With `reject_dead_wire`, a frame fails with `:dead_wire` just if it can't be mended, and its bits are all 0 or all 1 apart from at most one burst of up to b bits, whatever d is. Its spare bits are ignored, and `:wrong_size` comes first. A burst that's too long to mend can leave such a frame, which then counts as a dead wire.
- A dead wire's burst is measured as any other is, in the wire's bit order. It can fall in the check bits, but doesn't wrap from the end to the start.
- If only one end has `reject_dead_wire`, and their polynomials are the same, every undamaged frame is rejected, even if they were designed for different bursts.
- `reject_dead_wire` costs no data bits. With it, a ring of 1 bit covers a frame one bit shorter, and the package's choice and the lengths that refusals name follow that limit.
- An inverted frame is a sealed one with all of its bits flipped. A slipped one is read one bit late or one bit early. Late, its first bit is lost, and either bit may follow its last. Early, either bit may come first, and its last is lost.
- `rejects_inverted` and `rejects_bit_slip` go by the wire's bit order, ignore spare bits, and are about frames with no other damage. Any error counts as a rejection, even `:dead_wire`.

### How the check bits are made
This is the wire format, so it can never change. Polynomials are over GF(2), and in hex, bit i is the coefficient of x^i. A frame of n bits is a polynomial whose first bit on the wire is the coefficient of x^(n - 1). The ring is x^c + 1, the field is p, of degree m, and the check bits are the frame's last c + m.

Without `reject_dead_wire`, the check bits are the plain remainder: set them to 0, and divide the frame by (x^c + 1)p. With it, they're that remainder XOR a constant K, which depends only on n, c and p:
- Divide the frame of n ones by x^c + 1, which leaves A, and by p, which leaves B.
- Take R and F from the first row that fits.

  | A | B | R | F |
  |-|-|-|-|
  | 0 | 1 | 0 | x |
  | 0 | any | 0 | 1 |
  | 1 | 0 | x | 0 |
  | any | 0 | 1 | 0 |
  | any | any | A | 0 |

- K is the one polynomial of degree below c + m that leaves R when it's divided by x^c + 1, and F when it's divided by p. So K = R + (x^c + 1)Q, where Q is (R + F)(x^c + 1)^(2^m - 2) modulo p.

Data of all zeros has K for its check bits. Here's a code for each row, to check another sender by:

| n | c | p | A | B | K |
|-|-|-|-|-|-|
| 8 | 4 | 0xB | 0 | 1 | 0x33 |
| 120 | 15 | 0x11D | 0 | 0x16 | 0x45008A |
| 21 | 5 | 0xB | 1 | 0 | 0xC4 |
| 35 | 5 | 0xB | 0x1F | 0 | 0x62 |
| 96 | 15 | 0x11D | 0x3F | 0x48 | 0x368052 |
