# Notes

## Open questions about the spec
None.

## Rules that must always hold
1. A frame with the bits of a sealed one is clean. After one burst that's no longer than I designed for, it's always mended, wherever the burst falls, even in the check bits. That holds whatever the data, and whatever really happened on the wire, so neither frame is ever taken for a dead wire.
2. A frame that arrives undamaged is never changed, and adding the check bits never changes my data.
3. A correction that falls outside my frame, even partly, is rejected, and a rejected frame is left as it came.
4. I can't set up a code that breaks rule 1: a frame that's too long for its polynomials is refused, and so are polynomials that aren't a Fire code for my burst length.
5. The tally counts each frame once: a mended one under the length of its burst, and a rejected one under its true reason.
6. Nothing that arrives on the wire can crash or hang the receiver.
7. When I ask for dead wires to be rejected, all zeros and all ones never come back as a clean or a mended frame, and a dead wire that picked up a single burst within the designed length is never tallied as unmendable.
8. One burst that's too long to mend, but within the length that the code detects, never comes back as a clean or a mended frame, wherever it falls.
9. A frame sized for my data holds it, and no shorter frame of whole bytes would.
10. `locate` and `mend` always give the same answer for the same frame.
11. When a code says that it rejects inverted frames, or slipped ones, none ever comes back as a clean or a mended frame. When it says that it doesn't, some such frame really does get through.

## Other rules
README.md gives most of them. These are the rest.
- `:burst_out_of_range` is checked first, and `:detect_out_of_range` straight after it.
- Polynomials whose check bits fill their longest frame are refused as `:no_room_for_data`. `Code.for_data` gives that refusal before it looks at the size of the data.
- If the polynomials have room for a bit of data, but not for a byte in a frame of whole bytes, `Code.for_data` fails with `:data_out_of_range(0)`.
- A refusal that blames the frame's length names the nearest length that's accepted. That allows for the shorter frame that a ring of 1 bit covers with `reject_dead_wire`.
- A correction that would wrap from the end of a frame to its start counts as falling outside the frame.
- A frame that's read one bit late loses its first bit, and either bit may follow its last. One that's read early loses its last, and either bit may come first.

### How the check bits are made
This is the wire format, so it can never change. Polynomials are over GF(2), and in hex, bit i is the coefficient of x^i. A frame of n bits is a polynomial whose first bit on the wire is the coefficient of x^(n - 1). The ring is x^c + 1, the field is p, of degree m, and the check bits are the frame's last c + m.

Without `reject_dead_wire`, the check bits are the plain remainder: set them to 0, and divide the frame by (x^c + 1)p. With it, they're that remainder XOR a constant K, which depends only on n, c and p:
- Divide the frame of n ones by x^c + 1, which leaves A, and by p, which leaves B.
- Take R and F from the first row that fits.

  | A | B | R | F |
  |-|-|-|-|
  | 0 | 1 | 0 | x |
  | 0 | any | 0 | 1 |
  | 1 | 0 | x | 0 |
  | any | 0 | 1 | 0 |
  | any | any | A | 0 |

- K is the one polynomial of degree below c + m that leaves R when it's divided by x^c + 1, and F when it's divided by p. So K = R + (x^c + 1)Q, where Q is (R + F)(x^c + 1)^(2^m - 2) modulo p.

Data of all zeros has K for its check bits. Here's a code for each row, to check another sender by:

| n | c | p | A | B | K |
|-|-|-|-|-|-|
| 8 | 4 | 0xB | 0 | 1 | 0x33 |
| 120 | 15 | 0x11D | 0 | 0x16 | 0x45008A |
| 21 | 5 | 0xB | 1 | 0 | 0xC4 |
| 35 | 5 | 0xB | 0x1F | 0 | 0x62 |
| 96 | 15 | 0x11D | 0x3F | 0x48 | 0x368052 |
