# Notes

## Open questions about the spec
- **Does a frame's length include its check bits?** Here it does. It's counted in bits, as a burst is.
- **Who chooses the polynomials?** The package does, unless the caller names them to match an existing device. Either way, a frame that's too long for them is refused.
- **How long is "a short run"?** Up to 32 bits, so that each remainder fits in one machine word.
- **Should a dead wire be rejected?** Here it isn't: all zeros is a valid frame, and some codes mend all ones into one. Adding a constant to the check bits could reject both, but would change the wire format.
- **Is there an existing device to match?** Only its polynomials and bit order can be set. One that inverts its check bits, or starts its register at ones, would need another option.
- **Does it matter why a frame was rejected?** Here `:outside_frame` means that a pattern was trapped and no place in the frame fits it, even if no place outside would either. Telling those apart would take more arithmetic for each such frame.

## Rules that must always hold
1. One burst that's no longer than I designed for is always mended, wherever it falls, even in the check bits.
2. A frame that arrives undamaged is never changed, and adding the check bits never changes my data.
3. A correction that falls outside my frame, even partly, is rejected, and a rejected frame is left as it came.
4. I can't set up a code that breaks rule 1: a frame that's too long for its polynomials is refused, and so are polynomials that aren't a Fire code for my burst length.
5. The tally counts each frame once, and a mended one under the length of its burst.
6. Nothing that arrives on the wire can crash or hang the receiver.

## Other rules
- The package chooses x^(2b - 1) + 1 for bursts of b bits, and the lowest primitive polynomial of the least degree that covers the frame. Both ends choose separately, so that choice is part of the wire format.
- A caller's own polynomials can have a ring of up to 63 bits and a field of degree up to 32. The field's needn't be primitive.
- A frame with no room for a data bit is refused at setup. So are polynomials whose check bits fill their longest frame, as `:no_room_for_data`.
- A refusal that blames the frame's length names the nearest length that's accepted.
- A frame needn't be whole bytes. The spare bits of its last byte are ignored, and left alone.
- A burst's length runs from its first bad bit to its last, and the bits between may be good.
- A burst that wraps from the end of a frame to its start falls outside the frame.
- A frame of the wrong size is tallied as rejected.
