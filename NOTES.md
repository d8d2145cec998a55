# Notes

## Open questions about the spec
- **Does a frame's length include its check bits?** Here it does. It's counted in bits, as a burst is.
- **Who chooses the polynomials?** The package does, unless the caller names them to match an existing device. Either way, a frame that's too long for them is refused.
- **How long is "a short run"?** Up to 32 bits, so that each remainder fits in one machine word.

## Rules that must always hold
1. One burst that's no longer than I designed for is always mended, wherever it falls, even in the check bits.
2. A frame that arrives undamaged is never changed, and adding the check bits never changes my data.
3. A correction that falls outside my frame, even partly, is rejected, and a rejected frame is left as it came.
4. I can't set up a code that breaks rule 1: a frame that's too long for its polynomials is refused, and so are polynomials that aren't a Fire code for my burst length.
5. The tally counts each frame once, and a mended one under the length of its burst.
6. Nothing that arrives on the wire can crash or hang the receiver.
