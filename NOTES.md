# Notes

## Open questions about the spec
- **What earns "approve for separate rooms"?** The spec doesn't say. Here the buyer may give a second, wider limit beside each limit for approval. A roll that misses a first limit, but keeps within the second ones under every required lamp, is approved for separate rooms. Where there's no second limit, any miss means a redye.
- **What are the "color weights"?** They're taken to be the observer's x, y and z weights at each wavelength. The other reading, the weights of lightness and chroma in a difference, is supplied too, in the buyer's formula.
- **Which readings are compared "across the roll"?** Every two, and not just those at the same distance along it, since any two parts of a roll can meet at a seam once it's cut.

## Rules that must always hold
1. A roll is approved only if it passes under every light that the buyer requires.
2. Opposite errors at two edges never cancel out.
3. Each failure names its exact reading position and lamp, and no failing reading goes unnamed.
4. Identical readings always have zero difference.
5. A roll that keeps within the buyer's limits is never sent for redyeing.
6. Missing or mismatched data gets no verdict: not a missing lamp, an unread edge or a table at other wavelengths.
