# Notes

## Open questions about the spec
- **Does "keeps its source's facing" cover a piece that's thinner than rounding?** New points are rounded to 32-bit floats, so a sliver that's a few rounding steps wide has no reliable normal. Dropping it would open a crack. So it's kept, and its corners wind as its source's do.
- **Should neighbors share a new point's index too?** The spec asks for identical bits, so each gets its own copy. Welding them would cost a hash lookup for each point.

## Rules that must always hold
1. I get all of my mesh that's inside the planes, once, and nothing that's outside them.
2. A triangle that's wholly inside comes back with exactly the vertices that I gave it.
3. No piece is turned over: it faces the way its source does.
4. No cracks open. Neighbors that are cut along a shared edge get bit-identical new points.
5. The edges along the cuts are exactly the border that clipping made, so a closed mesh gives closed outlines.
6. The pieces and their source numbers are those of the plain version, bit for bit and in the same order.
7. Bad input is refused with a reason. It never crashes my program or gives me a wrong mesh.
