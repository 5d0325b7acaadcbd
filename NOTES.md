# Notes

## Open questions about the spec
- **Does "keeps its source's facing" cover a piece that's thinner than rounding?** New points are rounded to 32-bit floats, so a sliver that's a few rounding steps wide has no reliable normal. Dropping it would open a crack. So it's kept, and its corners wind as its source's do. When a plane passes through a corner, about one piece in a hundred is such a sliver and measures as turned over.
- **Should neighbors share a new point's index too?** The spec asks for identical bits, so each gets its own copy. Welding them would cost a hash lookup for each point.
- **May a triangle that more than eight planes cross skip the shuffles?** The spec has each crossing triangle cut into one or two pieces. Done for plane after plane, that can leave millions of pieces of one triangle. So such a triangle is cut as one polygon, by the plain version too. The alternative is to refuse it.
- **Is 32-bit rounding enough for a triangle that dwarfs the view?** Its cuts can be visibly out of place, or it can vanish, with no warning (README.md has the sizes). Measuring and blending in 64 bits would mend that, but would halve each vector's lanes and change the bits of every new point.
- **Should `Plane.through`'s own point always be inside?** For a slanted plane, rounding leaves it outside about one time in eight. Nudging the plane would keep it, but then opposite normals would no longer give exactly the same cut.

## Rules that must always hold
1. I get all of my mesh that's inside the planes, once, and nothing that's outside them.
2. A triangle that's wholly inside comes back with exactly the vertices that I gave it.
3. No piece is turned over: it faces the way its source does.
4. No cracks open. Neighbors that are cut along a shared edge get bit-identical new points.
5. The edges along the cuts are exactly the border that clipping made, so a closed mesh gives closed outlines.
6. The pieces and their source numbers are those of the plain version, bit for bit and in the same order.
7. Bad input is refused with a reason. It never crashes my program or gives me a wrong mesh.
8. The result doesn't depend on the number of cores, or on what the same `Clipper` clipped before.
9. However I arrange my planes, a triangle's pieces grow no faster than their number.

## Other rules that a user would notice
- A triangle that lies in a plane is kept. One that only touches a plane from outside leaves no piece.
- If a triangle touches a plane from outside along a whole side, that side is one of the cut's edges, with that triangle as its source. Otherwise a section along the mesh's own edges would have gaps.
- The edges of a cut are trimmed by the other planes, and run the way the visible piece beside them winds.
- Every given vertex that's inside is returned, even if no visible triangle uses it. Every given position is checked, too.
- Attributes aren't checked. An infinite or NaN one is copied as it is, and spoils only that attribute of the points that are blended from it.
- Triangles with no area aren't filtered out.
- The planes' order can change how a triangle is divided, and the last bits of new points.
- A plane "crosses" a triangle, for the limit of eight, if any of its corners is outside that plane.
- `counts.discarded` is the triangles that are wholly outside one of the first 31 planes. Any other that isn't kept counts as crossing, even if nothing of it is visible.
- A `Clipper` holds on to the memory that its largest clips needed, until it's dropped.
- If the input has several faults, the first of these is reported: an incomplete triangle, its size, a plane, a position, an index. Of several planes, positions or triangles, it's the first that's named.
- A mesh is also `too_large` if cutting 512 triangles in a row needs room for more than 2^31 points, even ones that later planes would cut away. Too many points can be reported ahead of a later triangle's bad index.
