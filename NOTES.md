# Notes

## Rules that must always hold
1. I get all of my mesh that's inside the planes, once, and nothing that's outside them.
2. A triangle that's wholly inside comes back with exactly the vertices that I gave it.
3. No piece is turned over: its corners are in the order that its source's are.
4. No cracks open. Neighbors that are cut along a shared edge get bit-identical new points. So do a plane and its exact opposite, with the same attributes, where they pass between an edge's ends.
5. The edges along the cuts are exactly the border that clipping made, so a closed mesh gives closed outlines.
6. The pieces and their source numbers are those of the plain version, bit for bit and in the same order.
7. Bad input is refused with a reason. It never crashes my program or gives me a wrong mesh.
8. The result doesn't depend on the number of cores, or on what the same `Clipper` clipped before.
9. However I arrange my planes, a triangle's pieces grow no faster than their number.
10. A closed mesh comes back closed. The visible triangles and the caps together have no crack, and no corner that stops partway along a neighbor's side, however the planes lie and the numbers round.
11. A closed part is capped in full, even if it shares one side with open parts, whatever its seams, its closed neighbors and the triangles' order. If it overlaps no other, its cut face is covered once, with its holes open, whatever else is in the mesh. Caps cover nothing but cut faces.
12. Asking for caps never changes the visible mesh, its sources or its cut edges.
13. A gap in my mesh is never bridged by a guess.
14. The time that caps take doesn't grow with the square of the cut's size.
15. After compacting, every visible triangle has the same three corners, bit for bit and in the same order, and the same source. Compacting again changes nothing.

The rules about coverage hold to within the rounding that README.md gives, which stays at 32 bits. Rule 11 also gives way to README.md's limits on heavy tangles, on the loops that close in open parts' cuts, and on closed parts that share several sides with open ones.

## Other rules that a user would notice
**Clipping**
- A triangle that only touches a plane from outside leaves no piece. If it touches along a whole side, that side is one of the cut's edges, with that triangle as its source. Otherwise a section along the mesh's own edges would have gaps.
- The edges of a cut are trimmed by the other planes, and run the way the visible piece beside them winds.
- Attributes aren't checked. An infinite or NaN one is copied as it is, and spoils only that attribute of the points that are blended from it.
- Triangles with no area aren't filtered out, and compacting counts them as using their corners. Slivers thinner than rounding stay too, whatever their measured normal.
- Neighbors keep their own copies of a new point.
- `Plane.through` isn't nudged to keep its own point inside, since opposite planes would then give different cuts.
- The planes' order can change how a triangle is divided, and the last bits of new points.
- A plane "crosses" a triangle, for the limit of eight, if any of its corners is outside that plane.
- `counts.discarded` is the triangles that are wholly outside one of the first 31 planes. Any other that isn't kept counts as crossing, even if nothing of it is visible.
- A `Clipper` holds on to the memory that its largest clips needed, until it's dropped.

**Refusals**
- Every given position is checked, and a capped clip checks every w, even if no triangle uses that vertex.
- If the input has several faults, the first of these is reported: an incomplete triangle, its size, a plane, a position, an index, and for a capped clip a w that isn't 1. Of several planes, positions or triangles, it's the first that's named.
- A mesh is also `too_large` if cutting 512 triangles in a row needs room for more than 2^31 points, even ones that later planes would cut away, or if one cap would have more than 2^31 positions. Too many points can be reported ahead of a later triangle's bad index.
- If a result has been edited to name several vertices that aren't there, compacting reports the first in its indices, and then the first in its cuts.

**Caps**
- Positions are equal if their numbers are, so 0 and -0 are the same.
- If a plane is given again, or its exact opposite is, the first entry keeps its whole cap. A repeat gets only slivers, and an opposite gets the cap that faces the other way.
- If a plane leaves only a sliver of an earlier one's cap, and they're within about 14° of each other, the sliver moves to the later plane's cap.
- An outline never passes through a point twice. Where a cap's border touches itself, it's divided into separate outlines.
- A cap may have points that aren't on its outlines, where solids overlap or rounding makes its border cross itself.
- In a heavy tangle of solids, each outline is filled by itself, with the holes that seem to be in it. A hole that crosses its outline is covered backward where it sticks out. An outline that crosses itself too often is filled as a fan, some of which faces backward.
- Triangles of open parts that close a surface by their positions count as a closed part, whichever vertices they use.
