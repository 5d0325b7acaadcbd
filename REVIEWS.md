# Reviews

## 2027-01-09, at 5f01fb8
I tried these through a built caller, which isn't committed:
- 6,000 scenes of touching cubes, half of them turned, with up to 14 planes, some through their corners or nearly matching. The caps' areas matched a separate reckoning, every result was closed, the pieces matched the plain version, and so did a reused `Clipper`'s compacted result.
- 8,000 scenes of closed cubes that share one side with an open part, with shared and separate vertices, in several orders. That found bug 1.
- Nested solids, which found bug 2. Also 32,000 wedges and touching sheets, faces that lie in a slanted plane, up to 4,096 repeated, scaled and opposite planes, 1,024 planes around a ball, a small clip after a large one, and the demo.

I found no bug in an ordinary clip or in compacting, and no panic.

### Bug 1: a closed cube loses its caps when it shares just one side with open parts
**Input.** These four parts, in this order. Each face has four vertices of its own, and is divided as `add_face` in tests/solids.stet does it.
1. A sheet with the corners (0, 0, 2), (0, 0, 0), (−1, −2, 0), (−1, −2, 2).
2. A closed cube from (0, 0, 0) to (2, 2, 2), which is `seamed_box`.
3. A closed cube from (2, 0, 0) to (4, 2, 2).
4. A sheet with the corners (0, 0, 0), (0, 0, 2), (−2, −1, 2), (−2, −1, 0).

Call `clip_capped`, keeping z ≤ 1 and then y ≤ 1.

**Right answer.** Each cap has area 4 and runs from x = 0 to 4, and only the sheets give open lines. README.md says "Closed parts are capped in full, even if they touch open ones", and warns only of a closed part that "shares several sides with open ones". Here the sheets touch one side of the first cube, from (0, 0, 0) to (0, 0, 2).

**What it did.** Each cap has area 2 and runs from x = 2 to 4. The first cube gets no cap on either plane, and its cut comes back as open lines, so it's drawn hollow. Welding all equal vertices gives the same. The areas are right if the sheets change places, if both come first, or if the second cube is left out. It also happens when the open part is a single box with a face missing, which touches the cube along that side, and the triangles are shuffled: in 79 of 566 such scenes.

### Bug 2: nineteen nested solids close the hole in a pipe that's nowhere near them
**Input.** Nineteen closed cylinders around the z axis, which all face outward, with radii 1 to 19 and 256 sides each, from z = 0 to 2. In the same mesh, a pipe around (100, 0): a cylinder of radius 2 and an inside-out one of radius 1, with 32 sides each. Call `clip_capped`, keeping z ≤ 1.

**Right answer.** The pipe's hole stays open, and every cap triangle faces up, with a total area of 7,768.32. The pipe overlaps nothing (rule 11). The owner accepted that a heavy tangle is filled loop by loop, with README.md giving the limit. But that limit is solids that "cross or nest thousands of times", and covers "the holes in their caps". NOTES.md extends it to other solids' holes "as when a hundred solids nest".

**What it did.** The hole is covered twice, once each way, with no warning. The triangles' areas add up to 7,774.56, of which 3.12 faces down. With eighteen cylinders it's right. Sixty nested plain boxes do the same to a hollow box beside them, and 58 don't.

### For the owner to decide
README.md or NOTES.md names each of these gaps, except where it says otherwise.
- **A gap that's out of view can make a section vanish, with no sign of why.** Take a cube from 0 to 6 with its x = 6 face missing, and a section box from 2 to 3 on each axis. There are no triangles, caps or open lines, just as if the box were in empty space. With that face, there are six caps.
- **Planes that close in are slow and large when capped.** The plate with 10,000 holes, cut by z ≤ 1.9 − k/512 for k from 0 to 511, takes 94 s and 2.7 GB. The same planes in the opposite order take 1.3 s, and the first order without caps takes 3.4 s. README.md gives the caps' time only "for a given number of planes". 1,024 planes around a ball in a cube, and 256 around a circle on that plate, took about a second or less.
- **A slanted plane along a face cuts about half of it away.** The plate with 100 holes, turned, and cut along its top face of area 341, gets a cap of area 156 in 53 outlines. It's closed, but a viewer would show patches of the cap's color.
- **A huge triangle vanishes.** One that's 10^8 times the size of the view, and fills it, leaves no piece and no error.
- **Rounding also grows with the distance from the origin,** which README.md doesn't say. The triangle (1000000, 0, 0), (1000002, 0, 2), (1000000, 2, 0), cut by z ≤ 0.28, gets x = 1000000.25 for 1000000.28. That's the nearest 32-bit float, but it's a hundredth of the triangle's size, where README.md says a ten-millionth.
- **Compacting can leave vertices that no triangle uses.** The triangle (0, 0, 0), (0, 1, 0), (−1, 0, 0), keeping x ≥ 0, compacts to no triangles, one cut edge and its two vertices. That's the open question in NOTES.md.
