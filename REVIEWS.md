# Reviews

## 2027-01-09, at 5f01fb8
I tried these through a built caller, which isn't committed:
- 6,000 scenes of touching cubes, half of them turned, with up to 14 planes, some through their corners or nearly matching. The caps' areas matched a separate reckoning, every result was closed, the pieces matched the plain version, and so did a reused `Clipper`'s compacted result.
- 8,000 scenes of closed cubes that share one side with an open part, with shared and separate vertices, in several orders. That found bug 1.
- Nested solids, which found bug 2. Also 32,000 wedges and touching sheets, faces that lie in a slanted plane, up to 4,096 repeated, scaled and opposite planes, 1,024 planes around a ball, a small clip after a large one, and the demo.

I found no bug in an ordinary clip or in compacting, and no panic.

### Bug 1: a closed cube loses its caps when it shares just one side with open parts
**Input.** These four parts, in this order. Each face has four vertices of its own, and is divided as `add_face` in tests/solids.stet does it.
1. A sheet with the corners (0, 0, 2), (0, 0, 0), (−1, −2, 0), (−1, −2, 2).
2. A closed cube from (0, 0, 0) to (2, 2, 2), which is `seamed_box`.
3. A closed cube from (2, 0, 0) to (4, 2, 2).
4. A sheet with the corners (0, 0, 0), (0, 0, 2), (−2, −1, 2), (−2, −1, 0).

Call `clip_capped`, keeping z ≤ 1 and then y ≤ 1.

**Right answer.** Each cap has area 4 and runs from x = 0 to 4, and only the sheets give open lines. README.md says "Closed parts are capped in full, even if they touch open ones", and warns only of a closed part that "shares several sides with open ones". Here the sheets touch one side of the first cube, from (0, 0, 0) to (0, 0, 2).

**What it did.** Each cap has area 2 and runs from x = 2 to 4. The first cube gets no cap on either plane, and its cut comes back as open lines, so it's drawn hollow. Welding all equal vertices gives the same. The areas are right if the sheets change places, if both come first, or if the second cube is left out. It also happens when the open part is a single box with a face missing, which touches the cube along that side, and the triangles are shuffled: in 79 of 566 such scenes.

### Bug 2: nineteen nested solids close the hole in a pipe that's nowhere near them
**Input.** Nineteen closed cylinders around the z axis, which all face outward, with radii 1 to 19 and 256 sides each, from z = 0 to 2. In the same mesh, a pipe around (100, 0): a cylinder of radius 2 and an inside-out one of radius 1, with 32 sides each. Call `clip_capped`, keeping z ≤ 1.

**Right answer.** The pipe's hole stays open, and every cap triangle faces up, with a total area of 7,768.32. The pipe overlaps nothing (rule 11). The owner accepted that a heavy tangle is filled loop by loop, with README.md giving the limit. But that limit is solids that "cross or nest thousands of times", and covers "the holes in their caps". NOTES.md extends it to other solids' holes "as when a hundred solids nest".

**What it did.** The hole is covered twice, once each way, with no warning. The triangles' areas add up to 7,774.56, of which 3.12 faces down. With eighteen cylinders it's right. Sixty nested plain boxes do the same to a hollow box beside them, and 58 don't.

### For the owner to decide
README.md or NOTES.md names each of these gaps, except where it says otherwise.
- **A gap that's out of view can make a section vanish, with no sign of why.** Take a cube from 0 to 6 with its x = 6 face missing, and a section box from 2 to 3 on each axis. There are no triangles, caps or open lines, just as if the box were in empty space. With that face, there are six caps.
- **Planes that close in are slow and large when capped.** The plate with 10,000 holes, cut by z ≤ 1.9 − k/512 for k from 0 to 511, takes 94 s and 2.7 GB. The same planes in the opposite order take 1.3 s, and the first order without caps takes 3.4 s. README.md gives the caps' time only "for a given number of planes". 1,024 planes around a ball in a cube, and 256 around a circle on that plate, took about a second or less.
- **A slanted plane along a face cuts about half of it away.** The plate with 100 holes, turned, and cut along its top face of area 341, gets a cap of area 156 in 53 outlines. It's closed, but a viewer would show patches of the cap's color.
- **A huge triangle vanishes.** One that's 10^8 times the size of the view, and fills it, leaves no piece and no error.
- **Rounding also grows with the distance from the origin,** which README.md doesn't say. The triangle (1000000, 0, 0), (1000002, 0, 2), (1000000, 2, 0), cut by z ≤ 0.28, gets x = 1000000.25 for 1000000.28. That's the nearest 32-bit float, but it's a hundredth of the triangle's size, where README.md says a ten-millionth.
- **Compacting can leave vertices that no triangle uses.** The triangle (0, 0, 0), (0, 1, 0), (−1, 0, 0), keeping x ≥ 0, compacts to no triangles, one cut edge and its two vertices. That's the open question in NOTES.md.

## 2027-01-09, at e5eb507
This looked where the review above didn't, and its two bugs are still open. I tried these through built callers, which aren't committed:
- About 2,300 scenes of rings, plates with holes, stacked plates, wedges and pipes, with up to 60 planes through one line or one point, in both orders. Most were turned. All came back closed, but they led to bug 4.
- Open parts that share vertices with one face of a solid, which found bug 3. The README's cure, to give the solid its own vertices without seams, kept it capped in 3,000 scenes.
- Ties, and a plane against its opposite, which found bug 5.
- Cones of up to 1,024 planes, a plane for each triangle of a hull, a thousand copies of one cube, a million triangles with gaps, 200,000 loose ones, and a capped result that's clipped again.
- A separate project that adds the package, with 0, 2, 7 and 64 attributes, and edits a lent result before its next clip. The README's first example releases and so does a caller with two attributes. I stopped a release with all four sizes while it was still proving, after 400 s.

I found no panic, and no bug in compacting.

### Bug 3: a closed cube loses all its caps when one face has a flap
**Input.** `seamed_box([0; 3], [2; 3])` from tests/solids.stet, so each face has four vertices of its own. Add vertex 24 at (2, −1, 2) and vertex 25 at (2, −1, 0), and the triangles 12, 15, 24 and 12, 24, 25. They carry the face at x = 2 on past one side, as an eave does a roof, and use that face's vertices there. Call `clip_capped`, keeping z ≤ 1 and y ≤ 1.

**Right answer.** Each cap has area 2, and only the flap gives an open line. README.md says "Closed parts are capped in full, even if they touch open ones". It warns only of sharing several sides, and this shares one.

**What it did.** Both caps are empty, and the cube's whole cut comes back as open lines. Unlike bug 1, it takes just one solid and one sheet, in either order. It happened in 32 of 48 tries, with the flap on each side of each face. The caps are right if equal vertices are all welded, if the flap has its own vertices or is wound the other way, or with only the first plane.

### Bug 4: turned pipes get caps that are 35 times too large, or take two minutes and 7 GB
**Input.** k pipes around the z axis, from z = −k to k, which don't touch or overlap. Pipe j, from 1 to k, is a closed prism of radius 2j and an inside-out one of radius 2j − 1, so their flat ends cancel within the bore. Each prism has 24 corners, the first on the x axis, and its ends are fans from that corner. Turn the mesh and the planes' normals by 20° about x and then 30° about y, and round them to 32 bits. Call `clip_capped` with:
- (a) k = 17, and one plane, which keeps x ≤ 0.5 before it's turned.
- (b) k = 16, which is 2,944 triangles, and 30 planes that turn about one line. Before it's turned, plane d is `Plane.through([1, 2, 0], [cos d°, sin d°, 0])`, for d from 0 to 29.

**Right answer.** The caps' area is 1,160.6 in (a) and 1,018.4 in (b), all facing outward (rule 11), and (b) takes well under a second. The accepted limit is for solids that "cross or nest thousands of times", or for hundreds that touch along one line, and here 34 surfaces share each end. Nothing accepts the time. With just its first and last planes, which keep the same part, (b) takes 0.03 s, and without caps it takes 2 ms.

**What it did.** Both results are closed, and neither has a warning.
- (a) The triangles' areas add up to 40,303, of which 19,571 faces the wrong way. Sixteen pipes are right, and so are twenty that aren't turned. Unlike bug 2, no place is inside two solids.
- (b) It took 112 s and 7.3 GB, and gave 222,230 triangles in 14,351 outlines, with an area of 4,757. The first 5 planes take 0.3 s and are already wrong, 10 take 1.9 s, and 20 take 24 s and 2 GB.

If each pipe is one shell whose ends are rings, (b) is right and takes 2 ms, and twenty pipes are right in (a). Solids that merely touch show a milder form: a turned stack of twenty plates, which is 240 triangles, once took 2.3 s and gave 42,552 cap triangles for 60 planes through one line.

### Bug 5: opposite planes give different cuts when they halve a side
**Input.** `box([0.1, 0.1, -1], [0.7, 0.7, 1])` from tests/solids.stet. Clip it once keeping z ≤ 0, and again keeping z ≥ 0.

**Right answer.** Both cuts have the same eight points. NOTES.md says that "opposite planes give the same cut", which is the owner's reason for not nudging a plane. At z = 0.25 they do.

**What it did.** Four of the eight differ in the last bit, in the cut edges and in the caps. One half has (0.1, 0.40000001, 0) where the other has (0.1, 0.39999998, 0). Each half is closed, so this only hurts someone who splits a part down its middle and then draws the halves together, or matches their points by position as `Visible` says to.

### For the owner to decide
- **Small gaps can take away a whole section's caps,** as README.md allows. A ring of a million triangles, with one in every 101 missing, gets no cap triangles from two planes, and 44 open lines.
- **Sheets that only cross each other can get a cap.** Take the sheets from (2, 0) to (0, 0), from (0, 0) to (2, 2) and from (0, 2) to (2, 0), each from z = 0 to 2, with the cube 0..2 and a sheet from (−3, 1) to (0, 2). Keep z ≤ 1 and y ≤ 1. The sheets' cuts happen to close at (1, 1), so they're capped facing down, over half of the cube's own cap. README.md says that loops that close in the visible cut are capped, but these sheets enclose no solid.
