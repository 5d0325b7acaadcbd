# clipper
This Stet package trims triangle meshes against planes. It's for renderers, which trim a scene to the six planes around a view, and for section viewers, which cut a model open. You get back the visible mesh, the source of each of its triangles, and the new edges along each cut. It can also close a cut solid with caps and outlines.

It's proved that an ordinary clip never crashes, refuses bad input, and returns the triangles that are wholly inside exactly as they were. What's left of a triangle that's cut, and what's in a cap, are only tested. [The last section](#whats-proved-and-whats-tested) has the details.

## Clipping a mesh
Create a project, and add this package to it:

    stet new section tool empty
    cd section
    stet add PATH/TO/THIS/FOLDER geometry/clipper

Put this program in src/main.stet, and run it with `stet run`. It cuts one corner off a triangle, and the comments show what it prints.

```stet
import geometry/clipper { Plane, Vertex }

fn main() {
  // Each vertex has a position and, here, three attributes for its color.
  vertices = [
    Vertex<3> { position: [-1.0, 0.0, 0.0, 1.0], attributes: [1.0, 0.0, 0.0] },
    Vertex<3> { position: [1.0, 0.0, 0.0, 1.0], attributes: [0.0, 1.0, 0.0] },
    Vertex<3> { position: [1.0, 2.0, 0.0, 1.0], attributes: [0.0, 0.0, 1.0] },
  ]

  // The normal points to the side that's kept, which is x >= 0.
  plane = Plane.through([0.0, 0.0, 0.0], [1.0, 0.0, 0.0])
  visible = clipper.clip(vertices, [0, 1, 2], [plane])

  Console.print("{visible.indices}")  // [2, 0, 1, 2, 1, 3]
  Console.print("{visible.sources}")  // [0, 0]
  for edge in visible.cuts[0] {
    from = visible.vertices[Int(edge.from)]
    Console.print("{from.position} {from.attributes}")  // [0, 1, 0, 1] [0.5, 0, 0.5]
  }
}
```

| Call | What it does |
|-|-|
| `clip(vertices, indices, planes)` | It returns the `Visible` part of a mesh. Each three indices name a triangle. |
| `clip_capped(vertices, indices, planes)` | It returns that as `visible`, and one of `caps` for each plane. |
| `Clipper<n>.new()` | It makes a clipper, whose own `clip` and `clip_capped` reuse its memory and lend you the result. Keep one if you clip in every frame. |
| `visible.compact()` | It leaves out the vertices of a result that nothing draws. |
| `view_planes(:zero_to_one)`, or `:minus_one_to_one` | It returns the six planes of a view, for positions in clip space, before they're divided by w. |
| `Plane.through(point, normal)` | It returns a plane for ordinary positions, whose w is 1. |

A `Visible` has `vertices`, `indices`, `sources` (one for each triangle), `cuts` (a list of edges for each plane) and `counts` of the kept, discarded and crossing triangles. Triangles stay in their sources' order, so blending still works. You can give any number of planes.

A point on a plane is inside it, so a triangle that lies in a plane is kept. New points are on their plane to within rounding, and their attributes are blended linearly. A plane and its exact opposite give the same new points, bit for bit, so a part's two halves can be joined by position.

A clip fails with a `Problem` if an index is out of range, the last triangle is incomplete, a plane, a position or the distance between them isn't finite, or there are more than 2^31 vertices or triangles, counting the points that cuts make.

## Capping a cut solid
This program cuts the top off a pyramid, and prints the cap that closes it.

```stet
import geometry/clipper { Plane, Vertex }

fn main() {
  // These vertices have no attributes. For caps, every w has to be 1.
  corners: List<[F32; 4]> = [[0, 0, 0, 1], [2, 0, 0, 1], [0, 2, 0, 1], [0, 0, 2, 1]]
  vertices = corners.map(position => Vertex<0> { position, attributes: [] })

  // The four faces wind counterclockwise as seen from outside.
  indices: List<u32> = [0, 2, 1, 0, 1, 3, 1, 2, 3, 2, 0, 3]

  // This keeps z <= 1.
  plane = Plane.through([0.0, 0.0, 1.0], [0.0, 0.0, -1.0])
  capped = clipper.clip_capped(vertices, indices, [plane])

  cap = capped.caps[0]
  Console.print("{capped.visible.sources.size} and {cap.indices.size / 3}")  // 7 and 1
  for outline in cap.outlines {
    points = outline.map(at => cap.positions[Int(at)])
    Console.print("{points}")  // [[1, 0, 1, 1], [0, 1, 1, 1], [0, 0, 1, 1]]
  }
}
```

A plane's `Cap` covers the part of it that's inside the other planes and had solid just beyond it. Holes stay open, and islands in them are filled.

- `positions` has each of the cap's positions once, as `[x, y, z, 1]`. A cap has no attributes.
- `indices` has three for each triangle. They wind as the mesh does, whichever way that is.
- `outlines` has the cap's border, with the creases where caps meet, as loops of indexes. A loop's last point is joined to its first. They run as the cap winds, so a hole's runs the other way.
- `open_lines` has what's left of the cut where it doesn't close, as lists of positions in order. They run as outlines do.

Corners with equal positions count as one, and a mesh is closed if each side is run as often one way as the other. **A closed mesh comes back closed,** with no open lines: each side of a visible triangle or a cap has an opposite with the same two ends. After an ordinary clip's refusals, the first vertex whose w isn't 1 is refused as `bad_w`.

- The planes' order changes only how caps are divided, and rounding. A plane that's given twice is capped once in all.
- A face that lies in a plane is kept, and is capped from behind if its solid is cut away. A solid that only touches a plane at a point or along a line gets no cap.
- Solids that touch may have joined or separate outlines. Where solids overlap, their caps do too.
- A solid that overlaps no other is covered once, with its holes open, whatever else is in the mesh, apart from [the limits below](#limits). It may be made of shells whose faces cancel, as a pipe is of a prism and an inside-out one.
- A cap may have slivers no thicker than rounding, facing either way, which close it where outlines touch or cross.
- Closed parts are capped in full, even if they touch open ones. A gap that no plane passes through makes no difference.

demo/main.stet is a small section viewer, which slices a colored ring and draws it with its caps. Run it from this package's folder:

    stet build demo/main.stet -o tmp/demo && tmp/demo > tmp/ring.svg

## Compacting a result
A clip returns every given vertex that's inside, whether or not a visible triangle uses it. If a thousand cubes share one list of vertices, one cut cube comes back with 4,016. Compacting leaves the 20 that it needs.

```stet
import geometry/clipper { Clipper, Plane, Vertex }

fn main() {
  // No triangle uses the first vertex.
  corners: List<[F32; 4]> = [[9, 9, 0, 1], [-1, 0, 0, 1], [1, 0, 0, 1], [1, 2, 0, 1]]
  vertices = corners.map(position => Vertex<0> { position, attributes: [] })
  plane = Plane.through([0.0, 0.0, 0.0], [1.0, 0.0, 0.0])

  var visible = clipper.clip(vertices, [1, 2, 3], [plane])
  Console.print("{visible.vertices.size}")  // 5
  visible.compact()
  Console.print("{visible.vertices.size}")  // 4

  // With `edit`, a lent result is compacted where it is. That doesn't affect the next clip.
  var reused = Clipper<0>.new()
  edit lent = reused.clip(vertices, [1, 2, 3], [plane])
  lent.compact()
  Console.print("{lent.indices}")  // [2, 0, 1, 2, 1, 3]
}
```

For a capped clip, call `capped.visible.compact()`. The vertices that are left keep their order and their bits, and equal ones aren't merged. The indices and the ends of the cut edges are renumbered to match. The triangles' order, their sources, the counts and any caps stay as they were.

- **A vertex that a cut edge ends at is kept, even if no triangle uses it,** so outlines stay whole. That can happen where a triangle touches a plane from outside along a side, and where one cut runs into another.
- It takes time in proportion to the result's size, on one core: about 2 microseconds for that cube, and 5 ms for 1.7 million vertices.
- It works in place, and the list of vertices keeps its room. Each call allocates four bytes for each vertex until it returns, even for a `Clipper`'s result.
- If you've edited a result so that it names a vertex that isn't there, it fails with `MissingVertex`, and changes nothing.

## Limits
### Rounding
Everything is rounded to 32-bit floats, in caps too.
- A new point can be off by about a ten-millionth of its source triangle's size. So divide a huge floor or sky first. One that's a million times the size of the view is cut about a tenth of the view's reach out of place, and one that's a hundred million times its size usually vanishes.
- Rounding also grows with the distance from the origin, however small the triangle is. A new point that belongs at x = 1,000,000.28 gets 1,000,000.25, which is the nearest 32-bit float. So move a distant model near the origin first.
- A corner where three caps meet has no source triangle, and can be off by about a ten-millionth of the solid's size.
- A plane that isn't square to an axis may pass just inside or outside the point that you gave `Plane.through`. So a face that's meant to lie in it may be partly cut away.
- If a plane is given twice, the edges of its cut may be divided between its two lists.
- A plane that nearly lies along a face magnifies rounding, by one over the sine of their angle. Where shells' faces cancel, their cuts then don't quite, and leave strips that wide which face either way. At 0.06° to the ends of 100 turned pipes, which are 400 across, the strips are 0.015 wide. A slanted plane right along those ends cuts each shell's end away in different places, so it can cover the bores in patches.

### Meshes with gaps
A gap is never bridged. If a plane passes through one, even beyond the other planes, then the part with the gap gets no creases. The loops that close in its visible cut are capped, and the rest are open lines.
- With several planes, such a part gets only open lines wherever its cut runs into another plane.
- A gap that's out of view can take a section's caps and leave no open line. A section box inside a cube that has one face missing gives nothing at all, just as if it were in empty space.
- A loop that closes is capped even if it's a hole in one that doesn't, and that cap faces the other way.
- Open sheets whose cuts happen to close get a cap, though they enclose no solid.
- A closed part that shares just one side with open ones is always told apart from them. But if it shares several, give it vertices of its own, without seams, or it may be taken for part of them.

### Heavy tangles
Where solids cross or nest very often, exact caps would take the square of the cut's size. The result is still closed, but some of a cap can be covered both ways, with no warning. These sizes are the smallest at which that's been seen:
- Solids that overlap each other in a heavy tangle may have their own holes covered. That took 18 pipes, each shifted a little from the last, so that their walls all cross.
- A solid that stands face to face with such a tangle, with the same corners, can share its outline, and then counts as part of it. That took 45 bars across 45 others.

### What's slow
- Capping with parallel planes that close in takes about the square of their number. On a plate with 900 holes, 256 of them took 1.7 s, against 0.08 s with the innermost first.
- Every call reads all of the given vertices, so clipping one shared list part by part is slow. Give each part a list of its own, or clip them all in one call.
- Your project's first `stet prove` is slow, since it proves this package's claims too. It took 85 s on the first example.

## Speed
These times are from a shared AMD EPYC with four cores, and vary with its load. AVX-512 makes little difference, since large meshes mostly wait for memory. Run the benchmarks from this package's folder.

    stet build bench/frames.stet -o tmp/frames && tmp/frames

That's a viewer with about two million triangles, which clips them mesh by mesh against a view, a section plane or a section box, and reads each result. It peaks at 157 MB, of which the scene takes about 80.

| In each frame | One core | Four cores |
|-|-:|-:|
| A smooth mesh of a million triangles | 3.0 ms | 1.6 ms |
| A thousand small parts | 1.6 ms | 1.6 ms |
| 200,000 leaves | 1.9 ms | 1.0 ms |
| 3,000 walls and floors | 0.5 ms | 0.25 ms |
| Reading the results | 0.8 ms | 0.9 ms |
| In all | 7.8 ms | 5.3 ms |

    stet build bench/main.stet -o tmp/bench && tmp/bench

That times `Clipper.clip` on a million triangles with four attributes. The function `clip` takes up to 2.4 times as long on them, since it allocates its result.

| Mesh | Planes | Crossing | One core | Four cores | The plain version |
|-|-:|-:|-:|-:|-:|
| Smooth, with shared vertices | 1 | 0.3% | 2.5 ms | 0.9 ms | 120 ms |
| The same | 6 | 0.7% | 2.7 ms | 1.1 ms | 310 ms |
| Small scattered triangles | 6 | 14% | 26 ms | 10 ms | 420 ms |
| Large scattered triangles | 6 | 92% | 146 ms | 51 ms | 1,400 ms |

A triangle that up to eight planes cross leaves at most 256 pieces, and usually a few. One that more of them cross leaves about one piece for each side of what's visible, in a time that grows with the square of their number: 1,024 planes around a circle leave 1,022 pieces and take 4 ms.

    stet build bench/caps.stet -o tmp/caps && tmp/caps

That times `Clipper.clip_capped`. For a given number of planes, it takes one more pass over the mesh, and about n log n for a cut of n edges. If a part with a gap is joined to others so that the cut alone can't tell them apart, it also sorts all of the mesh's sides. Such meshes, heavy tangles and faces that lie over each other allocate in each frame, as open lines do.

| Mesh | Planes | Cut edges | Without caps | With caps |
|-|-:|-:|-:|-:|
| A ring of a million triangles | 1 | 3,380 | 0.9 ms | 5 ms |
| A plate with 10,000 holes | 1 | 81,608 | 1.7 ms | 60 ms |
| The same | 6 | 128,000 | 2.0 ms | 110 ms |
| A ring of 20,000 triangles | 1,024 | 2,448 | 9 ms | 120 ms |
| 5,000 bars across 5,000 others | 1 | 80,000 | 1.5 ms | 700 ms |

## How it works
work.stet takes a mesh through these stages:
1. stages/bounds.stet measures the box around a small mesh. If that's wholly inside or outside, only the indices are left to check.
2. stages/marking.stet measures sixteen vertices at once against each plane, and copies those that are inside.
3. stages/sorting.stet sorts 64 triangles at once into kept, discarded and crossing groups. It can often tell from the ranges of their indices alone.
4. For each plane, stages/cutting.stet queues the pieces that have one corner outside and those that have two. One shuffle from the table in stages/piece.stet rotates a piece into its standard case, and it's cut into one or two. A triangle that more than eight planes cross would leave too many pieces that way, so stages/polygon.stet cuts it as one polygon, and divides that at the end.
5. stages/share.stet merges the kept triangles and the pieces, in their sources' order.

A mesh with thousands of vertices or triangles, or hundreds of crossing ones, is shared among the cores by std's parallel loops. The result is the same on any number of them. `STET_CORES` or your program's `cores.at_most` sets a limit. On a machine whose cores are all busy, one can be faster than several.

Caps come afterward, on one core, and caps/capper.stet takes them through these steps:
1. caps/crossing.stet finds the triangles that a plane passes through.
2. caps/leaks.stet sets aside the parts with gaps. It peels open parts away from their free rims. If what's left still doesn't close, caps/clues.stet tells the triangles that share a side apart by their indices, then by the solids that they enclose around it, and last by their order.
3. caps/shapes.stet cuts the other triangles again, with the same rounding, to get each plane's whole cut.
4. caps/section.stet trims each cap's border by the later planes, and caps/creases.stet closes it again.
5. caps/filling.stet fills each border as caps/sweep.stet passes over it, with exact arithmetic, and caps/loops.stet joins it into outlines.
6. If many of a border's steps lie over each other, caps/canceling.stet cancels them first. If a sweep would still take too long, caps/tangles.stet fills each outline by itself, with the holes that caps/nesting.stet finds in it. If that may have covered a hole, caps/surveys.stet finds which outlines are really tangled, and the others are filled together.

## What's proved and what's tested
To check the package yourself, run `stet prove --thorough` and `stet test --thorough --scripts` in its folder. The tests of a single module are beside it. The folder tests/ has those of the whole package, and the helpers that they share. The folder test/ has scripts, which Stet builds as optimized programs, for large meshes, real threads and time limits.

The proofs cover refusing bad input, the triangles that are wholly inside, and compacting. **What's left of a triangle that's cut, and what's in a cap, are only tested.**

They're for vertices with 1, 3, 4 or 16 attributes, and just 4 for a reused `Clipper` and for `compact`. None covers time or running out of memory. They trust Stet's standard library to give the same result on several cores as on one. "Inside" goes by a vertex's distance from each plane, rounded to 32 bits. promises.stet and sides.stet have the exact words.

**These are proved of `clip`, and of `Clipper.clip` whatever it clipped before:**
- It never panics, and always ends.
- Bad input is always refused. Unless the reason is `too_large`, it's the input's first fault.
- Good input is only ever refused as `too_large`, and never if all its triangles are wholly inside. That `too_large` then really means too many points is only tested.
- A triangle that's wholly inside comes back exactly once, with the same bits in each corner, and `counts.kept` is the number of those.
- The result begins with the given vertices that are inside, in their order.
- Every index and edge names a vertex of the result, and every source names a given triangle.
- There are three indices for each source, the sources are in order, and there's a list of edges for each plane.

**These are proved of `clip_capped`:**
- Its `visible` is exactly what `clip` returns, and there's a cap for each plane. With a reused `Clipper`, it's proved that `visible` keeps the promises above, and only tested that it equals `clip`'s.
- Bad input is always refused, as is a w that isn't 1. Unless the reason is `too_large`, it's the input's first fault, and a bad w comes last.

That it always ends, never panics and accepts good input is only tested.

**These are proved of `compact`,** even for a result that you've edited:
- It never panics, and always ends.
- It refuses just the results that name a missing vertex, and leaves them as they were. It never refuses what a clip returned.
- The vertices that are left are exactly those that a triangle or a cut edge uses, in their order, with none merged.
- Every triangle and edge keeps its place, its source, and the bits of each corner or end, in order. The counts don't change.
- A result with nothing to leave out is unchanged, and compacting twice gives what compacting once does.

**These are proved of single steps within a clip,** but not of its result:
- Every step agrees on which side of a plane a given vertex is.
- Sorting discards a triangle only if its three corners are outside the same plane.
- Each cut keeps the corners in their order around the piece that it cuts. Handing a triangle to the cuts, and copying its pieces to the result, are only tested.
- If both ends of an edge are on one side of a plane, a new point between them counts as on that side too.
- When cutting ends, no corner that's left counts as outside a plane. A new point is judged by its edge's ends, and not by its own position.

**So these rules are only tested:**
- The pieces cover what's inside, and nothing outside, with no cracks.
- Each piece keeps its source's facing, and has the right source number.
- New points have the right positions and attributes, which are the same for an opposite plane, and the cuts have the right edges.
- The pieces match the plain version's, and there aren't too many.
- `counts.discarded`, `counts.crossing`, `Plane.through` and `view_planes` are right.

**This is what the tests check:**
- The pieces, their source numbers and the edges match the plain version in tests/plain.stet bit for bit, on random scenes, on meshes that touch a plane to within rounding, on every way that three corners can lie against two planes, on extreme numbers, and, with threads, on a million triangles and on three frames of the viewer's scene.
- The whole result, with the order of its vertices and its edges, is the same on all the cores and on three, two or one, and from a reused `Clipper` as from a new one.
- On the random scenes, the counts and the copied vertices match a separate reckoning.
- By geometry alone, tests/rules.tests checks that what's inside is covered once and what's outside isn't, triangles that are wholly inside keep their exact vertices, pieces thicker than rounding keep their facing, and a closed mesh has no cracks and no border but the cuts.
- Covering, facing and cracks are also tested where polygons meet pieces.
- With up to 256 planes that close in, turn or repeat, a triangle leaves no more than 256 pieces, and one more for each plane.
- A blended number stays between its two ends.
- A plane and its opposite give the same points, in tests/halves.tests, on scenes where they halve many sides.
- Caps are tested in tests/caps.tests on solids whose areas, outlines and volumes are known, and in a built program on the plate and on shapes that would take quadratic time.
- They're tested in tests/closing.tests on generated solids that touch or have cavities, with planes that lie along their faces, repeat, oppose or nearly match. The result is closed, the outlines are each cap's border, and rays meet a cap just where they pass through the planes in a solid. Closing is also tested on solids that overlap or cross themselves, and on extreme numbers.
- They're tested in test/tangles.stet on up to 100 pipes inside each other, on generated solids whose faces lie over each other, and on solids with holes beside, around and against generated tangles.
- In caps/leaks.tests, a cube that shares just one side with open parts keeps its caps, among generated cubes, open boxes and sheets, with any seams, winding and order.
- Meshes with gaps have each cut edge in an outline or an open line. Caps are the same on any number of cores, and from a reused `Clipper`.
- Compacting matches a plain version bit for bit, on parts of the random scenes and on up to a million triangles. Capped solids are still closed afterward, and a `Clipper`'s next result is the same as a new one's.
- `too_large` is tested with a lowered limit, and with indexes that start near the real one. No test has a mesh of 2^31 vertices or triangles, or a cap that's too large.

A build still tests many of the package's indexes and sums at run time, though the proof above shows that none of those tests can fail in an ordinary clip.

The lemmas are in flags.stet, stages/rounding.stet, proofs/ and stages/proofs/. `stet doc FILE --code` prints a file without its proofs.
