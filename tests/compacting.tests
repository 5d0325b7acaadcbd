// Compacting a result.

import clipper { Clipper, Counts, Edge, MissingVertex, Plane, Vertex, Visible }
import random
import ./comparing { difference, exact_difference, spelled_out }
import ./measuring { accounts_for_cuts, area, closing_fault, loop_length, outlines }
import ./meshes { Mesh }
import ./plain
import ./planes { at_least, at_most }
import ./scenes { Arrangement, Scene }
import ./solids { box, cube, seamed_box, together }

// Its attributes tell where it is, and new points' do too.
fn vertex(x: F32, y: F32) -> Vertex<4> {
  Vertex { position: [x, y, 0.0, 1.0], attributes: [x, y, x + y, 7.0] }
}

fn compacted<n>(take visible: Visible<n>) -> Visible<n> {
  var compact = visible
  compact.compact()
  compact
}

const among_strays = Scene {
  vertices: [vertex(9, 9), vertex(-1, 0), vertex(1, 0), vertex(8, 8), vertex(1, 2)],
  indices: [1, 2, 4],
  planes: [at_least(0, 0)],
}

const without_strays = Visible<4> {
  vertices: [vertex(1, 0), vertex(1, 2), vertex(0, 0), vertex(0, 1)],
  indices: [2, 0, 1, 2, 1, 3],
  sources: [0, 0],
  cuts: [[Edge { from: 3, to: 2, source: 0 }]],
  counts: Counts { crossing: 1 },
}

// The vertices of a thousand cubes, and the triangles of one.
fn one_of_many() -> Scene {
  all = together(List.filled_by(1000, k => box([F32(3 * k), 0, 0], [F32(3 * k + 2), 2, 2])))
  expect all.vertices.size == 8000
  Scene {
    vertices: all.vertices,
    indices: all.indices[36 * 500..36 * 501],
    planes: [at_most(2, 1)],
  }
}

test "the vertices that are left keep their order, and not the order of their use" {
  vertices = List.filled_by(6, k => vertex(F32(k), F32(k * k)))
  expect compacted(clipper.clip(vertices, [5, 1, 3], [])) == Visible {
    vertices: [vertex(1, 1), vertex(3, 9), vertex(5, 25)],
    indices: [2, 0, 1],
    sources: [0],
    counts: Counts { kept: 1 },
  }
}

test "a cut triangle's indices and edge are renumbered" {
  visible = among_strays.clipped()
  expect visible.vertices.size == 6 and compacted(visible) == without_strays
}

test "a triangle that passes by a corner leaves no vertices, and still counts" {
  vertices = [vertex(-1, 4), vertex(4, -1), vertex(5, 5), vertex(0, 0)]
  visible = clipper.clip(vertices, [0, 1, 2], [at_most(0, 1), at_most(1, 1)])
  expect visible.vertices == [vertex(0, 0)]
  expect compacted(visible) == Visible { cuts: [[], []], counts: Counts { crossing: 1 } }
}

test "equal vertices aren't merged" {
  square = [vertex(0, 0), vertex(1, 0), vertex(1, 1), vertex(0, 0), vertex(1, 1), vertex(0, 1)]
  vertices = square.map(corner => Vertex { ..corner, attributes: [0.5; 4] })
  visible = clipper.clip(vertices, [0, 1, 2, 3, 4, 5], [at_least(0, -1)])
  expect visible.vertices.size == 6 and compacted(visible) == visible
}

test "a triangle with no area keeps its corners" {
  vertices = [vertex(9, 9), vertex(0, 0), vertex(1, 1), vertex(2, 2), vertex(5, 0)]
  compact = compacted(clipper.clip(vertices, [1, 2, 3, 4, 4, 4], []))
  expect compact.vertices == vertices[1..]
  expect compact.indices == [0, 1, 2, 3, 3, 3] and compact.sources == [0, 1]
}

test "an empty result is unchanged" {
  visible = Scene(Mesh<4> {}, List.filled(each(0, 2), at_most(0, 1))).clipped()
  expect compacted(visible) == visible
}

test "one cube of a thousand keeps 20 vertices" {
  scene = one_of_many()
  visible = scene.clipped()
  compact = compacted(visible)
  expect visible.vertices.size == 4016 and compact.vertices.size == 20
  expect compact.vertices[..4] == scene.vertices[4000..4008].filter(at => at.position[2] == 0.0)
  expect compact.sources.size == 14 and compact.cuts.map(cut => cut.size) == [8]
  expect difference(spelled_out(compact), spelled_out(visible)) == none
}

test "a capped clip keeps its cap, made once or with reused memory" {
  Scene { vertices, indices, planes } = one_of_many()
  var once = clipper.clip_capped(vertices, indices, planes), reused = Clipper<4>.new()
  before = copy once
  once.visible.compact()
  expect once.visible == compacted(clipper.clip(vertices, indices, planes))
  expect once.visible.vertices.size == 20 and once.caps == before.caps
  expect area(once.caps[0]) == 4 and outlines(once.caps[0]).map(loop_length) == [8]
  expect closing_fault(once) == none

  edit lent = reused.clip_capped(vertices, indices, planes)
  lent.visible.compact()
  expect lent == once
  expect reused.clip_capped(vertices, indices, planes) == before
}

test "compacting a lent result doesn't affect the next clip" {
  scene = one_of_many()
  var reused = Clipper<4>.new()
  edit first = reused.clip(scene.vertices, scene.indices, scene.planes)
  first.compact()
  expect first.vertices.size == 20

  again = reused.clip(scene.vertices, scene.indices, scene.planes)
  expect again.vertices.size == 4016 and exact_difference(again, scene.clipped()) == none

  edit last = reused.clip(among_strays.vertices, among_strays.indices, among_strays.planes)
  last.compact()
  expect last == without_strays
}

test "an edge with no triangle beside it keeps its ends" {
  vertices = [vertex(9, 9), vertex(-1, 0), vertex(0, 0), vertex(0, 2)]
  expect compacted(clipper.clip(vertices, [1, 2, 3], [at_least(0, 0)])) == Visible {
    vertices: [vertex(0, 0), vertex(0, 2)],
    cuts: [[Edge { from: 1, to: 0, source: 0 }]],
    counts: Counts { crossing: 1 },
  }
}

// The first is cut along its bottom face, and the second's first cut is trimmed by its second.
test "an outline stays whole where its edges have their own copies of the triangles' corners" {
  visible = each(
    Scene(seamed_box([0; 3], [2; 3]), [at_most(2, 0)]),
    Scene(cube(0, 2), [at_most(2, 1), at_most(0, 0.5)]),
  ).clipped()

  expect visible.cuts[0].any(edge => not visible.indices.has(edge.from))
  expect compacted(visible) == visible
}

test "a result that's been edited to name a missing vertex is refused, and left as it was" {
  index = each(6, u32.max_value())
  var visible = among_strays.clipped()
  match each(0..3) {
    0 => visible.indices[5] = index
    1 => visible.cuts[0][0].from = index
    else => visible.cuts[0][0].to = index
  }

  before = copy visible
  expect visible.compact() fails MissingVertex(problem) and problem.index == index
  expect visible == before
}

test "of several missing vertices, the first in the indices is named, or else in the cuts" {
  original = clipper.clip([vertex(-1, 0), vertex(1, 0), vertex(1, 2)], [0, 1, 2], [at_least(0, 0)])
  expect original.vertices.size == 4 and original.indices.size == 6 and original.cuts[0].size == 1

  var visible = copy original
  visible.indices[1] = 9
  visible.indices[4] = 7
  visible.cuts[0][0] = Edge { from: 5, to: 4, source: 0 }
  expect visible.compact() fails MissingVertex { index: 9 }

  visible.indices = original.indices
  expect visible.compact() fails MissingVertex { index: 5 }
}

expect "{MissingVertex { index: 6 }}" == "the result names vertex 6, which isn't there"

fn expect_compacts(edit reused: Clipper<4>, scene: Scene) {
  before = scene.clipped()
  edit visible = reused.clip(scene.vertices, scene.indices, scene.planes)
  expect exact_difference(visible, before) == none

  visible.compact()
  expect exact_difference(visible, plain.compacted(before)) == none
  expect difference(spelled_out(visible), spelled_out(before)) == none
  expect exact_difference(compacted(visible), visible) == none
}

// Drops some triangles, and gives some vertices attributes that only their bits tell apart.
fn thinned(seed: u64, take whole: Scene) -> Scene {
  var rng = random.new(seed), scene = whole
  share = rng.float()
  scene.indices =
    scene.indices.chunks(3).list().filter(_ => rng.chance(share)).flat_map(it => copy it)
  for edit corner in scene.vertices {
    if rng.chance(0.1) {
      corner.attributes = [-0.0, F32.from_bits(0x7fc0_0123), 0.0, 1.0]
    }
  }

  scene
}

test "parts of random scenes are compacted as the plain version does it, and draw the same" (
  seed: u64,
  arrangement: Arrangement,
) {
  var reused = Clipper<4>.new()
  expect_compacts(edit reused, thinned(seed, scenes.any_scene(seed)))
  expect_compacts(edit reused, thinned(seed, scenes.crowded_scene(seed, arrangement)))
}

test "a capped solid is still closed, and its caps still meet its cuts" (seed: u64) {
  scene = solids.any_solids(seed)
  var capped = scene.capped()
  capped.visible.compact()
  expect closing_fault(capped) == none and accounts_for_cuts(capped)
}
