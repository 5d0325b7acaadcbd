// The rules in NOTES.md, checked by geometry in F64, with no help from the plain version.

import clipper { Plane, Vertex }
import random
import ./comparing { bits, spelled_out }
import ./meshes
import ./scenes { Arrangement, Scene, any_scene, crowded_scene }

// The scenes' coordinates are below 5, where a rounding step is under 5e-7, and a point may have
// been rounded by several cuts.
const tolerance = 1e-5

// A place in a source triangle, as the weights of its second and third corners.
type Weights = (F64, F64)

fn Scene.corners(self, source: Int) -> List<Vertex<4>> {
  @indices[3 * source..3 * source + 3].map(index => @vertices[Int(index)])
}

// Gives each triangle its own vertices, whose first two attributes are their weights. Every new
// point then says where in its source it is.
fn with_weights(scene: Scene) -> Scene {
  vertices = List.filled_by(scene.indices.size, at => Vertex<4> {
    position: scene.vertices[Int(scene.indices[at])].position,
    attributes: [F32(Int(at % 3 == 1)), F32(Int(at % 3 == 2)), 0.0, 0.0],
  })

  Scene { vertices, indices: List.filled_by(vertices.size, at => u32(at)), planes: scene.planes }
}

fn weights(vertex: Vertex<4>) -> Weights { (F64(vertex.attributes[0]), F64(vertex.attributes[1])) }
fn position(vertex: Vertex<4>) -> List<F64> { vertex.position.map(x => F64(x)) }

fn position_at(corners: [Vertex<4>], place: Weights) -> List<F64> {
  [a, b, c] = corners.map(position) else panic("a triangle has three corners")
  List.filled_by(4, k => a[k] + place.0 * (b[k] - a[k]) + place.1 * (c[k] - a[k]))
}

fn distance(plane: Plane, at: [F64]) -> F64 {
  F64(plane.x) * at[0] + F64(plane.y) * at[1] + F64(plane.z) * at[2] + F64(plane.w) * at[3]
}

// Twice a flat triangle's area, which is negative if it winds the other way.
fn area(a: Weights, b: Weights, c: Weights) -> F64 {
  (b.0 - a.0) * (c.1 - a.1) - (b.1 - a.1) * (c.0 - a.0)
}

fn covers(piece: [Vertex<4>; 3], place: Weights, margin: F64) -> Bool {
  [0, 1, 2].all(k => area(weights(piece[k]), weights(piece[(k + 1) % 3]), place) > margin)
}

fn expect_covered_once(given: Scene, seed: u64) {
  scene = with_weights(given)
  pieces = spelled_out(scene.clipped()).pieces
  var rng = random.new(seed)
  for source in 0..scene.indices.size / 3 {
    own = pieces.filter(piece => piece.source == source)
    for _ in 0..6 {
      first = rng.float()
      place = (first, (1.0 - first) * rng.float())
      at = position_at(scene.corners(source), place)
      clearly_in = own.count(piece => covers(piece.corners, place, tolerance))
      if scene.planes.any(plane => distance(plane, at) < -tolerance) {
        expect clearly_in == 0
      } else if scene.planes.all(plane => distance(plane, at) > tolerance) {
        expect clearly_in <= 1 and own.any(piece => covers(piece.corners, place, -tolerance))
      }
    }
  }
}

test "a place inside the planes is in one piece, and a place outside is in none" (seed: u64) {
  expect_covered_once(any_scene(seed), seed)
}

test "a piece's corners are inside the planes, and where their attributes say" (seed: u64) {
  scene = with_weights(any_scene(seed))
  for piece in spelled_out(scene.clipped()).pieces {
    for corner in piece.corners {
      at = position(corner)
      expect scene.planes.all(plane => distance(plane, at) >= -tolerance)
      for k, expected in position_at(scene.corners(piece.source), weights(corner)) {
        expect (at[k] - expected).abs() <= tolerance
      }
    }
  }
}

test "a triangle that's wholly inside comes back once, with its exact vertices" (seed: u64) {
  var scene = any_scene(seed)
  scene.snap()  // Its distances are then exact, and many are 0.
  for edit vertex in scene.vertices { vertex.attributes[..2].copy_from([-0.0, F32.nan()]) }

  pieces = spelled_out(scene.clipped()).pieces
  for source in 0..scene.indices.size / 3 {
    corners = scene.corners(source)
    if corners.all(corner => scene.planes.all(plane => distance(plane, position(corner)) >= 0.0)) {
      own = pieces.filter(piece => piece.source == source)
      expect own.map(piece => piece.corners.map(bits)) == [corners.map(bits)]
    }
  }
}

// The triangle's signed area when it's seen along the other two axes.
fn area_on_axes(corners: [Vertex<4>], across: Int, up: Int) -> F64 {
  flat = corners.map(corner => (F64(corner.position[across]), F64(corner.position[up])))
  area(flat[0], flat[1], flat[2])
}

fn expect_same_facing(scene: Scene) {
  for piece in spelled_out(scene.clipped()).pieces {
    for (across, up) in [(0, 1), (1, 2), (2, 0)] {
      own = area_on_axes(piece.corners, across, up)
      if own.abs() > tolerance {
        expect own.sign() == area_on_axes(scene.corners(piece.source), across, up).sign()
      }
    }
  }
}

test "from every side, a piece that's thicker than rounding faces as its source does" (seed: u64) {
  expect_same_facing(any_scene(seed))
}

type Tally = Map<(List<u32>, List<u32>), Int>

// An edge and its reverse cancel out.
fn add_edge(edit tally: Tally, from: List<u32>, to: List<u32>) {
  tally.get_or_insert((from, to), 0) += 1
  tally.get_or_insert((to, from), 0) -= 1
}

// In a closed mesh, each side of a piece has to meet a neighbor's side or an edge of a cut.
fn expect_no_cracks(scene: Scene, key: fn(Vertex<4>) -> List<u32>) {
  visible = spelled_out(scene.clipped())
  var tally = Tally()
  for piece in visible.pieces {
    for k in 0..3 {
      add_edge(edit tally, key(piece.corners[k]), key(piece.corners[(k + 1) % 3]))
    }
  }

  for plane, cut in visible.cuts {
    for edge in cut {
      add_edge(edit tally, key(edge.to), key(edge.from))
      for end in [edge.from, edge.to] {
        expect distance(scene.planes[plane], position(end)).abs() <= tolerance
      }
    }
  }

  expect tally.all((_, count) => count == 0)
}

fn position_bits(vertex: Vertex<4>) -> List<u32> { vertex.position.map(x => x.bits()) }

test "a closed mesh has no cracks, and its only border is the cuts" (seed: u64, is_snapped: Bool) {
  var rng = random.new(seed)
  var scene = Scene(meshes.torus(edit rng, rng.between(3, 9)), any_scene(seed).planes)
  if is_snapped { scene.snap() }

  expect_no_cracks(scene, bits)

  // Neighbors that have their own copies of a vertex, as at a seam in a texture, still meet.
  expect_no_cracks(with_weights(scene), position_bits)
}

test "neighbors meet though they're in different batches" {
  var rng = random.new(2)
  scene = Scene(meshes.torus(edit rng, 33), scenes.any_planes(edit rng, 10))
  expect_no_cracks(scene, bits)
}

// Here rounding decides which side each vertex is on. If new points were measured afresh, some
// would disagree with both ends of their edge, and a discarded triangle would leave a gap.
test "a mesh that lies almost in a plane has no cracks" (seed: u64) {
  var rng = random.new(seed)
  var mesh = meshes.torus(edit rng, 8)
  for edit vertex in mesh.vertices {
    vertex.position[2] = 0.3 * vertex.position[0] + 0.7 * vertex.position[1] + 0.1
  }

  planes = scenes.any_planes(edit rng, 3) + [Plane { x: 0.9, y: 2.1, z: -3.0, w: 0.3 }]
  expect_no_cracks(Scene(mesh, planes), bits)
}

test "polygons keep the same rules, and meet neighbors that are cut in pieces" (
  seed: u64,
  arrangement: Arrangement,
) {
  scene = crowded_scene(seed, arrangement)
  expect_covered_once(scene, seed)
  expect_same_facing(scene)
  expect_no_cracks(scene, bits)
}
