// A part that's clipped by a plane, and again by its opposite, gives halves that can be joined.

import clipper { Plane, Vertex }
import random
import ./comparing { bits, difference, spelled_out }
import ./meshes { Mesh, any_number }
import ./plain
import ./planes { at_most, opposite }
import ./scenes { Arrangement }
import ./solids { box }

// The bits of each end of a plane's cut edges, once each.
fn cut_points(mesh: Mesh<4>, planes: [Plane], plane: Int) -> Set<List<u32>> {
  visible = clipper.clip(mesh.vertices, mesh.indices, planes)
  ends = visible.cuts[plane].flat_map(edge => [edge.from, edge.to].list())
  Set.of(ends.map(end => bits(visible.vertices[Int(end)])))
}

fn cap_points(mesh: Mesh<4>, plane: Plane) -> Set<List<u32>> {
  cap = clipper.clip_capped(mesh.vertices, mesh.indices, [plane]).caps[0]
  Set.of(cap.positions.map(position => position.map(x => x.bits())))
}

test "a box that's split down its middle has the same eight points on both halves" (seed: u64) {
  var rng = random.new(seed), part = box([0.1, 0.1, -1], [0.7, 0.7, 1])
  for edit vertex in part.vertices {
    vertex.attributes = [vertex.position[0], vertex.position[1], 0, 0]
  }

  middle = at_most(2, 0)
  (in_cut, in_cap) = (cut_points(part, [middle], 0), cap_points(part, middle))
  expect in_cut.size == 8 and in_cap.size == 8
  for mesh in [part, solids.unwelded(solids.shuffled(edit rng, part))] {
    for plane in [middle, opposite(middle)] {
      expect cut_points(mesh, [plane], 0) == in_cut and cap_points(mesh, plane) == in_cap
    }
  }
}

// Corners are at a few levels along the plane's normal, so it halves many sides, and passes through
// no corner. Their other numbers are arbitrary, so it matters how a blend is rounded.
fn layered(edit rng: random.Rng) -> (Mesh<4>, Plane) {
  var mesh = meshes.scattered<4>(edit rng, 30, 0.1, 1.5), normal = [F32(0); 3]
  axis = rng.below(3)
  normal[axis] = any_number(edit rng, 3.0)
  normal[(axis + 1) % 3] = [F32(0), 1e-20, -1e-20][rng.below(3)]
  for edit vertex in mesh.vertices {
    vertex.position[axis] = [F32(-1), -0.3, 0.3, 1.0][rng.below(4)]
  }

  (mesh, Plane.through([0; 3], normal))
}

// The other planes may be enough to put it in a later group, and to have polygons cut.
test "a plane and its opposite give the same new points, wherever it is among others" (
  seed: u64,
  arrangement: Arrangement,
) {
  var rng = random.new(seed)
  (mesh, plane) = layered(edit rng)
  var planes = scenes.arranged(edit rng, arrangement, [0, 0, 2, 20][rng.below(4)])
  place = rng.between(0, planes.size)
  planes.insert(place, plane)
  points = cut_points(mesh, planes, place)
  planes[place] = opposite(plane)
  expect cut_points(mesh, planes, place) == points

  visible = clipper.clip(mesh.vertices, mesh.indices, planes)
  expected = plain.clip(mesh.vertices, mesh.indices, planes)
  expect difference(spelled_out(visible), expected) == none
}

test "so do their caps" (seed: u64) {
  var rng = random.new(seed), mesh = meshes.torus(edit rng, 2 * rng.between(2, 5) + 1)
  axis = rng.below(3)
  for edit vertex in mesh.vertices {
    vertex.position[axis] = if vertex.position[axis] < 0.0 { -0.7 } else { 0.7 }
  }

  middle = at_most(axis, 0)
  ends = cut_points(mesh, [middle], 0).map(numbers => copy numbers[..4])
  for plane in [middle, opposite(middle)] { expect Set.of(ends).has_all(cap_points(mesh, plane)) }
}
