// A part that's clipped by a plane, and again by its opposite, gives halves that can be joined.

import clipper { Plane, Vertex }
import random
import ./comparing { bits }
import ./scenes { Scene }
import ./solids { at_most, box, opposite }

// The bits of each end of a plane's cut edges, once each.
fn cut_points(scene: Scene, planes: [Plane], plane: Int) -> Set<List<u32>> {
  visible = clipper.clip(scene.vertices, scene.indices, planes)
  ends = visible.cuts[plane].flat_map(edge => [edge.from, edge.to].list())
  Set.of(ends.map(end => bits(visible.vertices[Int(end)])))
}

fn cap_points(scene: Scene, plane: Plane) -> Set<List<u32>> {
  cap = clipper.clip_capped(scene.vertices, scene.indices, [plane]).caps[0]
  Set.of(cap.positions.map(position => position.map(x => x.bits())))
}

test "a box that's split down its middle has the same eight points on both halves" (seed: u64) {
  var rng = random.new(seed), part = box([0.1, 0.1, -1], [0.7, 0.7, 1])
  for edit vertex in part.vertices {
    vertex.attributes = [vertex.position[0], vertex.position[1], 0, 0]
  }

  middle = at_most(2, 0)
  (in_cut, in_cap) = (cut_points(part, [middle], 0), cap_points(part, middle))
  expect in_cut.size == 8 and in_cap.size == 8
  for scene in [part, solids.unwelded(solids.shuffled(edit rng, part))] {
    for plane in [middle, opposite(middle)] {
      expect cut_points(scene, [plane], 0) == in_cut and cap_points(scene, plane) == in_cap
    }
  }
}
