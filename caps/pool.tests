import random
import ../clipper
import ../tests/meshes
import ../tests/scenes

test "equal positions are one point, whatever the sign of a zero" {
  var pool = Pool.new()
  first = pool.at([0.0, 1.0, 2.0, 1.0])
  expect pool.at([-0.0, 1.0, 2.0, 1.0]) == first and pool.at([0.0, 2.0, 1.0, 1.0]) != first

  halfway = pool.along(Step { from: pool.at([0.0, 0.0, 2.0, 1.0]), to: pool.at([0, 2, 2, 1]) }, 0.5)
  expect halfway != first and pool.welded(halfway) == first
}

test "a side that's cut by plane after plane has the ends that a clip gives it" (seed: u64) {
  var rng = random.new(seed), pool = Pool.new()
  vertices = meshes.scattered<4>(edit rng, 1, 0.1, 3.0).vertices
  planes = scenes.any_planes(edit rng, 4)
  var ends = [pool.at(vertices[0].position), pool.at(vertices[1].position)]
  for plane in planes {
    pool.measure(plane)
    outside = ends.find_where(end => pool.is_outside(end)) else continue
    if pool.is_outside(ends[1 - outside]) { return }
    point = pool.cut(ends[1 - outside], ends[outside])
    expect pool.cut(ends[1 - outside], ends[outside]) == point
    ends[outside] = point
  }

  visible = clipper.clip(vertices, [0, 1, 2], planes).vertices.map(vertex => vertex.position)
  expect ends.all(end => visible.has(pool.position(end)))
}
