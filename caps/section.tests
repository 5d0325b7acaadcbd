import ../tests/meshes { Mesh }
import ../tests/planes { at_least, at_most }
import ../tests/solids { cube }
import ./crossing { Crossers }
import ./loops { PointId }

// Returns each border's length, and checks that it closes.
fn border_lengths(mesh: Mesh<4>, planes: [Plane]) -> List<F32> {
  var pool = Pool.new(), crossers = Crossers.new(), section = Section.new(), tracer = Tracer.new()
  crossers.find(mesh.vertices, mesh.indices, planes, edit pool)
  section.find(crossers.all, planes, edit pool)

  var lengths = List<F32>()
  for border in section.borders {
    var steps = copy border
    tracer.cancel(edit steps)
    lengths.push(steps.sum(step => length(step.from, step.to, pool)))
    expect steps.map(step => step.from).sorted() == steps.map(step => step.to).sorted()
  }

  lengths
}

// These borders all run along the axes.
fn length(from: PointId, to: PointId, pool: Pool) -> F32 {
  [0, 1, 2].sum(axis => (pool.position(from)[axis] - pool.position(to)[axis]).abs())
}

test "a box inside a solid has borders that are all creases" {
  planes = [0, 1, 2].flat_map(axis => [at_least(axis, 1), at_most(axis, 2)].list())
  expect border_lengths(cube(0, 4), planes) == [4, 4, 4, 4, 4, 4]
}

test "a cap that's trimmed to a line has no border, whichever plane is first" {
  expect border_lengths(cube(0, 2), [at_most(2, 1), at_least(0, 2)]) == [0, 6]
  expect border_lengths(cube(0, 2), [at_least(0, 2), at_most(2, 1)]) == [6, 0]
}

test "solids that overlap each get their crease" {
  both = solids.together([cube(0, 4), solids.box([0, 2, 0], [4, 6, 4])])
  expect border_lengths(both, [at_most(2, 1), at_most(0, 2)]) == [24, 20]
}
