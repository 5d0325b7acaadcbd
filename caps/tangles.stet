// Fills a border that one sweep gave up on, since its solids cross or nest too often.

part of filling

// An outline and its holes, and what fills them if they're taken by themselves.
type Patch { steps: List<Step>, triangles: List<Triangle> }

fn Filler.fill_tangle(
  edit self,
  border: [Step],
  plane: Plane,
  edit pool: Pool,
  edit triangles: List<Triangle>,
) {
  // Each patch is filled by itself, which leaves the same border. If they all face one way, then no
  // hole is covered.
  var patches = @find_patches(border, plane, edit pool)
  if not face_one_way(patches, axes_of(plane), pool) {
    // A hole may be in the wrong patch, or a crease may have joined loops into odd shapes. So the
    // patches that aren't in a tangle are filled together if they can be.
    for survey in Survey.all {
      tangled = take_tangle(edit patches, survey, plane, pool)
      if tangled.is_empty() { continue }
      for patch in tangled { triangles.extend(patch.triangles) }
      others = patches.flat_map(patch => patch.steps)
      if @try_fill(others, plane, spare_triangles, edit pool, edit triangles) { return }
    }
  }

  for patch in patches { triangles.extend(patch.triangles) }
}

fn Filler.find_patches(edit self, border: [Step], plane: Plane, edit pool: Pool) -> List<Patch> {
  var tracer = Tracer.new(), steps = copy border, loops = List<List<PointId>>()
  tracer.take_loops(edit steps, points => loops.push(points))

  var fills = List<List<Triangle>>()
  for points in loops {
    var fill = List<Triangle>()
    if not @try_fill(around(points), plane, 0, edit pool, edit fill) {
      for last in 2..points.size { fill.push([points[0], points[last - 1], points[last]]) }
    }

    fills.push(fill)
  }

  var members = List.filled(loops.size, List<Int>()), patches = List<Patch>()
  for number, owner in find_owners(fills, axes_of(plane), pool) { members[owner].push(number) }
  for numbers in members {
    if numbers.is_empty() { continue }
    var patch = Patch { steps: numbers.flat_map(number => around(loops[number])), triangles: [] }

    // If its holes can't be left open, they're covered twice, once each way.
    if numbers.size == 1 or not @try_fill(patch.steps, plane, 0, edit pool, edit patch.triangles) {
      for number in numbers { patch.triangles.extend(fills[number]) }
    }

    patches.push(patch)
  }

  patches
}

// Slivers don't count.
fn face_one_way(patches: [Patch], axes: Axes, pool: Pool) -> Bool {
  var has_forward = false, has_backward = false
  for patch in patches {
    for corners in patch.triangles {
      [a, b, c] = pool.flat_corners(corners, axes)
      slack = max(pool.slack(corners[0]), max(pool.slack(corners[1]), pool.slack(corners[2])))
      doubt = slack * ((b - a).length() + (c - b).length() + (a - c).length())
      has_forward = has_forward or (b - a).cross(c - a) > doubt
      has_backward = has_backward or (b - a).cross(c - a) < -doubt
    }
  }

  not (has_forward and has_backward)
}

// Removes the patches that a survey finds to be in a tangle, and returns them.
fn take_tangle(edit patches: List<Patch>, survey: Survey, plane: Plane, pool: Pool) -> List<Patch> {
  are_tangled = find_tangled(patches.flat_map(patch => patch.steps), survey, plane, pool)
  var tangled = List<Patch>(), at = 0
  for patch in replace(edit patches, []) {
    is_tangled = are_tangled[at..at + patch.steps.size].has(true)
    at += patch.steps.size
    if is_tangled { tangled.push(patch) } else { patches.push(patch) }
  }

  tangled
}
