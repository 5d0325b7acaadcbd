// Fills a border that one sweep gave up on, since its solids cross or nest too often.

part of filling

// A step is part of a tangle if it's crossed more often than this, or if
// more solids than this lie over each other there.
const most_strain = 4

// Planes that are a degree apart spread a knot over about this many times a point's slack.
const speck_slacks = 64.0

// Layers can only be counted once the loops that cross too often are gone.
type Survey = crossings | layers

// An outline and its holes, and what fills them if they're taken by themselves.
type Patch { steps: List<Step>, triangles: List<Triangle> }

fn Filler.fill_tangle(
  edit self,
  border: [Step],
  plane: Plane,
  edit pool: Pool,
  edit triangles: List<Triangle>,
) {
  // Each patch is filled by itself, which leaves the same border. If they all face one way, then no
  // hole is covered.
  var patches = @find_patches(border, plane, edit pool)
  if not face_one_way(patches, axes_of(plane), pool) {
    // A hole may be in the wrong patch, or a crease may have joined loops into odd shapes. So the
    // patches that aren't in a tangle are filled together if they can be.
    for survey in Survey.all {
      tangled = @take_tangle(edit patches, survey, plane, edit pool)
      if tangled.is_empty() { continue }
      for patch in tangled { triangles.extend(patch.triangles) }
      others = patches.flat_map(patch => patch.steps)
      if @try_fill(others, plane, most_spare, edit pool, edit triangles) { return }
    }
  }

  for patch in patches { triangles.extend(patch.triangles) }
}

fn Filler.find_patches(edit self, border: [Step], plane: Plane, edit pool: Pool) -> List<Patch> {
  var tracer = Tracer.new(), steps = copy border, loops = List<List<PointId>>()
  tracer.take_loops(edit steps, points => loops.push(points))

  var fills = List<List<Triangle>>()
  for points in loops {
    var fill = List<Triangle>()
    if not @try_fill(around(points), plane, 0, edit pool, edit fill) {
      for last in 2..points.size { fill.push([points[0], points[last - 1], points[last]]) }
    }

    fills.push(fill)
  }

  var members = List.filled(loops.size, List<Int>()), patches = List<Patch>()
  for number, owner in find_owners(fills, axes_of(plane), pool) { members[owner].push(number) }
  for numbers in members {
    if numbers.is_empty() { continue }
    var patch = Patch { steps: numbers.flat_map(number => around(loops[number])), triangles: [] }

    // If its holes can't be left open, they're covered twice, once each way.
    if numbers.size == 1 or not @try_fill(patch.steps, plane, 0, edit pool, edit patch.triangles) {
      for number in numbers { patch.triangles.extend(fills[number]) }
    }

    patches.push(patch)
  }

  patches
}

// Slivers don't count.
fn face_one_way(patches: [Patch], axes: Axes, pool: Pool) -> Bool {
  var has_forward = false, has_backward = false
  for patch in patches {
    for corners in patch.triangles {
      [a, b, c] = pool.flat_corners(corners, axes)
      slack = max(pool.slack(corners[0]), max(pool.slack(corners[1]), pool.slack(corners[2])))
      doubt = slack * ((b - a).length() + (c - b).length() + (a - c).length())
      has_forward = has_forward or (b - a).cross(c - a) > doubt
      has_backward = has_backward or (b - a).cross(c - a) < -doubt
    }
  }

  not (has_forward and has_backward)
}

// Removes the patches that a survey finds to be in a tangle, and returns them. Steps that only lie
// over each other don't count, so it surveys their overlay.
fn Filler.take_tangle(
  edit self,
  edit patches: List<Patch>,
  survey: Survey,
  plane: Plane,
  edit pool: Pool,
) -> List<Patch> {
  overlay = Overlay.of(patches.flat_map(patch => patch.steps), axes_of(plane), pool)

  // A sweep only stops where a step starts, and the stretches don't run in loops.
  ends = overlay.stretches.map(stretch => stretch.ends)
  @load(ends + ends.map(step => Step { ..step, from: step.to }), plane, pool)
  @survey = survey
  for edit line in @lines {
    line.rise *= if survey is :crossings { 0 } else { overlay.stretches[line.step].count }
  }

  _ = @sweep(Int.max_value(), most_for_each_step * @lines.size, edit pool)
  var strains = List.filled(overlay.stretches.size, 0)
  for line in @lines {
    // Where creases join many steps, rounding leaves a knot that's no sign of solids overlapping.
    if is_speck(line.ends, pool) { continue }
    strains[line.step] = match survey {
      :crossings => line.divisions
      :layers => if line.depth > most_strain { line.depth } else { 0 }
    }
  }

  sums = overlay.sums(strains)
  var tangled = List<Patch>(), at = 0
  for patch in replace(edit patches, []) {
    is_tangled = sums[at..at + patch.steps.size].any(sum => sum > most_strain)
    at += patch.steps.size
    if is_tangled { tangled.push(patch) } else { patches.push(patch) }
  }

  tangled
}

fn is_speck(step: Step, pool: Pool) -> Bool {
  (pool.place(step.to) - pool.place(step.from)).length() <= speck_slacks * pool.slack(step.from)
}
