// Takes a mesh that's been clipped through the steps that cap it, and writes the result.

import ../clipper { Cap, Visible }
import ../geometry { Plane, Problem, Vertex, max_count }
import ../promises { are_ordinary, is_capping_fault }
import ./crossing { Crossers }
import ./filling { Filler }
import ./leaks { Leaks }
import ./loops { PointId, Step, Tracer, Triangle, around }
import ./pool { Pool }
import ./section { Section }

// Working memory. No call affects a later one.
pub type Capper {
  pool: Pool = Pool.new(),
  crossers: Crossers = Crossers.new(),
  leaks: Leaks = Leaks.new(),
  section: Section = Section.new(),
  filler: Filler = Filler.new(),
  tracer: Tracer = Tracer.new(),

  // These are for one cap at a time. `places` has each point's index in its positions.
  border: List<Step> = [],
  loose: List<Step> = [],
  triangles: List<Triangle> = [],
  places: Map<PointId, u32> = Map(),
}

pub fn Capper.new() -> Capper { Capper {} }

// `visible` is what a clip returned for the same mesh and planes.
pub fn Capper.cap<n>(
  edit self,
  vertices: [Vertex<n>],
  indices: [u32],
  planes: [Plane],
  visible: Visible<n>,
  edit caps: List<Cap>,
) fails Problem {
  claim if succeeds {
    are_ordinary(vertices, vertices.size) and caps.size == planes.size
  }

  claim if fails problem { is_capping_fault(problem, vertices) }

  if vertices.find_where(vertex => vertex.position[3] != 1.0) is some(bad) { fail :bad_w(bad) }

  @pool.clear()
  @crossers.find(vertices, indices, planes, edit @pool)
  @leaks.set_aside(edit @crossers.all, vertices, indices, edit @pool)
  @section.find(@crossers.all, planes, edit @pool)

  caps.grow_to(planes.size, Cap {})
  caps.truncate(planes.size)
  for number, plane in planes {
    // From here on, points with equal positions are one.
    @border.clear()
    for step in @section.borders[number] {
      @border.push(Step { from: @pool.welded(step.from), to: @pool.welded(step.to) })
    }

    @add_leaky_cut(visible, number, edit caps[number])
    @tracer.cancel(edit @border)
    @write_triangles(plane, edit caps[number])
    @write_outlines(edit caps[number])
  }
}

// The parts that were set aside get no creases, since it isn't known where they're solid. The loops
// in their visible cut join the border, and the rest of it is the open lines.
fn Capper.add_leaky_cut<n>(edit self, visible: Visible<n>, plane: Int, edit cap: Cap) {
  @loose.clear()
  for edge in visible.cuts[plane] {
    if not @leaks.sources.has(edge.source) { continue }
    from = @pool.at(visible.vertices[Int(edge.to)].position)
    to = @pool.at(visible.vertices[Int(edge.from)].position)
    @loose.push(Step { from, to })
  }

  @tracer.cancel(edit @loose)
  @tracer.take_loops(edit @loose, points => @border.extend(around(points)))
  cap.open_lines.clear()
  @tracer.follow_lines(@loose, points => {
    cap.open_lines.push(points.map(point => @pool.position(point)))
  })
}

fn Capper.write_triangles(edit self, plane: Plane, edit cap: Cap) fails Problem {
  @triangles.clear()
  @filler.fill(@border, plane, edit @pool, edit @triangles)

  @places.clear()
  cap.positions.clear()
  cap.indices.clear()
  for triangle in @triangles {
    // A point where the border crosses itself may have been rounded to another's position.
    [a, b, c] = [@pool.welded(triangle[0]), @pool.welded(triangle[1]), @pool.welded(triangle[2])]
    if a == b or b == c or c == a { continue }
    for point in [a, b, c] {
      place = @places.get_or_insert(point, u32(cap.positions.size))
      if place == cap.positions.size { cap.positions.push(@pool.position(point)) }
      if cap.positions.size > max_count { fail :too_large }
      cap.indices.push(place)
    }
  }
}

fn Capper.write_outlines(edit self, edit cap: Cap) {
  var count = 0
  @tracer.take_loops(edit @border, points => {
    cap.outlines.grow_to(count + 1, [])
    edit outline = cap.outlines[count]
    outline.clear()
    for point in points {
      outline.push(@places.get(point) else panic("each step of a border is a triangle's side"))
    }

    count += 1
  })

  cap.outlines.truncate(count)
}
