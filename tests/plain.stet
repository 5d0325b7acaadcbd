// The plain version, which the package is compared with. It takes one triangle at a time through
// one plane at a time, and has no queues, tables or shortcuts. It shares only types with the
// package. Keep it that way, so that one slip can't change both.

import ../clipper { Visible }
import ../geometry { Edge, Plane, Problem, Vertex }

pub data Piece<n> { corners: [Vertex<n>; 3], source: Int }
pub data Segment<n> { from: Vertex<n>, to: Vertex<n>, source: Int }

// `cuts` has a list for each plane.
pub data Clipped<n> { pieces: List<Piece<n>>, cuts: List<List<Segment<n>>> }

// A vertex, and its distance from each plane.
type Point<n> { vertex: Vertex<n>, distances: List<F32> }
type CutEdge<n> { from: Point<n>, to: Point<n>, plane: Int }

// A plane's number, and whether a tie between an edge's ends goes to the one that's inside it.
type Knife { plane: Int, prefers_inside: Bool }

// A triangle that more than `most_crossed` planes cross is cut as one polygon.
pub fn clip<n>(
  vertices: [Vertex<n>],
  indices: [u32],
  planes: [Plane],
  most_crossed: Int = 8,
) -> Clipped<n> {
  points = checked_points(vertices, indices, planes)
  knives = List.filled_by(planes.size, plane => {
    // Of a plane and its opposite, just one comes after zeros in the order of a dictionary.
    Plane { x, y, z, w } = planes[plane]
    Knife { plane, prefers_inside: [x, y, z, w].list() > [0.0, 0.0, 0.0, 0.0] }
  })

  var clipped = Clipped<n> { pieces: [], cuts: List.filled(planes.size, []) }
  for source in 0..indices.size / 3 {
    given = indices[3 * source..3 * source + 3].map(index => points[Int(index)])
    is_crossed = List.filled_by(planes.size, plane => given.any(at => at.distances[plane] < 0.0))
    is_one_polygon = is_crossed.count(it_is => it_is) > most_crossed

    var shapes = [given].list(), cut_edges = List<CutEdge<n>>()
    for knife in knives {
      cut_edges = cut_edges.filter_map(edge => trim(edge, knife))
      shapes = if is_one_polygon {
        [cut_polygon(shapes[0], knife, edit cut_edges)].list()
      } else {
        shapes.flat_map(triangle => cut(triangle, knife, edit cut_edges))
      }
    }

    for triangle in shapes.flat_map(shape => fan(shape)) {
      corners = [triangle[0].vertex, triangle[1].vertex, triangle[2].vertex]
      clipped.pieces.push(Piece { corners, source })
    }

    for edge in cut_edges {
      segment = Segment { from: edge.from.vertex, to: edge.to.vertex, source }
      clipped.cuts[edge.plane].push(segment)
    }
  }

  clipped
}

fn checked_points<n>(vertices: [Vertex<n>], indices: [u32], planes: [Plane]) -> List<Point<n>> {
  if indices.size % 3 != 0 { fail Problem.partial_triangle }
  for number, plane in planes {
    if not all_finite([plane.x, plane.y, plane.z, plane.w]) { fail Problem.bad_plane(number) }
  }

  var points = List<Point<n>>()
  for number, vertex in vertices {
    [x, y, z, w] = vertex.position
    distances = planes.map(plane => (plane.x * x + plane.y * y) + (plane.z * z + plane.w * w))
    if not (all_finite(vertex.position) and all_finite(distances)) {
      fail Problem.bad_position(number)
    }

    points.push(Point { vertex, distances })
  }

  for at, index in indices {
    if index >= vertices.size { fail Problem.bad_index(at / 3) }
  }

  points
}

fn all_finite(numbers: [F32]) -> Bool { numbers.all(number => number.is_finite()) }

// Returns the triangles that are left inside the plane, and adds the edge along the cut.
fn cut<n>(
  corners: [Point<n>],
  knife: Knife,
  edit cut_edges: List<CutEdge<n>>,
) -> List<List<Point<n>>> {
  plane = knife.plane
  outside = corners.map(corner => corner.distances[plane] < 0.0)
  if not outside.has(true) { return [copy corners] }
  start = [0, 1, 2].find_where(k => outside[k] and not outside[(k + 1) % 3]) else return []

  // Walks around the triangle from the last corner outside, and keeps what's inside.
  var outline = List<Point<n>>()
  for k in start..start + 3 {
    here = corners[k % 3]
    next = corners[(k + 1) % 3]
    if here.distances[plane] < 0.0 and next.distances[plane] > 0.0 {
      outline.push(meet(next, here, knife))
    }

    if here.distances[plane] > 0.0 and next.distances[plane] < 0.0 {
      outline.push(meet(here, next, knife))
    }

    if next.distances[plane] >= 0.0 { outline.push(next) }
  }

  if outline.size >= 2 {
    cut_edges.push(CutEdge { from: outline[outline.size - 1], to: outline[0], plane })
  }

  fan(outline)
}

// Returns the corners that are left inside the plane, and adds the edges along the cut.
fn cut_polygon<n>(
  corners: [Point<n>],
  knife: Knife,
  edit cut_edges: List<CutEdge<n>>,
) -> List<Point<n>> {
  plane = knife.plane
  start = corners.find_where(corner => corner.distances[plane] >= 0.0) else return []

  var outline = List<Point<n>>()
  for k in start..start + corners.size {
    here = corners[k % corners.size]
    next = corners[(k + 1) % corners.size]
    if here.distances[plane] >= 0.0 { outline.push(here) }
    if here.distances[plane] > 0.0 and next.distances[plane] < 0.0 {
      outline.push(meet(here, next, knife))
    }

    if here.distances[plane] < 0.0 and next.distances[plane] >= 0.0 {
      exit = copy outline[outline.size - 1]
      if next.distances[plane] > 0.0 {
        outline.push(meet(next, here, knife))
        cut_edges.push(CutEdge { from: exit, to: outline[outline.size - 1], plane })
      } else if outline.size > 1 or (k + 1) % corners.size != start {
        cut_edges.push(CutEdge { from: exit, to: next, plane })
      }
    }
  }

  if outline.size >= 3 { outline } else { [] }
}

fn fan<n>(outline: [Point<n>]) -> List<List<Point<n>>> {
  var triangles = List<List<Point<n>>>()
  for k in 2..outline.size { triangles.push([outline[0], outline[k - 1], outline[k]]) }
  triangles
}

fn trim<n>(edge: CutEdge<n>, knife: Knife) -> CutEdge<n>? {
  at_start = edge.from.distances[knife.plane]
  at_end = edge.to.distances[knife.plane]
  if at_start >= 0.0 and at_end >= 0.0 {
    edge
  } else if at_start > 0.0 {
    CutEdge { ..edge, to: meet(edge.from, edge.to, knife) }
  } else if at_end > 0.0 {
    CutEdge { ..edge, from: meet(edge.to, edge.from, knife) }
  } else {
    none
  }
}

// Returns where an edge meets the plane, working from the end that's nearer to it.
fn meet<n>(inside: Point<n>, outside: Point<n>, knife: Knife) -> Point<n> {
  plane = knife.plane
  (height, depth) = (inside.distances[plane], -outside.distances[plane])
  is_inside_nearer = if knife.prefers_inside { height <= depth } else { height < depth }
  near = if is_inside_nearer { inside } else { outside }
  far = if is_inside_nearer { outside } else { inside }
  t = F32(F64(near.distances[plane]) / (F64(near.distances[plane]) - F64(far.distances[plane])))

  var point = copy near
  move_toward(edit point.vertex.position, far.vertex.position, t)
  move_toward(edit point.vertex.attributes, far.vertex.attributes, t)
  move_toward(edit point.distances, far.distances, t)
  point
}

fn move_toward(edit numbers: [F32], targets: [F32], t: F32) {
  for k in 0..numbers.size { numbers[k] += t * targets[k] - t * numbers[k] }
}

// Lists the indexes that are used, and looks each one up in that list.
pub fn compacted<n>(visible: Visible<n>) -> Visible<n> {
  ends = visible.cuts.flatten().flat_map(edge => [edge.from, edge.to].list())
  kept = Set.of(visible.indices + ends).keys().sorted()
  Visible {
    ..visible,
    vertices: kept.map(index => visible.vertices[Int(index)]),
    indices: visible.indices.map(index => place_in(kept, index)),
    cuts: visible.cuts.map(cut => cut.map(edge => Edge {
      ..edge,
      from: place_in(kept, edge.from),
      to: place_in(kept, edge.to),
    })),
  }
}

fn place_in(kept: [u32], index: u32) -> u32 { u32(kept.partition_point(other => other < index)) }
