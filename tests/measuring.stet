// Measures a capped clip by geometry alone, in F64. It shares only types with the package.

import clipper { Cap, Capped, Plane }
import vectors { Vec3, vec3 }

pub type Point = Vec3<F64>
pub type Face = [[F32; 4]; 3]

// Two positions, each as bits that are the same for 0 and -0.
type Side = ([u32; 3], [u32; 3])

pub fn point(position: [F32; 4]) -> Point { vec3(position[0], position[1], position[2]).to_f64() }

pub fn normal(plane: Plane) -> Point { vec3(plane.x, plane.y, plane.z).to_f64() }

pub fn faces(positions: [[F32; 4]], indices: [u32]) -> List<Face> {
  List.filled_by(indices.size / 3, at => [
    positions[Int(indices[3 * at])],
    positions[Int(indices[3 * at + 1])],
    positions[Int(indices[3 * at + 2])],
  ])
}

fn all_faces<n>(capped: Capped<n>) -> List<Face> {
  faces(capped.visible.vertices.map(vertex => vertex.position), capped.visible.indices)
    + capped.caps.flat_map(cap => faces(cap.positions, cap.indices))
}

// It points the way that the loop faces, and its length is the loop's area.
pub fn facing(corners: [[F32; 4]]) -> Point {
  var total = Point.zero()
  for last in 2..corners.size {
    first = point(corners[0])
    total += (point(corners[last - 1]) - first).cross(point(corners[last]) - first)
  }

  total.scale(0.5)
}

// A triangle that faces the wrong way adds to this, and takes away from `area_toward`.
pub fn area(cap: Cap) -> F64 {
  faces(cap.positions, cap.indices).sum(face => facing(face).length())
}

pub fn area_toward(cap: Cap, direction: Point) -> F64 {
  faces(cap.positions, cap.indices).sum(face => facing(face).dot(direction))
}

// How many of a cap's triangles cover a place in its plane, whichever way they face.
pub fn layers_at(cap: Cap, plane: Plane, place: [F32; 4]) -> Int {
  faces(cap.positions, cap.indices).count(face => {
    turns = [0, 1, 2].map(k => facing([face[k], face[(k + 1) % 3], place]).dot(normal(plane)))
    facing(face).dot(normal(plane)) != 0.0
      and (turns.all(turn => turn >= 0.0) or turns.all(turn => turn <= 0.0))
  })
}

// The thickness of the thickest triangle that faces the side of its plane that was kept.
pub fn thickest_backward(caps: [Cap], planes: [Plane]) -> F64 {
  var thickest = 0.0
  for number, cap in caps {
    kept = normal(planes[number])
    for face in faces(cap.positions, cap.indices) {
      if facing(face).dot(kept) <= 0.0 { continue }
      thickest = max(thickest, 4.0 * facing(face).length() / loop_length(face))
    }
  }

  thickest
}

pub fn volume<n>(capped: Capped<n>) -> F64 {
  all_faces(capped).sum(face => facing(face).dot(point(face[0])) / 3.0)
}

pub fn outlines(cap: Cap) -> List<List<[F32; 4]>> {
  cap.outlines.map(outline => outline.map(index => cap.positions[Int(index)]))
}

pub fn line_length(line: [[F32; 4]]) -> F64 {
  List.filled_by(line.size - 1, at => (point(line[at + 1]) - point(line[at])).length()).sum()
}

pub fn loop_length(corners: [[F32; 4]]) -> F64 { line_length(corners + [corners[0]]) }

fn bits(position: [F32; 4]) -> [u32; 3] {
  var all = [u32(0); 3]
  for k in 0..3 {
    all[k] = if position[k] == 0.0 { 0 } else { position[k].bits() }
  }

  all
}

// A side and its reverse cancel out.
fn add_side(edit tally: Map<Side, Int>, from: [F32; 4], to: [F32; 4], count: Int) {
  tally.get_or_insert((bits(from), bits(to)), 0) += count
  tally.get_or_insert((bits(to), bits(from)), 0) -= count
}

fn add_loop(edit tally: Map<Side, Int>, corners: [[F32; 4]], count: Int) {
  for at, corner in corners {
    add_side(edit tally, corner, corners[(at + 1) % corners.size], count)
  }
}

// Says how a cap is malformed, if it is. That goes for any mesh, closed or not.
pub fn cap_fault(cap: Cap) -> Text? {
  if Set.of(cap.positions.map(bits)).size != cap.positions.size { return "a position is repeated" }
  if Set.of(cap.indices).size != cap.positions.size { return "a position isn't used" }
  if cap.indices.size % 3 != 0 { return "a triangle is incomplete" }
  if cap.positions.any(at => at[3] != 1.0 or not point(at).is_finite()) { return "a bad position" }
  if cap.outlines.any(outline => outline.size < 3 or Set.of(outline).size != outline.size) {
    return "an outline has a point twice, or too few"
  }

  if cap.open_lines.any(line => line.size < 2 or Set.of(line.map(bits)).size != line.size) {
    return "an open line has a point twice, or too few"
  }

  var tally = Map<Side, Int>()
  for face in faces(cap.positions, cap.indices) { add_loop(edit tally, face, 1) }
  for outline in outlines(cap) { add_loop(edit tally, outline, -1) }
  if tally.any((_, count) => count != 0) { "the outlines aren't the cap's border" } else { none }
}

// Says what's wrong with the result for a closed mesh, if anything is. A corner that stops partway
// along a side leaves that side with no opposite.
pub fn closing_fault<n>(capped: Capped<n>) -> Text? {
  for cap in capped.caps {
    if cap_fault(cap) is some(fault) { return fault }
    if not cap.open_lines.is_empty() { return "there's an open line" }
  }

  var tally = Map<Side, Int>()
  for face in all_faces(capped) { add_loop(edit tally, face, 1) }
  if tally.any((_, count) => count != 0) { "there's a crack" } else { none }
}

// Whether the outlines and open lines are the cuts' edges the other way, and creases that cancel.
pub fn accounts_for_cuts<n>(capped: Capped<n>) -> Bool {
  var tally = Map<Side, Int>()
  positions = capped.visible.vertices.map(vertex => vertex.position)
  for edge in capped.visible.cuts.flatten() {
    add_side(edit tally, positions[Int(edge.from)], positions[Int(edge.to)], 1)
  }

  for cap in capped.caps {
    for outline in outlines(cap) { add_loop(edit tally, outline, 1) }
    for line in cap.open_lines {
      for at in 1..line.size { add_side(edit tally, line[at - 1], line[at], 1) }
    }
  }

  tally.all((_, count) => count == 0)
}
