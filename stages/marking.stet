// The first stage. It copies the vertices that are inside every plane to the output, and gives
// each vertex a mark, which is all that sorting needs to know about it.

import ../geometry { Problem, Vertex }
import ./distances { PlaneGroup, group_size, outside_bits }

// A mark below this is the index in the output of a vertex that's inside. Any other vertex's mark
// has this bit, and a bit for each of the first 31 planes that the vertex is outside of.
pub const outside_flag: u32 = 1 << 31

// This many vertices are still in the cache when they're copied.
const batch_size = 256

// Sets each vertex's mark, and replaces `inside` with the vertices that are inside, in order.
pub fn mark_vertices<n>(
  vertices: [Vertex<n>],
  groups: [PlaneGroup],
  edit marks: [u32],
  edit inside: List<Vertex<n>>,
) fails Problem {
  require marks.size == vertices.size, vertices.size <= outside_flag

  inside.clear()
  for start in 0..vertices.size by batch_size {
    end = min(start + batch_size, vertices.size)
    batch = vertices[start..end]
    if not find_outside(batch, vertices[end..], groups, edit marks[start..end]) {
      bad = batch.find_where(vertex => not is_measurable(vertex.position, groups))
      fail :bad_position(start + (bad else panic("a distance in this batch wasn't finite")))
    }

    copy_inside(batch, edit marks[start..end], edit inside)
  }
}

fn is_measurable(position: [F32; 4], groups: [PlaneGroup]) -> Bool {
  groups.all(group => group.measure(position).all(distance => distance.is_finite()))
}

// Sets each mark to the bits of the planes that its vertex is outside of. Planes that have no bit
// of their own share the top one. Returns false if a distance isn't finite. Meanwhile it fetches
// the start of `upcoming` into the cache.
simd fn find_outside<n>(
  vertices: [Vertex<n>],
  upcoming: [Vertex<n>],
  groups: [PlaneGroup],
  edit marks: [u32],
) -> Bool {
  require marks.size == vertices.size

  marks.fill(0)

  // `d - d` is NaN unless d is finite, and a sum stays NaN.
  var zero_if_finite = [F32(0); group_size]
  for number in 0..groups.size {
    group = groups[number]
    first_plane = number * group_size
    for i, vertex in vertices {
      upcoming.prefetch(i)
      distances = group.measure(vertex.position)
      for k in 0..group_size { zero_if_finite[k] += distances[k] - distances[k] }
      bits = outside_bits(distances)
      marks[i] |= if first_plane < 32 { bits <<% first_plane } else { u32(bits != 0) << 31 }
    }
  }

  zero_if_finite.all(sum => sum == 0.0)
}

// Appends the vertices that have no bits in `marks` to `inside`, and finishes the marks.
simd fn copy_inside<n>(vertices: [Vertex<n>], edit marks: [u32], edit inside: List<Vertex<n>>) {
  require marks.size == vertices.size, inside.size + vertices.size <= outside_flag

  var count: u32 = 0
  for mark in marks { count +%= u32(mark == 0) }

  first = inside.size
  if count == 0 {
    for edit mark in marks { mark |= outside_flag }
  } else if count == vertices.size {
    inside.extend(vertices)
    for i in 0..marks.size { marks[i] = u32(first + i) }
  } else {
    // To avoid a branch, every vertex is written, and the next one overwrites it if it's outside.
    inside.grow_by(count + 1, vertices[0])
    var next = first
    for i, vertex in vertices {
      is_inside = marks[i] == 0
      inside[next] = vertex
      marks[i] = if is_inside { u32(next) } else { marks[i] | outside_flag }
      next += Int(is_inside)
    }

    inside.pop()
  }
}
