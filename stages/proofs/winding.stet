// Why a cut doesn't turn a piece over. A triangle whose corners come in order around another one's
// outline faces the same way.

part of cutting

// An outline has six stops: a corner, a point on the side after it, the next corner, and so on.
spec fn is_at_stop<n>(id: u32, stop: Int, whole: Piece, points: Points<n>) -> Bool {
  opaque

  k = max(stop, 0) / 2
  if stop % 2 == 0 {
    id == whole[k % 3]
  } else {
    points.is_between(id, whole[k % 3], whole[(k + 1) % 3])
  }
}

// Whether the part's corners are at these stops, which are in order and less than a lap apart.
spec fn is_at_stops<n>(
  part: Piece,
  whole: Piece,
  points: Points<n>,
  a: Int,
  b: Int,
  c: Int,
) -> Bool {
  0 <= a < b < c < a + 6
    and is_at_stop(part[0], a, whole, points)
    and is_at_stop(part[1], b, whole, points)
    and is_at_stop(part[2], c, whole, points)
}

spec fn is_wound_as<n>(part: Piece, whole: Piece, points: Points<n>) -> Bool {
  opaque

  any a in 0..18 {
    any b in 0..18 {
      any c in 0..18 { is_at_stops(part, whole, points, a, b, c) }
    }
  }
}

// Whether piece `id` is gone or winds as it did, and so does each piece that's been added.
spec fn Pieces.are_wound_as<n>(self, earlier: Pieces, id: Int, points: Points<n>) -> Bool {
  0 <= id < earlier.all.size <= min(@all.size, @states.size)
    and (@states.slots[id] == gone or is_wound_as(@all.slots[id], earlier.all.slots[id], points))
    and every i in earlier.all.size..@all.size {
      is_wound_as(@all.slots[i], earlier.all.slots[id], points)
    }
}

proof fn stop_turns<n>(
  id: u32,
  stop: Int,
  turned: Piece,
  whole: Piece,
  points: Points<n>,
  steps: Int,
) {
  require 0 <= stop < 12,
    0 <= steps < 3,
    is_turned_by(turned, whole, steps),
    is_at_stop(id, stop, turned, points)
  claim is_at_stop(id, stop + 2 * steps, whole, points)
}

proof fn goes_around<n>(
  part: Piece,
  turned: Piece,
  whole: Piece,
  points: Points<n>,
  a: Int,
  b: Int,
  c: Int,
) {
  require a < 6,
    is_at_stops(part, turned, points, a, b, c),
    any steps in 0..3 { is_turned_by(turned, whole, steps) }
  claim is_wound_as(part, whole, points)

  steps = if is_turned_by(turned, whole, 0) {
    0
  } else if is_turned_by(turned, whole, 1) {
    1
  } else {
    2
  }

  stop_turns(part[0], a, turned, whole, points, steps)
  stop_turns(part[1], b, turned, whole, points, steps)
  stop_turns(part[2], c, turned, whole, points, steps)
}
