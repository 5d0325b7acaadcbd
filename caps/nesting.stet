// Finds which loops are holes in which, without working out where they cross.
//
// Each loop is taken to be in the smallest one that covers a sample of its inside. That's right for
// a solid that overlaps nothing, whatever tangles are near it, and a guess for one that does.

import vectors { Vec2 }
import ./loops { Triangle }
import ./pool { Axes, Pool }

type Corners = [Vec2<F64>; 3]

fn twice_area(corners: Corners) -> F64 { (corners[1] - corners[0]).cross(corners[2] - corners[0]) }

// Each loop is given as the triangles that fill it. Returns the number of the loop that each is a
// hole in, or its own number if it isn't a hole.
pub fn find_owners(fills: [List<Triangle>], axes: Axes, pool: Pool) -> List<Int> {
  shapes = fills.map(fill => fill.map(corners => pool.flat_corners(corners, axes)))
  areas = shapes.map(shape => shape.sum(twice_area))
  var owners = List.filled_by(fills.size, number => number)
  if areas.all(area => area >= 0.0) or areas.all(area => area <= 0.0) { return owners }

  by_size = owners.filter(number => areas[number] != 0.0).sorted_by(number => areas[number].abs())
  parents = find_parents(by_size.map(number => shapes[number]))

  // From the outside in, holes are matched with outlines as brackets are. `open` has the innermost
  // outline that's unmatched just inside each loop, by its place in `by_size`.
  var open = List<Int?>.filled(by_size.size, none)
  for rank, number in reverse by_size {
    open[rank] = rank
    outline = open[parents[rank] else continue] else continue
    if (areas[by_size[outline]] > 0.0) == (areas[number] > 0.0) { continue }
    owners[number] = by_size[outline]
    open[rank] = if parents[outline] is some(parent) { open[parent] } else { none }
  }

  owners
}

// The shapes go from the smallest to the largest. Returns the first later one that each is in.
fn find_parents(shapes: [List<Corners>]) -> List<Int?> {
  var nodes = List.filled_by(shapes.size, rank => {
    [a, b, c] =
      shapes[rank].max_by(corners => twice_area(corners).abs()) else panic("it has an area")
    sample = (a + b + c).scale(1.0 / 3.0)
    Node { sample, rank, low: sample, high: sample, least: rank }
  })

  arrange(edit nodes)
  var parents = List<Int?>.filled(shapes.size, none)
  for rank, shape in shapes {
    for corners in shape {
      if twice_area(corners) != 0.0 { _ = adopt(edit nodes, corners, rank, edit parents) }
    }
  }

  parents
}

// Nodes make a k-d tree, whose root is in the middle of its slice. The box from `low` to `high` is
// around that slice's samples, and `least` is the lowest of its ranks that has no parent yet.
type Node { sample: Vec2<F64>, rank: Int, low: Vec2<F64>, high: Vec2<F64>, least: Int }

fn arrange(edit nodes: [Node]) {
  var low = (nodes.first() else return).sample, high = low, least = nodes[0].rank
  for node in nodes {
    (low, high, least) = (low.min(node.sample), high.max(node.sample), min(least, node.rank))
  }

  axis = (high - low).dominant_axis()
  nodes.sort_by(node => node.sample.component(axis))
  middle = nodes.size / 2
  nodes[middle] = Node { ..nodes[middle], low, high, least }

  // allow(may-not-terminate): each call has half of the nodes.
  arrange(edit nodes[..middle])
  arrange(edit nodes[middle + 1..])
}

// Gives a parent to each smaller shape that has none, and whose sample is in one of its triangles.
// Returns the lowest rank that's still without one.
fn adopt(edit nodes: [Node], corners: Corners, parent: Int, edit parents: [Int?]) -> Int {
  middle = nodes.size / 2
  Node { sample, rank, low, high, least } = nodes.get(middle) else return Int.max_value()
  if least >= parent or not touches(corners, low, high) { return least }
  if rank < parent and parents[rank] is none and touches(corners, sample, sample) {
    parents[rank] = parent
  }

  // allow(may-not-terminate): each call has half of the nodes.
  before = adopt(edit nodes[..middle], corners, parent, edit parents)
  after = adopt(edit nodes[middle + 1..], corners, parent, edit parents)
  own = if parents[rank] is none { rank } else { Int.max_value() }
  nodes[middle].least = min(own, min(before, after))
  nodes[middle].least
}

// Whether a triangle touches the box from `low` to `high`.
fn touches(corners: Corners, low: Vec2<F64>, high: Vec2<F64>) -> Bool {
  [a, b, c] = corners
  (first, last) = (a.min(b).min(c).max(low), a.max(b).max(c).min(high))
  if first.x > last.x or first.y > last.y { return false }

  turn = if twice_area(corners) > 0.0 { 1.0 } else { -1.0 }
  [0, 1, 2].all(k => {
    inward = (corners[(k + 1) % 3] - corners[k]).perpendicular().scale(turn)
    deepest = (low - corners[k]).times(inward).max((high - corners[k]).times(inward))
    deepest.x + deepest.y >= 0.0
  })
}
