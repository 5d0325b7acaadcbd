// Cuts the crossing triangles by one plane after another, and gives each plane's whole cut, before
// later planes trim it. A clip keeps only what's visible of that.
//
// A plane also cuts the sides between a triangle's pieces. So they have to be the pieces that
// stages/cutting.stet makes, or a cap's points wouldn't be the visible mesh's.

import ./crossing { Crosser }
import ./loops { PointId, Step }
import ./pool { Pool }

// A piece, or what's left of a triangle that's cut as one polygon.
type Shape { size: Size, is_polygon: Bool }

// `corners` has each shape's in turn.
type Layer { shapes: List<Shape> = [], corners: List<PointId> = [] }

fn Layer.clear(edit self) {
  @shapes.clear()
  @corners.clear()
}

fn Layer.add(edit self, corners: [PointId], is_polygon: Bool) {
  @shapes.push(Shape { size: corners.size, is_polygon })
  @corners.extend(corners)
}

pub type Shapes { left: Layer = Layer {}, uncut: Layer = Layer {}, outline: List<PointId> = [] }

pub fn Shapes.new() -> Shapes { Shapes {} }

pub fn Shapes.load(edit self, crossers: [Crosser]) {
  @left.clear()
  for crosser in crossers { @left.add(crosser.corners, crosser.is_polygon) }
}

// Cuts by the plane that the pool has measured, and adds the steps that its cap needs.
pub fn Shapes.cut(edit self, edit pool: Pool, edit steps: List<Step>) {
  swap(edit @left, edit @uncut)
  @left.clear()

  var at = 0
  for shape in @uncut.shapes {
    keep_inside(@uncut.corners[at..at + shape.size], edit pool, edit @outline, edit steps)
    at += shape.size
    if not shape.is_polygon {
      for last in 2..@outline.size {
        @left.add([@outline[0], @outline[last - 1], @outline[last]], false)
      }
    } else if @outline.size >= 3 {
      @left.add(@outline, true)
    }
  }
}

// Replaces `outline` with what's inside the plane, starting where the corners come back in. Adds a
// step for each new side, which runs the other way, as a neighbor's side would.
pub fn keep_inside(
  corners: [PointId],
  edit pool: Pool,
  edit outline: List<PointId>,
  edit steps: List<Step>,
) {
  outline.clear()
  start = way_in(corners, pool) else {
    if not pool.is_outside(corners[0]) { outline.extend(corners) }
    return
  }

  for at in start..start + corners.size {
    here = corners[at % corners.size]
    next = corners[(at + 1) % corners.size]
    if pool.is_outside(here) and not pool.is_outside(next) {
      entry = pool.cut(next, here)
      if outline.last() is some(exit) { steps.push(Step { from: entry, to: exit }) }
      if entry != next { outline.push(entry) }
    } else if not pool.is_outside(here) and pool.is_outside(next) {
      exit = pool.cut(here, next)
      if exit != here { outline.push(exit) }
    }

    if not pool.is_outside(next) { outline.push(next) }
  }

  steps.push(Step { from: outline[0], to: outline[outline.size - 1] })
}

// Returns the place of a corner that's outside, and whose next one is inside.
fn way_in(corners: [PointId], pool: Pool) -> Int? {
  for at, here in corners {
    if pool.is_outside(here) and not pool.is_outside(corners[(at + 1) % corners.size]) { return at }
  }

  none
}
