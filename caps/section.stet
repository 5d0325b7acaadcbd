// Works out each cap's border, by capping the solid after each plane and cutting those caps with
// the planes that follow.
//
// A plane leaves gaps in an earlier cap's border, which a crease closes. The plane's own cap gets
// the same crease the other way, and the mesh's cut. So every step has its opposite in another cap
// or in the visible mesh, and every border closes, whatever the rounding.

import ../geometry { Plane }
import ./creases { Creaser }
import ./crossing { Crosser }
import ./loops { Step, Tracer }
import ./pool { Pool }
import ./shapes { Shapes }

pub type Section {
  // One for each plane.
  pub readonly borders: List<List<Step>> = [],

  // The latest plane's cut through the mesh, and what it leaves of one earlier cap.
  cut: List<Step> = [],
  kept: List<Step> = [],
  crease: List<Step> = [],
  shapes: Shapes = Shapes.new(),
  creaser: Creaser = Creaser.new(),
  tracer: Tracer = Tracer.new(),
}

pub fn Section.new() -> Section { Section {} }

// The crossers' cuts have to close.
pub fn Section.find(edit self, crossers: [Crosser], planes: [Plane], edit pool: Pool) {
  @borders.grow_to(planes.size, [])
  @borders.truncate(planes.size)
  @shapes.load(crossers)
  for number, plane in planes {
    pool.measure(plane)
    @cut.clear()
    @shapes.cut(edit pool, edit @cut)
    @borders[number].clear()
    @borders[number].extend(@cut)

    for earlier in 0..number {
      if not @borders[earlier].any(step => pool.is_outside(step.from)) { continue }
      @trim(earlier, planes[earlier], plane, edit pool)
      for step in @crease { @borders[number].push(step.reversed()) }
    }

    @tracer.cancel(edit @borders[number])
  }
}

// Trims a cap that lies in `own` by the plane that the pool has measured, and sets `crease`.
fn Section.trim(edit self, cap: Int, own: Plane, plane: Plane, edit pool: Pool) {
  @kept.clear()
  for step in @borders[cap] {
    if pool.inside_part(step) is some(part) { @kept.push(part) }
  }

  @crease.clear()
  @creaser.find(@borders[cap], @cut, own, plane, edit pool, edit @crease)

  // Only a crease that's as large as what's kept can undo it all.
  may_vanish = @crease.size >= @kept.size
  @kept.extend(@crease)
  if may_vanish { @tracer.cancel(edit @kept) }
  swap(edit @borders[cap], edit @kept)
}
