// Makes triangles of the gaps between a cap's sides, as a sweep from left to right reaches their
// corners. This is the usual way to divide a monotone polygon.
//
// A gap is filled up to its front, which is a path from its lower side to its upper one. Each new
// corner takes all the triangles that it can see from its own end of the front.

import ./grid { side }
import ./loops { Triangle }
import ./sweep { Site }

// `winding` is how many times the border goes around the gap counterclockwise. A gap that it
// doesn't go around has no front.
pub type Gap { pub readonly winding: Int = 0, lowest: Int = 0, newest: Int = 0, highest: Int = 0 }

pub fn Gap.empty() -> Gap { Gap {} }

type Link { site: Site, below: Int = 0, above: Int = 0 }

pub type Fronts {
  links: List<Link> = [],

  // Each triangle comes with its number of copies, which is negative if they wind the other way.
  made: List<(Triangle, Int)> = [],
  pub readonly triangle_count: Int = 0,
}

pub fn Fronts.new() -> Fronts { Fronts {} }

pub fn Fronts.clear(edit self) {
  @links.clear()
  @made.clear()
  @triangle_count = 0
}

pub fn Fronts.add_triangle(edit self, triangle: Triangle, copies: Int) {
  @made.push((triangle, copies))
  @triangle_count += copies.abs()
}

pub fn Fronts.publish(self, edit triangles: List<Triangle>) {
  for ([a, b, c], copies) in @made {
    triangles.grow_by(copies.abs(), if copies > 0 { [a, b, c] } else { [a, c, b] })
  }
}

fn Fronts.add_link(edit self, site: Site) -> Int {
  @links.push(Link { site })
  @links.size - 1
}

fn Fronts.connect(edit self, lower: Int, upper: Int) {
  @links[lower].above = upper
  @links[upper].below = lower
}

// Starts a gap between two sides that leave the same site.
pub fn Fronts.open(edit self, site: Site, winding: Int) -> Gap {
  if winding == 0 { return Gap {} }
  link = @add_link(site)
  Gap { winding, lowest: link, newest: link, highest: link }
}

// Fills the triangle between a site and one step of a front, if the site can see that step.
fn Fronts.try_fill(edit self, lower: Int, upper: Int, site: Site, winding: Int) -> Bool {
  if side(@links[lower].site.spot, @links[upper].site.spot, site.spot) >= 0 { return false }
  @add_triangle([@links[lower].site.point, site.point, @links[upper].site.point], winding)
  true
}

// Adds a corner on the gap's upper side. If the lower side ends there too, that fills the gap.
pub fn Fronts.add_above(edit self, gap: Gap, site: Site) -> Gap {
  if gap.winding == 0 { return gap }

  var top = gap.highest
  while top != gap.lowest and @try_fill(@links[top].below, top, site, gap.winding) {
    top = @links[top].below
  }

  link = @add_link(site)
  @connect(top, link)
  Gap { ..gap, newest: link, highest: link }
}

// Adds a corner on the gap's lower side.
pub fn Fronts.add_below(edit self, gap: Gap, site: Site) -> Gap {
  if gap.winding == 0 { return gap }

  var bottom = gap.lowest
  while bottom != gap.highest and @try_fill(bottom, @links[bottom].above, site, gap.winding) {
    bottom = @links[bottom].above
  }

  link = @add_link(site)
  @connect(link, bottom)
  Gap { ..gap, lowest: link, newest: link }
}

// Divides a gap in two at its newest corner, which any site inside the gap can see.
pub fn Fronts.split(edit self, gap: Gap) -> (Gap, Gap) {
  if gap.winding == 0 { return (gap, gap) }

  var upper = @open(@links[gap.newest].site, gap.winding)
  if gap.newest != gap.highest {
    @connect(upper.lowest, @links[gap.newest].above)
    upper.highest = gap.highest
  }

  (Gap { ..gap, highest: gap.newest }, upper)
}

// Makes one gap of two that were just given the same corner, above and below.
pub fn Fronts.merge(edit self, lower: Gap, upper: Gap) -> Gap {
  if lower.winding == 0 { return lower }
  @connect(lower.highest, @links[upper.lowest].above)
  Gap { ..lower, highest: upper.highest }
}
