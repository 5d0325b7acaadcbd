// Fills a cap's border with triangles, by sweeping a line across it.
//
// The border can be any set of closed loops. Rounding makes them touch and cross even where solids
// don't overlap, so nothing is assumed of them. The triangles' sides cancel out, except for exactly
// the border's steps. Unless it's a heavy tangle, they cover each place as often as the border goes
// around it, and wind the way that it does.
//
// The visible mesh has the border's steps too, so a step can't just be divided. Where one has to go
// through another point, a sliver with no thickness joins its two parts to the whole.

part tangles

import ../geometry { Plane }
import ./canceling { cancel_overlaps }
import ./fronts { Fronts, Gap }
import ./loops { PointId, Step, Tracer, Triangle, around }
import ./nesting { find_owners }
import ./pool { Axes, Pool }
import ./projection { axes_of }
import ./surveys { Survey, find_tangled }
import ./sweep { Site, Sweep }

// A border takes about one triangle for each step, and a few where solids touch. But loops that
// cross or nest could take the square of their size, so a sweep gives up after this many.
const most_triangles_per_step = 16
const spare_triangles = 20_000

// A graze is where lines that run opposite ways are divided though they only touch, to within
// rounding. Canceling such lines avoids that, but most borders have nothing to cancel. So the first
// sweep only stops for it once it has met a graze for each step, and this many more.
const spare_grazes = 16

// Canceling is only worth trying if there's more than one graze for this many steps. With fewer,
// it's a real tangle that took the triangles.
const steps_per_graze = 16

// A sweep gives up once it has made more triangles than this, or met more grazes.
type Limits { triangles: Int, grazes: Int }

// The part of a line that's ahead of `from`, and the gap above it.
type Strand { from: PointId, gap: Gap }

// Working memory. No call affects a later one.
pub type Filler {
  sweep: Sweep = Sweep.new(),
  fronts: Fronts = Fronts.new(),

  // One for each of the sweep's lines.
  strands: List<Strand> = [],
  grazes: Int = 0,
}

pub fn Filler.new() -> Filler { Filler {} }

// Adds the triangles that fill a border, which lies in the plane to within rounding.
pub fn Filler.fill(
  edit self,
  border: [Step],
  plane: Plane,
  edit pool: Pool,
  edit triangles: List<Triangle>,
) {
  if @try_fill(border, plane, spare_triangles, edit pool, edit triangles) { return }
  @fill_tangle(border, plane, edit pool, edit triangles)
}

// Adds nothing, and returns false, if it would take too many triangles. `spare` is how many it may
// take beyond those for each step.
fn Filler.try_fill(
  edit self,
  border: [Step],
  plane: Plane,
  spare: Int,
  edit pool: Pool,
  edit triangles: List<Triangle>,
) -> Bool {
  most_triangles = most_triangles_per_step * border.size + spare
  as_given = Limits { triangles: most_triangles, grazes: border.size + spare_grazes }
  if not @sweep_across(border, plane, as_given, edit pool) {
    if steps_per_graze * @grazes <= border.size { return false }

    // After canceling, grazes need no limit of their own, since each also takes a triangle.
    once_canceled = Limits { triangles: most_triangles, grazes: Int.max_value() }
    (left, slivers) = cancel_overlaps(border, axes_of(plane), pool)
    if not @sweep_across(left, plane, once_canceled, edit pool) { return false }
    triangles.extend(slivers)
  }

  @fronts.publish(edit triangles)
  true
}

// Leaves the border's triangles in `fronts`. Returns false if it gave up.
fn Filler.sweep_across(
  edit self,
  border: [Step],
  plane: Plane,
  most: Limits,
  edit pool: Pool,
) -> Bool {
  @fronts.clear()
  @sweep.load(border, [], plane, pool, sliver => @fronts.add_triangle(sliver, 1))
  @strands.clear()
  @strands.grow_to(@sweep.lines.size, Strand { from: 0, gap: Gap.empty() })
  @grazes = 0

  axes = axes_of(plane)
  while @sweep.advance() is some(stop) {
    match stop {
      :corner(site) => {
        @pass(site)
        @count_grazes()
      }
      :meeting(meeting) => {
        (first, second) = (@sweep.lines[meeting.line].ends, @sweep.lines[meeting.other].ends)
        point = pool.along(first, meeting.crossing.fraction)
        @pass(Site { spot: meeting.crossing.spot, point })
        if has_end_on(first, second, axes, pool) or has_end_on(second, first, axes, pool) {
          @count_grazes()
        }
      }
    }

    if @fronts.triangle_count > most.triangles or @grazes > most.grazes { return false }
  }

  true
}

// Counts the lines that the sweep's stop divides, if others among them run the opposite way.
fn Filler.count_grazes(edit self) {
  @grazes += @sweep.divided.size - @sweep.divided.sum(line => @sweep.lines[line].direction).abs()
}

// Whether one of a step's ends is on another's line, to within rounding.
fn has_end_on(step: Step, other: Step, axes: Axes, pool: Pool) -> Bool {
  start = pool.flat_place(other.from, axes)
  way = pool.flat_place(other.to, axes) - start
  [step.from, step.to].any(end => {
    slack = max(pool.slack(end), pool.slack(other.from))
    way.cross(pool.flat_place(end, axes) - start).abs() <= slack * way.length()
  })
}

// Fills up to the site where the sweep has stopped.
fn Filler.pass(edit self, site: Site) {
  (lower, upper) = @end_gaps(@sweep.floor.map(line => @strands[line].gap) else Gap.empty(), site)
  if @sweep.floor is some(line) {
    @strands[line].gap = if @sweep.leaving.is_empty() { @fronts.merge(lower, upper) } else { lower }
  }

  @start_gaps(lower.winding, upper, site)
}

// Fills the gaps between the arriving lines, and adds a sliver for each that goes on. Returns the
// gaps that pass below the site and above it.
fn Filler.end_gaps(edit self, floor: Gap, site: Site) -> (Gap, Gap) {
  for at, number in @sweep.arriving {
    strand = @strands[number]
    line = @sweep.lines[number]
    if at + 1 < @sweep.arriving.size { _ = @fronts.add_above(strand.gap, site) }
    if line.ends.to != site.point {
      @fronts.add_triangle([strand.from, line.ends.to, site.point], line.direction)
    }
  }

  (lower, upper) = match @sweep.arriving.last() {
    some(line) => (floor, @strands[line].gap)
    none => @fronts.split(floor)
  }

  (@fronts.add_above(lower, site), @fronts.add_below(upper, site))
}

// Opens a gap between each leaving line and the next. The top one has the gap `upper` above it.
fn Filler.start_gaps(edit self, winding_below: Int, upper: Gap, site: Site) {
  var winding = winding_below
  for at, line in @sweep.leaving {
    winding += @sweep.lines[line].direction
    gap = if at + 1 == @sweep.leaving.size { upper } else { @fronts.open(site, winding) }
    @strands[line] = Strand { from: site.point, gap }
  }
}
