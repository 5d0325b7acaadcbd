// Fills a cap's border with triangles, by sweeping a line across it.
//
// The border can be any set of closed loops. Rounding makes them touch and cross even where solids
// don't overlap, so nothing is assumed of them. The triangles' sides cancel out, except for exactly
// the border's steps. Unless it's a heavy tangle, they cover each place as often as the border goes
// around it, and wind the way that it does.
//
// The visible mesh has the border's steps too, so a step can't just be divided. Where one has to go
// through another point, a sliver with no thickness joins its two parts to the whole.

part tangles

import ../geometry { Plane }
import ./fronts { Fronts, Gap, Site }
import ./grid { Crossing, Segment, Spot, compare, side }
import ./loops { PointId, Step, Tracer, Triangle, around }
import ./merging { Overlay, merge }
import ./nesting { find_owners }
import ./pool { Axes, Pool }
import ./projection { Projection, axes_of }
import ./tree { Root, Trees }

// A border takes about one triangle for each step, and a few where solids touch. But loops that
// cross or nest could take the square of their size, so a sweep gives up after this many.
const most_for_each_step = 16
const most_spare = 20_000

// Most borders have nothing to merge. So a sweep only stops for that once it has met a graze for
// each step, and this many more.
const spare_grazes = 16

// A step of the border, put from left to right. `rise` is 1 if it runs that way, and -1 if it
// doesn't, which is how much more winding there is above it than below. `step` is its number, and
// `depth` is the most layers that there have been on both sides of it, and one for its own.
type Line { segment: Segment, ends: Step, rise: Int, step: Int, divisions: Int = 0, depth: Int = 0 }

// The part of a line that's ahead of `from`, and the gap above it.
type Strand { line: Int, from: PointId, gap: Gap = Gap.empty() }

// A place ahead of the sweep where a line crosses another.
type Meeting { crossing: Crossing, line: Int, other: Int }

fn is_sooner(a: Meeting, b: Meeting) -> Bool { compare(a.crossing.spot, b.crossing.spot) < 0 }

// Working memory. No call affects a later one.
pub type Filler {
  axes: Axes = (0, 1),

  // These two are in the order that the sweep reaches them.
  sites: List<Site> = [],
  lines: List<Line> = [],
  meetings: Heap<Meeting> = Heap(),

  // There's a strand for each node. `crossed` has those that the sweep is on, from the bottom up.
  strands: List<Strand> = [],
  trees: Trees = Trees.new(),
  crossed: Root = none,

  // The strands that come to the sweep's site, and those that go on from it.
  arriving: List<Int> = [],
  leaving: List<Strand> = [],
  fronts: Fronts = Fronts.new(),

  // How often lines that run opposite ways have been divided where they only touch, to within
  // rounding. A survey counts every division, since nothing else limits its time.
  grazes: Int = 0,

  // A survey of crossings fills nothing, and drops each line once it's found to be in a tangle.
  survey: Survey? = none,
}

pub fn Filler.new() -> Filler { Filler {} }

// Adds the triangles that fill a border, which lies in the plane to within rounding.
pub fn Filler.fill(
  edit self,
  border: [Step],
  plane: Plane,
  edit pool: Pool,
  edit triangles: List<Triangle>,
) {
  if @try_fill(border, plane, most_spare, edit pool, edit triangles) { return }
  @fill_tangle(border, plane, edit pool, edit triangles)
}

// Adds nothing, and returns false, if it would take too many triangles.
fn Filler.try_fill(
  edit self,
  border: [Step],
  plane: Plane,
  spare: Int,
  edit pool: Pool,
  edit triangles: List<Triangle>,
) -> Bool {
  most = most_for_each_step * border.size + spare
  @load(border, plane, pool)
  if not @sweep(most, border.size + spare_grazes, edit pool) {
    // With so few grazes, it's a real tangle that took the triangles.
    if most_for_each_step * @grazes <= border.size { return false }
    var slivers = List<Triangle>()
    @load(merge(border, @axes, pool, edit slivers), plane, pool)
    if not @sweep(most, most, edit pool) { return false }
    triangles.extend(slivers)
  }

  @fronts.publish(edit triangles)
  true
}

// Gives up, and returns false, once it has made more than `most` triangles, or has met more than
// `most_grazes`.
fn Filler.sweep(edit self, most: Int, most_grazes: Int, edit pool: Pool) -> Bool {
  var next_site = 0, next_line = 0
  while next_site < @sites.size {
    var site = copy @sites[next_site], is_graze = true
    if @meetings.peek() is some(meeting) and compare(meeting.crossing.spot, site.spot) < 0 {
      point = pool.along(@lines[meeting.line].ends, meeting.crossing.fraction)
      site = Site { spot: meeting.crossing.spot, point }
      (first, second) = (@lines[meeting.line].ends, @lines[meeting.other].ends)
      is_graze = has_end_on(first, second, @axes, pool) or has_end_on(second, first, @axes, pool)
    } else {
      next_site += 1
    }

    while @meetings.peek() is some(meeting) and compare(meeting.crossing.spot, site.spot) == 0 {
      @meetings.pop(is_sooner)
    }

    @leaving.clear()
    while next_line < @lines.size and @lines[next_line].ends.from == site.point {
      @leaving.push(Strand { line: next_line, from: site.point })
      next_line += 1
    }

    @pass(site)
    if is_graze or @survey is not none { @count_grazes(site) }
    if @fronts.triangle_count > most or @grazes > most_grazes { return false }
  }

  true
}

fn Filler.count_grazes(edit self, site: Site) {
  var divided = 0, rise = 0
  for strand in @leaving {
    if @lines[strand.line].ends.from == site.point { continue }
    divided += 1
    rise += @lines[strand.line].rise
  }

  @grazes += if @survey is none { divided - rise.abs() } else { divided }
}

// Whether one of a step's ends is on another's line, to within rounding.
fn has_end_on(step: Step, other: Step, axes: Axes, pool: Pool) -> Bool {
  start = pool.flat_place(other.from, axes)
  way = pool.flat_place(other.to, axes) - start
  [step.from, step.to].any(end => {
    slack = max(pool.slack(end), pool.slack(other.from))
    way.cross(pool.flat_place(end, axes) - start).abs() <= slack * way.length()
  })
}

fn Filler.load(edit self, border: [Step], plane: Plane, pool: Pool) {
  projection = Projection.fitting(border, plane, pool)
  @axes = axes_of(plane)
  @survey = none
  @grazes = 0
  @meetings.clear()
  @strands.clear()
  @trees.clear()
  @crossed = none
  @fronts.clear()

  @sites.clear()
  for step in border {
    @sites.push(Site { spot: projection.spot(pool.position(step.from)), point: step.from })
  }

  @sites.sort_with((a, b) => compare(a.spot, b.spot) < 0)
  @sites.dedup_by(site => site.spot.rounded())

  @lines.clear()
  for number, step in border {
    from = @site_at(projection.spot(pool.position(step.from)))
    to = @site_at(projection.spot(pool.position(step.to)))

    // One point stands for all that are at its spot.
    step.weld_to(Step { from: from.point, to: to.point }, sliver => @fronts.add_triangle(sliver, 1))

    order = compare(from.spot, to.spot)
    if order < 0 { @lines.push(line_between(from, to, 1, number)) }
    if order > 0 { @lines.push(line_between(to, from, -1, number)) }
  }

  @lines.sort_with((a, b) => compare(a.segment.start, b.segment.start) < 0)
}

fn Filler.site_at(self, spot: Spot) -> Site {
  @sites[@sites.partition_point(site => compare(site.spot, spot) < 0)]
}

fn line_between(left: Site, right: Site, rise: Int, step: Int) -> Line {
  Line {
    segment: Segment { start: left.spot, end: right.spot },
    ends: Step { from: left.point, to: right.point },
    rise,
    step,
  }
}

// Moves the sweep past a site. `leaving` has the lines that start there.
fn Filler.pass(edit self, site: Site) {
  (below, rest) = @trees.split(@crossed, node => side_of(@lines[@strands[node].line], site) > 0)
  (through, above) = @trees.split(rest, node => side_of(@lines[@strands[node].line], site) == 0)
  @arriving.clear()
  @trees.list(through, edit @arriving)

  floor = @trees.last(below)
  (lower, upper) = @end_gaps(floor.map(node => @strands[node].gap) else Gap.empty(), site)
  if floor is some(node) {
    @strands[node].gap = if @leaving.is_empty() { @fronts.merge(lower, upper) } else { lower }
  }

  started = @start_gaps(lower.winding, upper, site)
  @look_ahead(floor, @trees.first(started) else @trees.first(above))
  @look_ahead(@trees.last(started), @trees.first(above))
  @crossed = @trees.join(@trees.join(below, started), above)
}

inline fn side_of(line: Line, site: Site) -> Int {
  side(line.segment.start, line.segment.end, site.spot)
}

// Fills the gaps between the arriving strands, and adds those that go on to `leaving`. Returns the
// gaps that pass below the site and above it.
fn Filler.end_gaps(edit self, floor: Gap, site: Site) -> (Gap, Gap) {
  for at, node in @arriving {
    strand = @strands[node]
    if at + 1 < @arriving.size { _ = @fronts.add_above(strand.gap, site) }

    edit line = @lines[strand.line]
    if line.ends.to == site.point { continue }
    line.divisions += 1
    if @survey == :crossings and line.divisions > most_strain { continue }
    @fronts.add_triangle([strand.from, line.ends.to, site.point], line.rise)
    @leaving.push(Strand { line: strand.line, from: site.point })
  }

  (lower, upper) = match @arriving.last() {
    some(node) => (floor, @strands[node].gap)
    none => @fronts.split(floor)
  }

  (@fronts.add_above(lower, site), @fronts.add_below(upper, site))
}

// Returns the leaving strands from the bottom up. The top one has the gap `upper` above it.
fn Filler.start_gaps(edit self, winding_below: Int, upper: Gap, site: Site) -> Root {
  @leaving.sort_with((a, b) => @lines[a.line].segment.is_right_of(@lines[b.line].segment))

  var started: Root = none, winding = winding_below
  for at, strand in @leaving {
    edit line = @lines[strand.line]
    line.depth = max(line.depth, 1 + min(winding.abs(), (winding + line.rise).abs()))
    winding += line.rise
    gap = if at + 1 == @leaving.size { upper } else { @fronts.open(site, winding) }
    @strands.push(Strand { ..strand, gap })
    started = @trees.join(started, @trees.add())
  }

  started
}

// Notes where two strands that have become neighbors will cross, if they do.
fn Filler.look_ahead(edit self, lower: Int?, upper: Int?) {
  line = @strands[lower else return].line
  other = @strands[upper else return].line
  if @lines[line].segment.crossing(@lines[other].segment) is some(crossing) {
    @meetings.push(Meeting { crossing, line, other }, is_sooner)
  }
}
