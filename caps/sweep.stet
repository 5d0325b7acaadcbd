// Sweeps across a plane's steps from left to right, with exact arithmetic. It stops at each corner
// and wherever steps cross, and says which of them are there. filling.stet and surveys.stet decide
// what to make of that.

import ../geometry { Plane }
import ./grid { Crossing, Segment, Spot, compare, side }
import ./loops { PointId, Step, Triangle }
import ./pool { Pool }
import ./projection { Projection }
import ./tree { Root, Trees }

// A point and its place in the grid.
pub data Site { spot: Spot, point: PointId }

// A step, put from left to right, and its number. `direction` is 1 if it runs that way, and -1 if
// it doesn't, which is how much more winding there is above it than below.
pub data Line { segment: Segment, ends: Step, direction: Int, step: Int }

// A place where a line crosses another.
pub data Meeting { crossing: Crossing, line: Int, other: Int }

fn is_sooner(a: Meeting, b: Meeting) -> Bool { compare(a.crossing.spot, b.crossing.spot) < 0 }

pub type Stop = corner(Site) | meeting(Meeting)

// Working memory. Lines are named by their places in `lines`.
pub type Sweep {
  // These two are in the order that the sweep reaches them.
  pub readonly lines: List<Line> = [],
  sites: List<Site> = [],
  next_line: Size = 0,
  next_site: Size = 0,
  meetings: Heap<Meeting> = Heap(),

  // The lines at the latest stop, from the bottom up. `divided` has those that both arrive and
  // leave, and `floor` is the nearest one that passes under the stop.
  pub readonly arriving: List<Int> = [],
  pub readonly divided: List<Int> = [],
  pub readonly leaving: List<Int> = [],
  pub readonly floor: Int? = none,

  // The lines that pass under the stop and over it, from the bottom up. A line gets a new node each
  // time that it leaves a stop.
  below: Root = none,
  above: Root = none,
  trees: Trees = Trees.new(),
  line_of_node: List<Int> = [],
}

pub fn Sweep.new() -> Sweep { Sweep {} }

// Starts again. `loose_ends` has any points where a step ends and none starts, which a border never
// has. One point stands for all that are at its spot, and `add_sliver` gets what joins it to them.
pub fn Sweep.load(
  edit self,
  steps: [Step],
  loose_ends: [PointId],
  plane: Plane,
  pool: Pool,
  add_sliver: fn(Triangle),
) {
  @clear()
  projection = Projection.fitting(steps, plane, pool)
  for step in steps { @add_site(step.from, projection, pool) }
  for end in loose_ends { @add_site(end, projection, pool) }
  @sites.sort_with((a, b) => compare(a.spot, b.spot) < 0)
  @sites.dedup_by(site => site.spot.rounded())

  for number, step in steps {
    from = @site_at(projection.spot(pool.position(step.from)))
    to = @site_at(projection.spot(pool.position(step.to)))
    step.weld_to(Step { from: from.point, to: to.point }, add_sliver)

    order = compare(from.spot, to.spot)
    if order < 0 { @lines.push(line_between(from, to, 1, number)) }
    if order > 0 { @lines.push(line_between(to, from, -1, number)) }
  }

  @lines.sort_with((a, b) => compare(a.segment.start, b.segment.start) < 0)
}

fn Sweep.clear(edit self) {
  @lines.clear()
  @sites.clear()
  @next_line = 0
  @next_site = 0
  @meetings.clear()
  @leaving.clear()
  @floor = none
  @below = none
  @above = none
  @trees.clear()
  @line_of_node.clear()
}

inline fn Sweep.add_site(edit self, point: PointId, projection: Projection, pool: Pool) {
  @sites.push(Site { spot: projection.spot(pool.position(point)), point })
}

fn Sweep.site_at(self, spot: Spot) -> Site {
  @sites[@sites.partition_point(site => compare(site.spot, spot) < 0)]
}

fn line_between(left: Site, right: Site, direction: Int, step: Int) -> Line {
  Line {
    segment: Segment { start: left.spot, end: right.spot },
    ends: Step { from: left.point, to: right.point },
    direction,
    step,
  }
}

// Moves on to the next stop, if there is one.
pub fn Sweep.advance(edit self) -> Stop? {
  site = copy (try @sites.get(@next_site))
  crossed = @depart()
  if @meetings.peek() is some(first) and compare(first.crossing.spot, site.spot) < 0 {
    meeting = copy first
    @arrive(crossed, meeting.crossing.spot, none)
    return Stop.meeting(meeting)
  }

  @next_site += 1
  @arrive(crossed, site.spot, site.point)
  Stop.corner(site)
}

// Ends some of the lines that leave the latest stop, so that the sweep doesn't meet them again.
pub fn Sweep.drop_lines(edit self, is_dropped: fn(Int) -> Bool) {
  @divided.retain(line => not is_dropped(line))
  @leaving.retain(line => not is_dropped(line))
}

// Puts the leaving lines among those that passed the stop, and returns them all.
fn Sweep.depart(edit self) -> Root {
  var started: Root = none
  for line in @leaving {
    @line_of_node.push(line)
    started = @trees.join(started, @trees.add())
  }

  ceiling = @trees.first(@above).map(node => @line_of_node[node])
  @look_ahead(@floor, @leaving.first() else ceiling)
  @look_ahead(@leaving.last(), ceiling)
  @trees.join(@trees.join(@below, started), @above)
}

// Notes where two lines that have become neighbors will cross, if they do.
fn Sweep.look_ahead(edit self, lower: Int?, upper: Int?) {
  line = lower else return
  other = upper else return
  if @lines[line].segment.crossing(@lines[other].segment) is some(crossing) {
    @meetings.push(Meeting { crossing, line, other }, is_sooner)
  }
}

// Sorts the lines that the sweep is on by how they pass a spot. Lines only start and end at a
// corner.
fn Sweep.arrive(edit self, crossed: Root, spot: Spot, corner: PointId?) {
  while @meetings.peek() is some(meeting) and compare(meeting.crossing.spot, spot) == 0 {
    @meetings.pop(is_sooner)
  }

  (below, rest) = @trees.split(crossed, node => side_of(@lines[@line_of_node[node]], spot) > 0)
  (through, above) = @trees.split(rest, node => side_of(@lines[@line_of_node[node]], spot) == 0)
  @below = below
  @above = above
  @floor = @trees.last(below).map(node => @line_of_node[node])

  @leaving.clear()
  while @next_line < @lines.size and @lines[@next_line].ends.from == corner {
    @leaving.push(@next_line)
    @next_line += 1
  }

  @arriving.clear()
  @divided.clear()
  @trees.list(through, edit @arriving)
  for edit line in @arriving {
    line = @line_of_node[line]
    if @lines[line].ends.to == corner { continue }
    @divided.push(line)
    @leaving.push(line)
  }

  @leaving.sort_with((a, b) => @lines[a].segment.is_right_of(@lines[b].segment))
}

inline fn side_of(line: Line, spot: Spot) -> Int {
  side(line.segment.start, line.segment.end, spot)
}
