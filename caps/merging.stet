// Cancels the steps of a border that lie over each other, to within rounding, and run opposite
// ways.
//
// Faces that touch leave such steps, and so do the ends of a pipe and of its bore. Filling them
// exactly would divide each at all of the others' ends, and wherever rounding makes them cross.
//
// An overlay merges them whichever way they run, and keeps track of which went where.
//
// Every change sends a line through a point that's within rounding of it, and adds the sliver
// between the two ways. So what's left and the slivers always add up to the border. The sweeps that
// find those points needn't be exact, since they can only miss some.

import vectors { Vec2 }
import ./loops { PointId, Step, Triangle }
import ./pool { Axes, Pool }
import ./tree { Root, Trees }

// A sweep leaves the lines that are steeper than this to the one that goes the other way. Lines
// at just this slope are divided between both, and take more slivers, so it's an unusual one.
const steepest = 1.37

// The most lines on each side of a point that are sent through it. That keeps the slivers' number
// in proportion to the border's size.
const most_gathered = 4

// `count` is how many more of the border's steps run from its start to its end than back. `steps`
// is the number of its only step, or of a pair in `joins`, whose numbers follow the steps'.
pub data Stretch { ends: Step, count: Int, steps: Int }

// Returns what's left of a border, and adds the slivers that make up the difference.
pub fn merge(border: [Step], axes: Axes, pool: Pool, edit slivers: List<Triangle>) -> List<Step> {
  var merger = Merger { is_overlay: false, step_count: border.size }
  merger.run(border, axes, pool)
  slivers.extend(merger.slivers)
  merger.stretches.map(part => if part.count > 0 { part.ends } else { part.ends.reversed() })
}

// A border with all the steps that lie over each other made into one stretch, even if they cancel.
pub type Overlay {
  pub readonly stretches: List<Stretch>,
  joins: List<(Int, Int)>,
  step_count: Size,
}

pub fn Overlay.of(border: [Step], axes: Axes, pool: Pool) -> Overlay {
  var merger = Merger { is_overlay: true, step_count: border.size }
  merger.run(border, axes, pool)
  Overlay { stretches: take merger.stretches, joins: take merger.joins, step_count: border.size }
}

// Given an amount for each stretch, returns the sum along each of the border's steps.
pub fn Overlay.sums(self, amounts: [Int]) -> List<Int> {
  var sums = List.filled(@step_count + @joins.size, 0)
  for number, stretch in @stretches { sums[stretch.steps] += amounts[number] }
  for number, (first, second) in reverse @joins {
    sums[first] += sums[@step_count + number]
    sums[second] += sums[@step_count + number]
  }

  sums.truncate(@step_count)
  sums
}

// `lines` are those that start there, until the sweep passes.
type Site { point: PointId, place: Vec2<F64>, slack: F64, lines: List<Line> = [] }

// A stretch from an earlier site to a later one.
type Line { from: Int, to: Int, count: Int, steps: Int }

type Merger {
  // Outside an overlay, each count is 1 or -1, since a larger one would take that many slivers.
  is_overlay: Bool,
  step_count: Size,
  stretches: List<Stretch> = [],
  joins: List<(Int, Int)> = [],
  slivers: List<Triangle> = [],

  // These are for one sweep. There's a strand for each node, and `crossed` has those that the sweep
  // is on, from the bottom up, with some that have ended. Lines that cross keep their first order.
  sites: List<Site> = [],
  strands: List<Line> = [],
  trees: Trees = Trees.new(),
  crossed: Root = none,
}

fn Merger.run(edit self, border: [Step], axes: Axes, pool: Pool) {
  @weld(border, axes, pool)
  for view in [axes, (axes.1, axes.0)] {
    @load(view, pool)
    for site in 0..@sites.size { @pass(site) }
    for line in @strands {
      ends = Step { from: @sites[line.from].point, to: @sites[line.to].point }
      @stretches.push(Stretch { ends, count: line.count, steps: line.steps })
    }
  }
}

// One point stands for all that are in the same small square, and slivers join it to the others.
fn Merger.weld(edit self, border: [Step], axes: Axes, pool: Pool) {
  var firsts = Map<[u64; 3], PointId>()
  for number, step in border {
    from = firsts.get_or_insert(square_of(step.from, axes, pool), step.from)
    to = firsts.get_or_insert(square_of(step.to, axes, pool), step.to)
    step.weld_to(Step { from, to }, sliver => @slivers.push(sliver))
    if from != to {
      @stretches.push(Stretch { ends: Step { from, to }, count: 1, steps: number })
    }
  }
}

// The square's side is a power of two, so points with about the same slack have the same squares.
fn square_of(point: PointId, axes: Axes, pool: Pool) -> [u64; 3] {
  side = F64.from_bits((pool.slack(point) / 2.0).bits() & F64.infinity().bits())
  square = pool.flat_place(point, axes).map(number => (number / side + 0.5).floor())
  [side.bits(), square.x.bits(), square.y.bits()]
}

// Starts a sweep, and leaves just the steep stretches in their list.
fn Merger.load(edit self, axes: Axes, pool: Pool) {
  @strands.clear()
  @trees.clear()
  @crossed = none

  var numbers = Map<PointId, Int>()
  for stretch in @stretches {
    numbers[stretch.ends.from] = 0
    numbers[stretch.ends.to] = 0
  }

  @sites = numbers.map((point, _) => {
    Site { point, place: pool.flat_place(point, axes), slack: pool.slack(point) }
  })

  @sites.sort_by(site => (site.place.x, site.place.y))
  for number, site in @sites { numbers[site.point] = number }

  for stretch in replace(edit @stretches, []) {
    from = numbers.get(stretch.ends.from) else panic("each end has a site")
    to = numbers.get(stretch.ends.to) else panic("each end has a site")
    line = Line {
      from: min(from, to),
      to: max(from, to),
      count: stretch.count * (to - from).sign(),
      steps: stretch.steps,
    }

    if @way(line).y.abs() > steepest * @way(line).x {
      @stretches.push(stretch)
    } else {
      @sites[line.from].lines.push(line)
    }
  }
}

fn Merger.pass(edit self, site: Int) {
  living = @trees.pruned(
    @crossed,
    node => @strands[node].to <= site,
    node => rise(@sites, @strands[node], site) > 0.0,
  )

  var (below, above) = @trees.split(living, node => rise(@sites, @strands[node], site) > 0.0)
  for _ in 0..most_gathered {
    if not @gather(@trees.last(below), site) { break }
    below = @trees.pruned(below, node => @strands[node].to <= site, _ => true)
  }

  for _ in 0..most_gathered {
    if not @gather(@trees.first(above), site) { break }
    above = @trees.pruned(above, node => @strands[node].to <= site, _ => false)
  }

  var leaving = replace(edit @sites[site].lines, [])
  leaving.sort_by(line => @way(line).y.atan2(@way(line).x))
  for line in @bundle(leaving) {
    @strands.push(line)
    below = @trees.join(below, @trees.add())
  }

  @crossed = @trees.join(below, above)
}

// How far a site is above a line, times the line's length.
fn rise(sites: [Site], line: Line, site: Int) -> F64 {
  start = sites[line.from].place
  (sites[line.to].place - start).cross(sites[site].place - start)
}

fn Merger.way(self, line: Line) -> Vec2<F64> { @sites[line.to].place - @sites[line.from].place }

// Whether a line is within rounding of a site that's between its ends.
fn Merger.is_near(self, line: Line, site: Int) -> Bool {
  slack = max(@sites[site].slack, max(@sites[line.from].slack, @sites[line.to].slack))
  rise(@sites, line, site).abs() <= slack * @way(line).length()
}

// Leaves the rest of a line to start at a site along it.
fn Merger.divide(edit self, line: Line, site: Int) {
  if line.to == site { return }
  (from, to, via) = (@sites[line.from].point, @sites[line.to].point, @sites[site].point)
  @slivers.push(if line.count > 0 { [from, to, via] } else { [to, from, via] })
  @sites[site].lines.push(Line { ..line, from: site })
}

// Ends a strand at the site, if it passes that near.
fn Merger.gather(edit self, strand: Int?, site: Int) -> Bool {
  node = strand else return false
  if not @is_near(@strands[node], site) { return false }
  @divide(@strands[node], site)
  @strands[node].to = site
  true
}

// Merges neighbors among the lines that leave one site, as far as the shorter one goes. Doing each
// half first keeps the longer lines from all being left to start at the same site again.
fn Merger.bundle(edit self, lines: [Line]) -> List<Line> {
  if lines.size <= 1 { return copy lines }

  // allow(may-not-terminate): each call has half of the lines.
  var bundled = @bundle(lines[..lines.size / 2])
  for next in @bundle(lines[lines.size / 2..]) {
    var line = next
    while bundled.last() is some(last) and (@is_overlay or last.count == -line.count) {
      (short, long) = if last.to < line.to { (last, line) } else { (line, last) }
      if not @is_near(long, short.to) { break }
      @divide(long, short.to)
      @joins.push((short.steps, long.steps))
      line = Line { ..short, count: short.count + long.count, steps: @step_count + @joins.size - 1 }
      bundled.truncate(bundled.size - 1)
    }

    if @is_overlay or line.count != 0 { bundled.push(line) }
  }

  bundled
}
