// Merges the steps of a border that lie over each other, to within rounding. canceling.stet and
// overlay.stet each give it a ledger, which says what may be merged, and keeps what they need.
//
// Every change sends a stretch through a point that's within rounding of it, and reports the sliver
// between the two ways. So what's left and the slivers always add up to the border. The sweeps that
// find those points needn't be exact, since they can only miss some.

import vectors { Vec2 }
import ./loops { PointId, Step, Triangle }
import ./pool { Axes, Pool }
import ./tree { Root, Trees }

// A sweep leaves the stretches that are steeper than this to the one that goes the other way. Those
// at just this slope are divided between both, and take more slivers, so it's an unusual one.
const steepest = 1.37

// The most stretches on each side of a point that are sent through it. That keeps the slivers'
// number in proportion to the border's size.
const most_gathered = 4

// `count` is how many more of the border's steps run from its start to its end than back.
pub data Stretch<Label: Plain> { ends: Step, count: Int, label: Label }

pub trait Ledger {
  // What a stretch carries for the ledger. Both parts of one that's divided keep it.
  type Label: Plain

  label_of(self, step: Int) -> Self.Label

  // Whether to merge two stretches that lie over each other, given their counts in one direction.
  can_join(self, first_count: Int, second_count: Int) -> Bool

  // Returns the label of the stretch that they make, or none to leave that out.
  join(edit self, first: Self.Label, second: Self.Label) -> Self.Label?
  add_sliver(edit self, sliver: Triangle)
}

pub fn merge<L: Ledger>(
  border: [Step],
  axes: Axes,
  pool: Pool,
  edit ledger: L,
) -> List<Stretch<L.Label>> {
  var merger = Merger<L> {}
  merger.weld(border, axes, pool, edit ledger)
  for view in [axes, (axes.1, axes.0)] {
    merger.load(view, pool)
    for junction in 0..merger.junctions.size { merger.pass(junction, edit ledger) }
    merger.unload()
  }

  take merger.stretches
}

// A point where stretches start or end. `legs` are those that start there, until the sweep passes.
type Junction<Label: Plain> {
  point: PointId,
  place: Vec2<F64>,
  slack: F64,
  legs: List<Leg<Label>> = [],
}

// A stretch during a sweep, put from an earlier junction to a later one.
type Leg<Label: Plain> { from: Int, to: Int, count: Int, label: Label }

type Merger<L: Ledger> {
  stretches: List<Stretch<L.Label>> = [],

  // These are for one sweep. `passed` has a leg for each node, and `crossed` has those that the
  // sweep is on, from the bottom up, with some that have ended. Legs that cross keep their order.
  junctions: List<Junction<L.Label>> = [],
  passed: List<Leg<L.Label>> = [],
  trees: Trees = Trees.new(),
  crossed: Root = none,
}

// One point stands for all that are in the same small square.
fn Merger.weld(edit self, border: [Step], axes: Axes, pool: Pool, edit ledger: L) {
  var firsts = Map<[u64; 3], PointId>()
  for number, step in border {
    from = firsts.get_or_insert(square_of(step.from, axes, pool), step.from)
    to = firsts.get_or_insert(square_of(step.to, axes, pool), step.to)
    step.weld_to(Step { from, to }, sliver => ledger.add_sliver(sliver))
    if from != to {
      @stretches.push(Stretch { ends: Step { from, to }, count: 1, label: ledger.label_of(number) })
    }
  }
}

// The square's side is a power of two, so points with about the same slack have the same squares.
fn square_of(point: PointId, axes: Axes, pool: Pool) -> [u64; 3] {
  side = F64.from_bits((pool.slack(point) / 2.0).bits() & F64.infinity().bits())
  square = pool.flat_place(point, axes).map(number => (number / side + 0.5).floor())
  [side.bits(), square.x.bits(), square.y.bits()]
}

// Starts a sweep, and leaves just the steep stretches in their list.
fn Merger.load(edit self, axes: Axes, pool: Pool) {
  @passed.clear()
  @trees.clear()
  @crossed = none

  var numbers = Map<PointId, Int>()
  for stretch in @stretches {
    numbers[stretch.ends.from] = 0
    numbers[stretch.ends.to] = 0
  }

  @junctions = numbers.map((point, _) => {
    Junction { point, place: pool.flat_place(point, axes), slack: pool.slack(point) }
  })

  @junctions.sort_by(junction => (junction.place.x, junction.place.y))
  for number, junction in @junctions { numbers[junction.point] = number }

  for stretch in replace(edit @stretches, []) {
    from = numbers.get(stretch.ends.from) else panic("each end has a junction")
    to = numbers.get(stretch.ends.to) else panic("each end has a junction")
    leg = Leg {
      from: min(from, to),
      to: max(from, to),
      count: stretch.count * (to - from).sign(),
      label: stretch.label,
    }

    if @way(leg).y.abs() > steepest * @way(leg).x {
      @stretches.push(stretch)
    } else {
      @junctions[leg.from].legs.push(leg)
    }
  }
}

// Ends a sweep, and puts its legs back among the stretches.
fn Merger.unload(edit self) {
  for leg in @passed {
    ends = Step { from: @junctions[leg.from].point, to: @junctions[leg.to].point }
    @stretches.push(Stretch { ends, count: leg.count, label: leg.label })
  }
}

fn Merger.pass(edit self, junction: Int, edit ledger: L) {
  living = @trees.pruned(
    @crossed,
    node => @passed[node].to <= junction,
    node => height_over(@junctions, @passed[node], junction) > 0.0,
  )

  var (below, above) =
    @trees.split(living, node => height_over(@junctions, @passed[node], junction) > 0.0)
  for _ in 0..most_gathered {
    if not @gather(@trees.last(below), junction, edit ledger) { break }
    below = @trees.pruned(below, node => @passed[node].to <= junction, _ => true)
  }

  for _ in 0..most_gathered {
    if not @gather(@trees.first(above), junction, edit ledger) { break }
    above = @trees.pruned(above, node => @passed[node].to <= junction, _ => false)
  }

  var leaving = replace(edit @junctions[junction].legs, [])
  leaving.sort_by(leg => @way(leg).y.atan2(@way(leg).x))
  for leg in @bundle(leaving, edit ledger) {
    @passed.push(leg)
    below = @trees.join(below, @trees.add())
  }

  @crossed = @trees.join(below, above)
}

// How far a junction is above a leg, times the leg's length.
fn height_over<Label: Plain>(junctions: [Junction<Label>], leg: Leg<Label>, junction: Int) -> F64 {
  start = junctions[leg.from].place
  (junctions[leg.to].place - start).cross(junctions[junction].place - start)
}

fn Merger.way(self, leg: Leg<L.Label>) -> Vec2<F64> {
  @junctions[leg.to].place - @junctions[leg.from].place
}

// Whether a leg is within rounding of a junction that's between its ends.
fn Merger.is_near(self, leg: Leg<L.Label>, junction: Int) -> Bool {
  slack = max(@junctions[junction].slack, max(@junctions[leg.from].slack, @junctions[leg.to].slack))
  height_over(@junctions, leg, junction).abs() <= slack * @way(leg).length()
}

// Leaves the rest of a leg to start at a junction along it.
fn Merger.divide(edit self, leg: Leg<L.Label>, junction: Int, edit ledger: L) {
  if leg.to == junction { return }
  (from, to, via) =
    (@junctions[leg.from].point, @junctions[leg.to].point, @junctions[junction].point)
  ledger.add_sliver(if leg.count > 0 { [from, to, via] } else { [to, from, via] })
  @junctions[junction].legs.push(Leg { ..leg, from: junction })
}

// Ends a leg at the junction, if it passes that near.
fn Merger.gather(edit self, nearest: Int?, junction: Int, edit ledger: L) -> Bool {
  node = nearest else return false
  if not @is_near(@passed[node], junction) { return false }
  @divide(@passed[node], junction, edit ledger)
  @passed[node].to = junction
  true
}

// Merges neighbors among the legs that leave one junction, as far as the shorter one goes. Doing
// each half first keeps the longer legs from all being left to start at the same junction again.
fn Merger.bundle(edit self, legs: [Leg<L.Label>], edit ledger: L) -> List<Leg<L.Label>> {
  if legs.size <= 1 { return copy legs }

  // allow(may-not-terminate): each call has half of the legs.
  var bundled = @bundle(legs[..legs.size / 2], edit ledger)
  for next in @bundle(legs[legs.size / 2..], edit ledger) {
    @add_to_bundle(edit bundled, next, edit ledger)
  }

  bundled
}

// Merges a leg with the bundle's last ones for as long as it can, and adds what's left of it.
fn Merger.add_to_bundle(
  edit self,
  edit bundled: List<Leg<L.Label>>,
  next: Leg<L.Label>,
  edit ledger: L,
) {
  var leg = next
  while bundled.last() is some(last) and ledger.can_join(last.count, leg.count) {
    (short, long) = if last.to < leg.to { (last, leg) } else { (leg, last) }
    if not @is_near(long, short.to) { break }
    @divide(long, short.to, edit ledger)
    bundled.truncate(bundled.size - 1)
    label = ledger.join(short.label, long.label) else return
    leg = Leg { ..short, count: short.count + long.count, label }
  }

  bundled.push(leg)
}
