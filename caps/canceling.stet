// Cancels the steps of a border that lie over each other, to within rounding, and run opposite
// ways.
//
// Faces that touch leave such steps, and so do the ends of a pipe and of its bore. Filling them
// exactly would divide each at all of the others' ends, and wherever rounding makes them cross.

import ./loops { Step, Triangle }
import ./merging { Ledger, merge }
import ./pool { Axes, Pool }

// Returns what's left of a border, and the slivers that make up the difference.
pub fn cancel_overlaps(border: [Step], axes: Axes, pool: Pool) -> (List<Step>, List<Triangle>) {
  var slivers = Slivers {}
  stretches = merge(border, axes, pool, edit slivers)
  steps =
    stretches.map(stretch => if stretch.count > 0 { stretch.ends } else { stretch.ends.reversed() })
  (steps, take slivers.all)
}

type Slivers { all: List<Triangle> = [] }

// It doesn't matter which step a stretch is part of, so there are no labels.
Slivers is Ledger {
  Label = ()

  fn label_of(self, _step: Int) -> () { () }

  // Every count stays 1 or -1, since dividing a larger one would take that many slivers.
  fn can_join(self, first_count: Int, second_count: Int) -> Bool { first_count == -second_count }
  fn join(edit self, _first: (), _second: ()) -> ()? { none }
  fn add_sliver(edit self, sliver: Triangle) { @all.push(sliver) }
}
