// A border with all the steps that lie over each other made into one stretch, even if they cancel.
// It keeps track of which steps went where.

import ./loops { Step, Triangle }
import ./merging { Ledger, Stretch, merge }
import ./pool { Axes, Pool }

// What a stretch is part of: one of the border's steps, or one of the overlay's joins.
pub type Origin = step(Int) | join(Int)

// Each join is two origins that were merged, and comes after any joins that it's made of.
type Joins { all: List<(Origin, Origin)> = [] }

// An overlay is only measured, and never filled, so it needs no slivers.
Joins is Ledger {
  Label = Origin

  fn label_of(self, step: Int) -> Origin { :step(step) }
  fn can_join(self, _first_count: Int, _second_count: Int) -> Bool { true }

  fn join(edit self, first: Origin, second: Origin) -> Origin? {
    @all.push((first, second))
    Origin.join(@all.size - 1)
  }

  fn add_sliver(edit self, _sliver: Triangle) {}
}

pub type Overlay { pub readonly stretches: List<Stretch<Origin>>, joins: Joins, step_count: Size }

pub fn Overlay.of(border: [Step], axes: Axes, pool: Pool) -> Overlay {
  var joins = Joins {}
  stretches = merge(border, axes, pool, edit joins)
  Overlay { stretches, joins, step_count: border.size }
}

// Given an amount for each stretch, returns the sum along each of the border's steps.
pub fn Overlay.sums(self, amounts: [Int]) -> List<Int> {
  var sums = Sums { steps: List.filled(@step_count, 0), joins: List.filled(@joins.all.size, 0) }
  for number, stretch in @stretches { sums.add(stretch.label, amounts[number]) }
  for number, (first, second) in reverse @joins.all {
    amount = sums.joins[number]
    sums.add(first, amount)
    sums.add(second, amount)
  }

  take sums.steps
}

type Sums { steps: List<Int>, joins: List<Int> }

fn Sums.add(edit self, origin: Origin, amount: Int) {
  match origin {
    :step(number) => @steps[number] += amount
    :join(number) => @joins[number] += amount
  }
}
