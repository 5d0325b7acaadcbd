// Finds which steps of a border are in a tangle, by sweeping across it without filling anything.

import ../geometry { Plane }
import ./loops { Step }
import ./overlay { Overlay }
import ./pool { Pool }
import ./projection { axes_of }
import ./sweep { Sweep }

// A step is part of a tangle if it's crossed more often than this, or if more solids than this lie
// over each other there.
const most_strain = 4

// Counting layers could take the square of a tangle's size, so it stops after this many divisions
// for each line. Counting crossings drops each line well before that.
const most_divisions_per_line = 16

// Planes that are a degree apart spread a knot over about this many times a point's slack.
const speck_slacks = 64.0

// Layers can only be counted once the loops that cross too often are gone.
pub type Survey = crossings | layers

// Returns whether each step is in a tangle. Steps that only lie over each other don't count, so it
// surveys their overlay.
pub fn find_tangled(border: [Step], survey: Survey, plane: Plane, pool: Pool) -> List<Bool> {
  overlay = Overlay.of(border, axes_of(plane), pool)
  steps = overlay.stretches.map(stretch => stretch.ends)

  // The stretches don't run in loops, so any of their ends may be loose.
  var sweep = Sweep.new()
  sweep.load(steps, steps.map(step => step.to), plane, pool, _ => {})
  line_strains = match survey {
    :crossings => count_divisions(edit sweep)
    :layers => count_layers(edit sweep, overlay).map(strain_of_layers)
  }

  var strains = List.filled(steps.size, 0)
  for number, line in sweep.lines {
    // Where creases join many steps, rounding leaves a knot that's no sign of solids overlapping.
    if not is_speck(line.ends, pool) { strains[line.step] = line_strains[number] }
  }

  overlay.sums(strains).map(sum => sum > most_strain)
}

// Crossings add up along a step, but a few layers on each of its stretches are still just a few.
fn strain_of_layers(layers: Int) -> Int {
  if layers > most_strain { layers } else { 0 }
}

// Returns how often each line is divided. A line is dropped once that shows it to be in a tangle.
fn count_divisions(edit sweep: Sweep) -> List<Int> {
  var divisions = List.filled(sweep.lines.size, 0)
  while sweep.advance() is not none {
    for line in sweep.divided { divisions[line] += 1 }
    sweep.drop_lines(line => divisions[line] > most_strain)
  }

  divisions
}

// Returns the most layers that there are on both sides of each line, and one for its own.
fn count_layers(edit sweep: Sweep, overlay: Overlay) -> List<Int> {
  var layers = List.filled(sweep.lines.size, 0), winding_above = List.filled(sweep.lines.size, 0)
  var divisions = 0
  while divisions <= most_divisions_per_line * sweep.lines.size and sweep.advance() is not none {
    divisions += sweep.divided.size
    var below = sweep.floor.map(line => winding_above[line]) else 0
    for line in sweep.leaving {
      above = below + sweep.lines[line].direction * overlay.stretches[sweep.lines[line].step].count
      layers[line] = max(layers[line], 1 + min(below.abs(), above.abs()))
      winding_above[line] = above
      below = above
    }
  }

  layers
}

fn is_speck(step: Step, pool: Pool) -> Bool {
  (pool.place(step.to) - pool.place(step.from)).length() <= speck_slacks * pool.slack(step.from)
}
