// Caps large cuts in a built program: a plate with 10,000 holes, and shapes that would take far too
// long if the time grew with the square of the cut's size.

import ../tests/checking { Wrong, capped_within }
import ../tests/measuring { area, volume }
import ../tests/planes { at_most }
import ../tests/scenes { Scene }
import ../tests/solids { bars, together }

fn check(name: Str, what: Str, actual: F64, expected: F64) {
  if (actual - expected).abs() > 1e-7 * expected {
    fail Wrong { scene: name, what: "{what} is {actual}, and not {expected}" }
  }
}

fn main() {
  halfway = at_most(2, 1)
  plate = solids.plate(100)
  made = capped_within(1s, "plate", Scene(plate, [halfway]))
  check("plate", "the number of triangles", F64(plate.indices.size / 3), 203_212)
  check("plate", "the number of cut edges", F64(made.visible.cuts[0].size), 81_608)
  check("plate", "the area", area(made.caps[0]), 30_401)
  check("plate", "the number of outlines", F64(made.caps[0].outlines.size), 10_001)
  check("plate", "the volume", volume(made), 30_401)

  // Each of these takes a second or less.
  for along in [0, 1] {
    side_by_side = capped_within(10s, "bars", Scene(bars(40_000, along), [halfway]))
    check("bars", "the area", area(side_by_side.caps[0]), 4.8e9)
  }

  grid = Scene(together([bars(5000, 0), bars(5000, 1)]), [halfway])
  check("crossed bars", "the area", area(capped_within(10s, "crossed bars", grid).caps[0]), 1.5e8)

  nested = Scene(solids.nested(10_000), [halfway, at_most(0, 1), at_most(1, 1)])
  _ = capped_within(10s, "nested cubes", nested)
}
