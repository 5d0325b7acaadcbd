import random
import vectors { vec2 }
import ./canceling { cancel_overlaps }
import ./loops { Tracer, around }
import ./overlay { Overlay }

fn at(edit pool: Pool, x: F64, y: F64, angle: F64) -> PointId {
  place = vec2(x, y).rotate(vec2(angle.cos(), angle.sin())).to_f32()
  pool.at([place.x, place.y, 0.0, 1.0])
}

fn length(step: Step, pool: Pool) -> F64 {
  (pool.flat_place(step.to, (0, 1)) - pool.flat_place(step.from, (0, 1))).length()
}

// Also checks that the slivers are thin, and make up the difference.
fn merged(border: [Step], pool: Pool) -> List<Step> {
  var tracer = Tracer.new()
  (left, slivers) = cancel_overlaps(border, (0, 1), pool)
  var rest = left + slivers.flat_map(corners => around(corners)) + border.map(it => it.reversed())
  tracer.cancel(edit rest)
  expect rest.is_empty() and slivers.size <= 2 * most_gathered * border.size

  for sliver in slivers {
    [a, b, c] = pool.flat_corners(sliver, (0, 1))
    longest = max((b - a).length(), max((c - b).length(), (a - c).length()))
    expect (b - a).cross(c - a).abs() <= 2e-5 * longest
  }

  left
}

// Each rectangle has points of its own along its top and bottom.
test "of nested rectangles that alternate, only the borders of the bands are left" (seed: u64) {
  var rng = random.new(seed), pool = Pool.new(), border = List<Step>()
  angle = [0.0, steepest.atan(), 7.0 * rng.float()][rng.below(3)]
  for layer in 1..=12 {
    size = F64(layer)
    stops =
      [-size] + List.filled_by(5, _ => size * (2.0 * rng.float() - 1.0)).sorted_by(x => x) + [size]
    corners =
      stops.map(x => at(edit pool, x, -9.0, angle)) + stops.map(x => at(edit pool, -x, 9.0, angle))
    border.extend(around(if layer % 2 == 0 { corners } else { corners.reversed() }))
  }

  expect (merged(border, pool).sum(step => length(step, pool)) - (24.0 * 18.0 + 24.0)).abs() < 1e-3
}

test "any loops differ from what's left of them by slivers" (seed: u64) {
  var rng = random.new(seed), pool = Pool.new(), border = List<Step>()
  (angle, wobble) = (rng.float(), [0.0, 1e-6, 1e-5][rng.below(3)])
  for _ in 0..10 {
    border.extend(around(List.filled_by(rng.between(2, 6), _ => {
      at(edit pool, F64(rng.below(5)) + wobble * rng.float(), F64(rng.below(3)), angle)
    })))
  }

  _ = merged(border, pool)
}

test "each step of a border is as long as its stretches in the overlay" (seed: u64) {
  var rng = random.new(seed), pool = Pool.new(), border = List<Step>()
  angle = rng.float()
  for _ in 0..10 {
    border.extend(
      around(List.filled_by(3, _ => at(edit pool, F64(rng.below(9)), F64(rng.below(2)), angle)))
    )
  }

  overlay = Overlay.of(border, (0, 1), pool)
  lengths = overlay.stretches.map(stretch => {
    (1e6 * length(stretch.ends, pool)).to_int() else panic("it's short")
  })

  for number, sum in overlay.sums(lengths) {
    expect (F64(sum) / 1e6 - length(border[number], pool)).abs() < 1e-4
  }
}
