// However the planes are arranged, what's left of a triangle grows no faster than their number.

import clipper { Plane }
import math { tau }
import random
import ./scenes { any_number }

// - `closing_in`: a few directions take turns, and each plane is nearer than the last.
// - `turning`: each plane is turned a little from the last, once around a circle.
// - `repeated`: a few planes take turns, and come back the same to within `wobble`.
type Arrangement = closing_in | turning | repeated | any

const most_planes = 256

fn arranged(edit rng: random.Rng, arrangement: Arrangement) -> List<Plane> {
  sides = rng.between(2, 6)
  start = tau * rng.float()
  wobble = [0.0, 1e-7, 1e-3][rng.below(3)]
  List.filled_by(most_planes, number => {
    progress = F64(number) / most_planes
    (lap, reach) = match arrangement {
      :closing_in => (F64(number % sides) / F64(sides), 0.5 - 0.4 * progress)
      :turning => (progress, 0.3)
      :repeated => (F64(number % sides) / F64(sides), 0.3)
      :any => (rng.float(), 0.1 + 0.4 * rng.float())
    }

    angle = start + tau * lap
    Plane {
      x: F32(angle.cos()) + any_number(edit rng, wobble),
      y: F32(angle.sin()) + any_number(edit rng, wobble),
      z: any_number(edit rng, wobble),
      w: F32(reach),
    }
  })
}

test "a triangle leaves at most 256 pieces and edges, and one more for each plane" (
  seed: u64,
  arrangement: Arrangement,
) {
  var rng = random.new(seed)
  planes = arranged(edit rng, arrangement)
  for _ in 0..4 {
    scene = scenes.scattered(edit rng, 1, 0.2, 3.0)

    // The counts rise gently at first, so that runaway growth fails before it fills the memory.
    for count in [8, 12, 16, 20, 24, 32, 48, 64, 128, most_planes] {
      visible = clipper.clip(scene.vertices, scene.indices, planes[..count])
      limit = 256 + count
      expect visible.sources.size <= limit
      expect visible.cuts.sum(cut => cut.size) <= limit
      expect visible.vertices.size <= 4 * limit
    }
  }
}
