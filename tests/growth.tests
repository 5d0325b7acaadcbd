// However the planes are arranged, what's left of a triangle grows no faster than their number.

import clipper
import random
import ./meshes
import ./scenes { Arrangement }

test "a triangle leaves at most 256 pieces and edges, and one more for each plane" (
  seed: u64,
  arrangement: Arrangement,
) {
  var rng = random.new(seed)
  planes = scenes.arranged(edit rng, arrangement, 256)
  for _ in 0..4 {
    mesh = meshes.scattered<4>(edit rng, 1, 0.2, 3.0)

    // The counts rise gently at first, so that runaway growth fails before it fills the memory.
    for count in [8, 12, 16, 20, 24, 32, 48, 64, 128, 256] {
      visible = clipper.clip(mesh.vertices, mesh.indices, planes[..count])
      limit = 256 + count
      expect visible.sources.size <= limit
      expect visible.cuts.sum(cut => cut.size) <= limit
      expect visible.vertices.size <= 4 * limit
    }
  }
}
