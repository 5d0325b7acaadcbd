import random

// A square around `(x, 0)`, which winds clockwise if its size is negative.
fn square(edit pool: Pool, x: F32, size: F32) -> List<Triangle> {
  half = size.abs()
  a = pool.at([x - half, -size, 0, 1])
  b = pool.at([x + half, -size, 0, 1])
  c = pool.at([x + half, size, 0, 1])
  d = pool.at([x - half, size, 0, 1])
  [[a, b, c], [a, c, d]]
}

fn owners_of(sizes: [F32]) -> List<Int> {
  var pool = Pool.new(), fills = List<List<Triangle>>()
  for size in sizes { fills.push(square(edit pool, 0, size)) }
  find_owners(fills, (0, 1), pool)
}

test "a hole belongs to the innermost outline that has no other hole around it" {
  flip: F32 = each(1.0, -1.0)
  expect owners_of([F32(5), -4, 3, -2, 1].map(size => flip * size)) == [0, 0, 2, 2, 4]
  expect owners_of([F32(-1), -2, 3, 4].map(size => flip * size)) == [3, 2, 2, 3]

  // An inside-out pipe is in the bore of another.
  expect owners_of([F32(4), -3, -2, 1].map(size => flip * size)) == [0, 0, 2, 2]
}

test "each of many hollow squares in a row gets its own hole" (seed: u64) {
  var rng = random.new(seed), pool = Pool.new(), fills = List<List<Triangle>>()
  for place in 0..rng.between(1, 40) {
    size = F32(rng.between(2, 9) * [1, -1][rng.below(2)])
    fills.push(square(edit pool, F32(20 * place), size))
    fills.push(square(edit pool, F32(20 * place), -size / 2.0))
  }

  expect find_owners(fills, (0, 1), pool) == List.filled_by(fills.size, number => number / 2 * 2)
}
