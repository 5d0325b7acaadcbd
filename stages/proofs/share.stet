// Why merging writes every item of a share's part of the result, and puts each in its place.

part of share

// Where the share's new points end in the output, if `earlier` other new points come before them.
pub spec fn Share.points_end(self, earlier: Int) -> Int {
  @made.first_point + earlier + @made.points.size
}

// The number of the first `count` pieces whose sources are before this triangle.
spec fn Share.pieces_before(self, triangle: Int, count: Int) -> Int {
  if count <= 0 or count > @made.pieces.size { return 0 }
  @pieces_before(triangle, count - 1) + Int(@made.pieces.slots[count - 1].source < triangle)
}

// Where a kept triangle goes in the share's part of the result.
pub spec fn Share.slot(self, whole: Flags, triangle: Int) -> Int {
  opaque

  whole.rank(triangle) - whole.rank(@first) + @pieces_before(triangle, @made.pieces.size)
}

// Sources are in order, and only a triangle that's cut can have several pieces.
pub spec fn can_follow(earlier: Int, later: Int, whole: Flags) -> Bool {
  earlier < later or (earlier == later and not whole.has(later))
}

// Whether the first `count` items are in order, and have the kept triangles up to `high`.
pub spec fn Share.has_sources(self, out: [u32], whole: Flags, count: Int, high: Int) -> Bool {
  0 <= count <= out.size
    and (every j in 0..count { @first <= out[j] < @end })
    and (every j in 1..count { can_follow(out[j - 1], out[j], whole) })
    and (count == 0 or can_follow(out[count - 1], high, whole))
    and every t in Int(@first)..high {
      not whole.has(t) or (0 <= @slot(whole, t) < count and out[@slot(whole, t)] == t)
    }
}

// Whether triangle `at` of `out` names the output's copies of a given triangle's corners.
pub spec fn is_ranked(out: [u32], at: Int, sides: Sides, indices: [u32], triangle: Int) -> Bool {
  0 <= at
    and 3 * at + 3 <= out.size
    and 0 <= triangle
    and 3 * triangle + 3 <= indices.size
    and out[3 * at] == sides.rank(indices[3 * triangle])
    and out[3 * at + 1] == sides.rank(indices[3 * triangle + 1])
    and out[3 * at + 2] == sides.rank(indices[3 * triangle + 2])
}

// Whether the first `count` triangles name vertices that are there, and have the kept ones up to
// `high`.
pub spec fn Share.has_indices(
  self,
  out: [u32],
  sides: Sides,
  indices: [u32],
  earlier: Int,
  count: Int,
  high: Int,
) -> Bool {
  whole = sides.whole(indices)
  0 <= 3 * count <= out.size
    and (every i in 0..3 * count { out[i] < @points_end(earlier) })
    and every t in Int(@first)..high {
      not whole.has(t)
        or (@slot(whole, t) < count and is_ranked(out, @slot(whole, t), sides, indices, t))
    }
}

spec fn Column.width(self) -> Int {
  if self is :sources { 1 } else { 3 }
}

spec fn Share.has_column(
  self,
  column: Column,
  out: [u32],
  sides: Sides,
  indices: [u32],
  earlier: Int,
  count: Int,
  high: Int,
) -> Bool {
  opaque

  match column {
    :sources => @has_sources(out, sides.whole(indices), count, high)
    :indices => @has_indices(out, sides, indices, earlier, count, high)
  }
}

// Whether `at` triangles come before the triangle `high`, and `next` of those are pieces.
spec fn Share.is_at(self, whole: Flags, at: Int, next: Int, high: Int) -> Bool {
  0 <= next <= @made.pieces.size
    and @first <= high
    and 0 <= at
    and at == whole.rank(high) - whole.rank(@first) + next
    and (next == 0 or can_follow(@made.pieces.slots[next - 1].source, high, whole))
    and (next == @made.pieces.size or high <= @made.pieces.slots[next].source)
}

// The kept triangles from `low` up to `high`, which have no piece between them.
spec data Run { whole: Flags, low: Int, high: Int }

spec fn Run.size(self) -> Int { @whole.rank(@high) - @whole.rank(@low) }

spec fn Run.has_sources(self, out: [u32], before: [u32], at: Int) -> Bool {
  0 <= at <= at + @size() <= out.size
    and out.size == before.size
    and (every j in 0..at { out[j] == before[j] })
    and (every j in at..at + @size() { @low <= out[j] < @high and @whole.has(out[j]) })
    and (every j in at + 1..at + @size() { out[j - 1] < out[j] })
    and every t in @low..@high {
      to = at + @whole.rank(t) - @whole.rank(@low)
      not @whole.has(t) or (at <= to < at + @size() and out[to] == t)
    }
}

spec fn Run.has_indices(
  self,
  out: [u32],
  before: [u32],
  at: Int,
  sides: Sides,
  indices: [u32],
) -> Bool {
  0 <= at <= at + @size()
    and 3 * (at + @size()) <= out.size
    and out.size == before.size
    and (every i in 0..3 * at { out[i] == before[i] })
    and (every i in 3 * at..3 * (at + @size()) { out[i] < sides.inside_count() })
    and every t in @low..@high {
      to = at + @whole.rank(t) - @whole.rank(@low)
      not @whole.has(t) or (to < at + @size() and is_ranked(out, to, sides, indices, t))
    }
}

proof fn one_more_is_ranked(
  run: Run,
  original: [u32],
  before: [u32],
  out: [u32],
  at: Int,
  sides: Sides,
  indices: [u32],
  triangle: Int,
) {
  spec to = at + run.size()

  require identical(run.whole, sides.whole(indices)),
    run.has_indices(before, original, at, sides, indices),
    run.low <= run.high <= triangle
  require run.whole.has(triangle),
    run.whole.rank(triangle) == run.whole.rank(run.high),
    every t in run.high..triangle { not run.whole.has(t) }
  require out.size == before.size,
    is_ranked(out, to, sides, indices, triangle),
    every i in 0..3 * to { out[i] == before[i] }

  claim Run { ..run, high: triangle + 1 }.has_indices(out, original, at, sides, indices)

  rank_is_within(sides.inside(), indices[3 * triangle])
  rank_is_within(sides.inside(), indices[3 * triangle + 1])
  rank_is_within(sides.inside(), indices[3 * triangle + 2])
}

proof fn pieces_are_counted<n>(share: Share<n>, triangle: Int, next: Int, count: Int) {
  require 0 <= next,
    0 <= count <= share.made.pieces.size,
    every i in 0..count { (share.made.pieces.slots[i].source < triangle) == (i < next) }
  claim share.pieces_before(triangle, count) == min(next, count)

  if count > 0 { pieces_are_counted(share, triangle, next, count - 1) }
}

proof fn block_is_there<n>(share: Share<n>, sides: Sides, indices: [u32], number: Int) {
  spec kept = share.sorted.kept[number]
  spec start = share.first + number * block_size

  require share.is_sorted(sides, indices), 0 <= number < share.sorted.kept.size

  claim start < share.end
    and is_part(kept.mask, sides.whole(indices), start, start, start + block_size)
  claim kept.layout.fits(sides, indices, start)
    and (kept.layout is not :shifted(_) or kept.mask == u64.max_value())
}

// The share's last block may reach past its end, but only where the mesh has no triangles.
spec fn Share.reaches(self, indices: [u32], triangle: Int) -> Bool {
  triangle <= @end or @end == indices.size / 3
}

proof fn run_has_room<n>(share: Share<n>, sides: Sides, indices: [u32], high: Int) {
  require share.is_sorted(sides, indices),
    0 <= high <= share.first + share.sorted.kept.size * block_size
  claim share.reaches(indices, high)
    and sides.whole(indices).rank(high) <= sides.whole(indices).rank(share.end)
}

proof fn nothing_is_written<n>(
  share: Share<n>,
  column: Column,
  out: [u32],
  sides: Sides,
  indices: [u32],
  earlier: Int,
) {
  claim share.has_column(column, out, sides, indices, earlier, 0, share.first)
}

proof fn run_is_written<n>(
  share: Share<n>,
  column: Column,
  before: [u32],
  out: [u32],
  sides: Sides,
  indices: [u32],
  earlier: Int,
  at: Int,
  next: Int,
  low: Int,
  high: Int,
) {
  spec whole = sides.whole(indices)
  spec run = Run { whole, low, high }

  require share.is_cut(sides, indices),
    earlier >= 0,
    share.is_at(whole, at, next, low),
    low <= high,
    share.reaches(indices, high)
  require next == share.made.pieces.size or high <= share.made.pieces.slots[next].source
  require share.has_column(column, before, sides, indices, earlier, at, low)
  require if column is :sources {
    run.has_sources(out, before, at)
  } else {
    run.has_indices(out, before, at, sides, indices)
  }

  claim share.has_column(column, out, sides, indices, earlier, at + run.size(), high)

  prove every t in low..high {
    not whole.has(t) or share.slot(whole, t) == at + whole.rank(t) - whole.rank(low)
  } by {
    if whole.has(t) { pieces_are_counted(share, t, next, share.made.pieces.size) }
  }
}

proof fn piece_is_written<n>(
  share: Share<n>,
  column: Column,
  before: [u32],
  out: [u32],
  sides: Sides,
  indices: [u32],
  earlier: Int,
  at: Int,
  next: Int,
) {
  spec source = share.made.pieces.slots[next].source

  require share.is_cut(sides, indices), 0 <= next < share.made.pieces.size, 0 <= at
  require share.has_column(column, before, sides, indices, earlier, at, source)
  require out.size == before.size,
    column.width() * (at + 1) <= out.size,
    every i in 0..column.width() * at { out[i] == before[i] }
  require if column is :sources {
    out[at] == source
  } else {
    every i in 3 * at..3 * at + 3 { out[i] < share.points_end(earlier) }
  }

  claim share.has_column(column, out, sides, indices, earlier, at + 1, source)
}

proof fn all_is_written<n>(
  share: Share<n>,
  column: Column,
  out: [u32],
  sides: Sides,
  indices: [u32],
  earlier: Int,
  at: Int,
  next: Int,
) {
  spec high = share.first + share.sorted.kept.size * block_size

  require share.is_cut(sides, indices), share.is_at(sides.whole(indices), at, next, high)
  require share.has_column(column, out, sides, indices, earlier, at, high)

  claim at == share.triangle_count()
    and share.has_column(column, out, sides, indices, earlier, at, share.end)
}
