// The first stage. It finds the planes that each vertex is outside of, and so where in the output
// each of the others goes.

part proofs/marking

import masks
import parallel
import ../geometry { Plane, Problem, Vertex, blank_vertex, max_count }
import ../flags {
  all_ranks_rise, full_mask_has_ranks, full_range_has_all, gap_has_one_rank, is_mask,
  mask_has_count, mask_has_rank, rank_is_within, ranks_rise,
}
import ../sides {
  Sides, are_copied, blank_has_no_sides, has_item, height, is_in_reach, is_inside, is_outside,
}
import ./threads { write_parts }

// One vector measures this many vertices against a plane.
const row_size = 16
const block_size = 64

// Vertices are fetched into the cache this far ahead.
const fetch_ahead = 96

// One thread marks or copies this many vertices at a time.
pub const stretch_size = 4096
const stretch_blocks = stretch_size / block_size

// This many are marked, and then copied while they're still in the cache.
const wave_size = 64 * stretch_size

// A vertex has a byte in each layer, with a bit for each plane that it's outside of. All the planes
// after the first 31 share the last bit of the last layer.
const max_layers = 4
const layer_planes = 8
const last_bit: u8 = 0x80

// A bit for each of 64 vertices that's inside, and the number of earlier ones that are.
type Block { inside: u64 = 0, before: Rank = 0 }

type Rank = Int where 0 <= it <= max_count

// The lists never shrink, so that a large mesh after a small one doesn't have to fill them again.
pub type Marks {
  layers: [List<u8>; max_layers] = [[], [], [], []],
  blocks: List<Block> = [],
  bounds: List<Int> = [],
  pub readonly layer_count: Int where 1 <= it <= max_layers = 1,
  pub readonly vertex_count: Size = 0,
  pub readonly inside_count: Size = 0,

  // What was marked last.
  pub readonly sides: ProofOnly<Sides> = proof_only(Sides {}),
}

// Whether the marks tell the truth about `sides`, as they do once `mark` has succeeded.
pub spec fn Marks.are_right(self) -> Bool {
  @vertex_count == @sides.positions.size
    and @vertex_count <= max_count
    and @inside_count == @sides.rank(@vertex_count)
    and @have_room()
    and @have_codes(@vertex_count)
    and are_ranked(@blocks, @sides, 0, @vertex_count.ceil_div(block_size))
}

pub fn Marks.new() -> Marks { Marks {} }

pub inline fn Marks.layer(self, number: Int) -> [u8] {
  proved require @are_right(), 0 <= number < @layer_count
  claim never panics
  claim result.size == @vertex_count
  claim every v in 0..@vertex_count { result[v] == @code(number, v) }

  @layers[number][..@vertex_count]
}

// Returns the bits of a layer that each stand for just one plane.
pub inline fn single_planes(layer: Int) -> u8 {
  if layer == max_layers - 1 { ~last_bit } else { 0xff }
}

// Returns the number of earlier vertices that are inside, which is an inside one's output index.
pub inline fn Marks.rank(self, vertex: u32) -> u32 {
  claim if @are_right() and vertex < @vertex_count { result == @sides.rank(vertex) }

  proof if @are_right() and vertex < @vertex_count {
    block_has_rank(@blocks, @sides, @vertex_count.ceil_div(block_size), vertex)
  }

  block = @blocks[Int(vertex) / block_size]
  u32(block.before + (block.inside & ((u64(1) << (vertex & 63)) - 1)).count_ones())
}

// If the vertices from `low` to `high` are all inside, their indexes all go down by the same amount
// in the output, which this returns.
pub inline fn Marks.shift(self, low: u32, high: u32) -> u32? {
  proved require @are_right(), low <= high < @vertex_count
  claim never panics
  claim if result is some(amount) {
    every v in Int(low)..=Int(high) { @sides.has_inside(v) and @sides.rank(v) == v - amount }
  }

  proof ranks_rise(@sides.inside(), low, high)
  proof full_range_has_all(@sides.inside(), low, high)
  proof block_has_rank(@blocks, @sides, @vertex_count.ceil_div(block_size), high)
  first = @rank(low)
  is_last_inside = (@blocks[Int(high) / block_size].inside >> (high & 63)) & 1 == 1
  if is_last_inside & (@rank(high) - first == high - low) { low - first } else { none }
}

// Returns whether the vertices from `low` to `high` are all outside a plane of the first layer.
pub inline fn Marks.are_outside(self, low: u32, high: u32, plane_bit: u8) -> Bool {
  proved require @are_right(), high < @vertex_count
  claim never panics
  claim if result {
    every v in Int(low)..=Int(high) { @code(0, v) & plane_bit != 0 }
  }

  for at in Int(low)..=Int(high) by block_size {
    // This can reach into the layer's padding.
    codes = @layers[0][at..at + block_size]
    if masks.bitmask_x64(k => codes[k] & plane_bit == 0).trailing_zeros()
        <= min(Int(high) - at, block_size - 1) {
      return false
    }
  }

  true
}

// Marks the vertices, and copies those that are inside to the start of `inside`, in order.
pub fn Marks.mark<n>(
  edit self,
  vertices: [Vertex<n>],
  planes: [Plane],
  edit inside: List<Vertex<n>>,
) fails Problem {
  spec sides = Sides.of(vertices, planes)

  proved require vertices.size <= max_count
  claim never panics
  claim terminates
  claim if succeeds { @are_right() and identical(@sides, sides) }
  claim if succeeds {
    inside.size >= @inside_count and are_copied(vertices, sides, inside, vertices.size)
  }

  claim if succeeds {
    every v in 0..vertices.size { sides.has_in_reach(v) }
  }

  claim if fails problem {
    problem is :bad_position(v) and sides.is_first_out_of_reach(v)
  }

  @sides = proof_only(sides)
  block_count = vertices.size.ceil_div(block_size)
  @vertex_count = vertices.size
  @inside_count = 0
  @layer_count = planes.size.ceil_div(layer_planes).clamp(1, max_layers)
  @blocks.grow_to(block_count, Block {})
  for layer in 0..@layer_count {
    invariant every l in 0..layer { @layers[l].size >= (block_count + 1) * block_size }

    @layers[layer].grow_to((block_count + 1) * block_size, 0)
  }

  for start in 0..vertices.size by wave_size {
    spec done = min(start, vertices.size)

    invariant @have_codes(done) and are_ranked(@blocks, sides, 0, done.ceil_div(block_size))
    invariant @inside_count == sides.rank(done) and inside.size >= @inside_count
    invariant are_copied(vertices, sides, inside, done)
    invariant every v in 0..done { sides.has_in_reach(v) }

    wave = vertices[start..].first_items(wave_size)
    if not @mark_wave(wave, start, planes) {
      bad = wave.find_where(vertex => not is_measurable(vertex.position, planes))
      if bad is some(at) { fail :bad_position(start + at) }
    }

    edit blocks = @blocks[start / block_size..][..wave.size.ceil_div(block_size)]
    @inside_count = count_inside(@inside_count, edit blocks, @sides, start)
    copy_wave(wave, blocks, @inside_count, edit @bounds, edit inside, @sides, start)
  }
}

// Returns false if a distance may not be finite.
fn Marks.mark_wave<n>(edit self, wave: [Vertex<n>], start: Size, planes: [Plane]) -> Bool {
  spec first_block = start / block_size
  spec block_count = wave.size.ceil_div(block_size)

  proved require is_wave(wave, start, @sides), identical(planes, @sides.planes)
  proved require @vertex_count == @sides.positions.size, @have_room(), @have_codes(start)
  claim identical(@sides, old @sides)
    and @vertex_count == old @vertex_count
    and @inside_count == old @inside_count
  claim @have_room() and @have_codes(start + wave.size)
  claim @blocks.size == old @blocks.size
    and every b in 0..first_block { @blocks[b] == (old @blocks)[b] }
  claim every b in first_block..first_block + block_count {
    is_mask(@blocks[b].inside, @sides.inside(), b * block_size)
  }

  claim if result {
    every v in start..start + wave.size { @sides.has_in_reach(v) }
  }

  edit blocks = @blocks[start / block_size..][..wave.size.ceil_div(block_size)]
  var is_finite = true
  for layer in 0..@layer_count {
    invariant if layer > 0 {
      every i in 0..block_count * block_size {
        is_set(blocks, i) == (i < wave.size and is_inside_layers(wave[i].position, planes, layer))
      }
    }

    invariant if is_finite {
      every i in 0..wave.size { is_finite_in_layers(wave[i].position, planes, layer) }
    }

    // With no planes, positions are still measured, so that one that isn't finite is noticed.
    rest = if planes.is_empty() { blank_planes[..] } else { planes[layer * layer_planes..] }
    own = if layer == max_layers - 1 { rest } else { rest.first_items(layer_planes) }
    prove identical(own, planes_of_layer(planes, layer))
    edit codes = @layers[layer][start..][..blocks.size * block_size]
    is_finite &= mark_stretches(wave, own, layer == 0, edit codes, edit blocks)
  }

  prove every i in 0..wave.size {
    is_inside_layers(wave[i].position, planes, @layer_count) == @sides.has_inside(start + i)
      and (not is_finite or @sides.has_in_reach(start + i))
  } by {
    layers_have_all_planes(wave[i].position, planes)
  }

  prove every b in 0..block_count {
    is_mask(blocks[b].inside, @sides.inside(), start + b * block_size)
  } by {
    set_bits_make_mask(blocks, @sides, start, b)
  }

  is_finite
}

// Does what `mark_layer` does, with a thread for each stretch.
inline fn mark_stretches<n>(
  wave: [Vertex<n>],
  planes: [Plane],
  is_first: Bool,
  edit codes: [u8],
  edit blocks: [Block],
) -> Bool {
  proved require wave.size <= wave_size,
    blocks.size == wave.size.ceil_div(block_size),
    codes.size == blocks.size * block_size
  claim every i in 0..wave.size { is_code(codes[i], wave[i].position, planes) }
  claim every i in 0..codes.size {
    is_set(blocks, i)
      == (i < wave.size
        and is_inside(wave[i].position, planes)
        and (is_first or is_set(old blocks, i)))
  }

  claim if result {
    every i in 0..wave.size { has_finite_heights(wave[i].position, planes) }
  }

  if wave.size <= stretch_size {
    return mark_layer(wave, planes, is_first, edit codes, edit blocks)
  }

  var found = [true; wave_size / stretch_size]
  parallel.each_index(wave.size.ceil_div(stretch_size), k => {
    invariant every i in 0..min(k * stretch_size, wave.size) {
      is_code(codes[i], wave[i].position, planes)
        and (not found[i / stretch_size] or has_finite_heights(wave[i].position, planes))
    }

    invariant every i in 0..min(k * stretch_size, codes.size) {
      is_set(blocks, i)
        == (i < wave.size
          and is_inside(wave[i].position, planes)
          and (is_first or is_set(old blocks, i)))
    }

    found[k] = mark_layer(
      wave.chunk_up_to(k, stretch_size),
      planes,
      is_first,
      edit codes.chunk_up_to(k, stretch_size),
      edit blocks.chunk_up_to(k, stretch_blocks),
    )
  })

  not found.has(false)
}

const blank_planes = [Plane { x: 0.0, y: 0.0, z: 0.0, w: 0.0 }]

fn is_measurable(position: [F32; 4], planes: [Plane]) -> Bool {
  claim result == is_in_reach(position, planes)

  [x, y, z, w] = position
  position.all(number => number.is_finite())
    and planes.all(plane => distance(plane, x, y, z, w).is_finite())
}

// This has to round just as `PlaneGroup.measure` does, or cutting would disagree with sorting.
inline fn distance(plane: Plane, x: F32, y: F32, z: F32, w: F32) -> F32 {
  claim identical(result, height([x, y, z, w], plane))

  (plane.x * x + plane.y * y) + (plane.z * z + plane.w * w)
}

// Fills in one layer. Returns whether the sums of its distances are finite. They aren't if one of
// the distances isn't, and also if the distances are huge.
simd fn mark_layer<n>(
  vertices: [Vertex<n>],
  planes: [Plane],
  is_first: Bool,
  edit codes: [u8],
  edit blocks: [Block],
) -> Bool {
  proved require blocks.size == vertices.size.ceil_div(block_size),
    codes.size == blocks.size * block_size
  claim every i in 0..vertices.size { is_code(codes[i], vertices[i].position, planes) }
  claim every i in 0..codes.size {
    is_set(blocks, i)
      == (i < vertices.size
        and is_inside(vertices[i].position, planes)
        and (is_first or is_set(old blocks, i)))
  }

  claim if result {
    every i in 0..vertices.size { has_finite_heights(vertices[i].position, planes) }
  }

  var sums = [F32(0); row_size]
  for number, edit block in blocks {
    invariant every i in 0..number * block_size {
      is_set(blocks, i)
        == (i < vertices.size
          and is_inside(vertices[i].position, planes)
          and (is_first or is_set(old blocks, i)))
    }

    invariant if are_finite(sums) {
      every i in 0..min(number * block_size, vertices.size) {
        has_finite_heights(vertices[i].position, planes)
      }
    }

    own = vertices.chunk_up_to(number, block_size)
    inside = mark_block(own, planes, edit codes.chunk(number, block_size), edit sums)
    block.inside = if is_first { inside } else { block.inside & inside }
  }

  masks.bitmask_x16(k => sums[k] - sums[k] != 0.0) == 0
}

// Returns a bit for each vertex that's inside all the planes.
inline fn mark_block<n>(
  own: [Vertex<n>],
  planes: [Plane],
  edit codes: [u8],
  edit sums: [F32; row_size],
) -> u64 {
  proved require own.size <= block_size, codes.size == block_size
  claim every i in 0..own.size { is_code(codes[i], own[i].position, planes) }
  claim every i in 0..block_size {
    has_bit(result, i) == (i < own.size and is_inside(own[i].position, planes))
  }

  claim if are_finite(sums) {
    are_finite(old sums) and every i in 0..own.size { has_finite_heights(own[i].position, planes) }
  }

  var inside: u64 = 0, at = 0
  while at + row_size <= own.size {
    invariant 0 <= at <= own.size and at % row_size == 0
    invariant every i in 0..block_size {
      has_bit(inside, i) == (i < at and is_inside(own[i].position, planes))
    }

    invariant if are_finite(sums) {
      are_finite(old sums) and every i in 0..at { has_finite_heights(own[i].position, planes) }
    }

    for k in 0..row_size { own.prefetch(at + k + fetch_ahead) }
    found = mark_row(own[at..at + row_size], planes, edit codes[at..at + row_size], edit sums)
    proof row_is_added(inside, found, at)
    inside |= found << at
    at += row_size
  }

  if at < own.size {
    rest = own[at..]
    found = mark_row(rest, planes, edit codes[at..at + row_size], edit sums)
    inside |= (found & ((u64(1) << rest.size) - 1)) << at
  }

  inside
}

// The same, for one vector's vertices. If there are too few, the last one fills it up.
inline fn mark_row<n>(
  row: [Vertex<n>],
  planes: [Plane],
  edit codes: [u8],
  edit sums: [F32; row_size],
) -> u64 {
  require row.size > 0, codes.size == row_size
  claim result < 1 << row_size
  claim every k in 0..row_size { is_code(codes[k], in_lane(row, k), planes) }
  claim every k in 0..row_size { has_bit(result, k) == is_inside(in_lane(row, k), planes) }
  claim if are_finite(sums) {
    are_finite(old sums) and every k in 0..row_size { has_finite_heights(in_lane(row, k), planes) }
  }

  var x = [F32(0); row_size], y = [F32(0); row_size], z = [F32(0); row_size], w = [F32(0); row_size]
  for k in 0..row_size {
    position = row[min(k, row.size - 1)].position
    (x[k], y[k], z[k], w[k]) = (position[0], position[1], position[2], position[3])
  }

  var outside = [u32(0); row_size], bit: u32 = 1
  for done, plane in planes {
    invariant bit == 1 << min(done, layer_planes - 1)
    invariant every k in 0..row_size { outside[k] == code_of(in_lane(row, k), planes, done) }
    invariant every k in 0..row_size {
      if sums[k].is_finite() {
        (old sums)[k].is_finite()
          and every p in 0..done { height(in_lane(row, k), planes[p]).is_finite() }
      }
    }

    spec (outside_before, sums_before) = (outside, sums)
    for k in 0..row_size {
      above = distance(plane, x[k], y[k], z[k], w[k])
      sums[k] += above
      outside[k] = if above < 0.0 { outside[k] | bit } else { outside[k] }
    }

    prove every k in 0..row_size {
      if sums[k].is_finite() {
        sums_before[k].is_finite() and height(in_lane(row, k), plane).is_finite()
      }
    }

    bit = min(2 * bit, u32(last_bit))
  }

  for k in 0..row_size { codes[k] = u8(outside[k]) }
  masks.bitmask_x16(k => outside[k] == 0)
}

// `start` is the number of the blocks' first vertex.
simd fn count_inside(
  earlier: Rank,
  edit blocks: [Block],
  sides: ProofOnly<Sides>,
  start: Size,
) -> Size {
  proved require start >= 0, sides.positions.size <= max_count, earlier == sides.rank(start)
  proved require every b in 0..blocks.size {
    is_mask(blocks[b].inside, sides.inside(), start + b * block_size)
  }

  claim are_ranked(blocks, sides, start, blocks.size)
  claim result == sides.rank(start + blocks.size * block_size)

  var count = earlier
  for number, edit block in blocks {
    invariant count == sides.rank(start + number * block_size)

    proof mask_has_count(block.inside, sides.inside(), start + number * block_size)
    proof rank_is_within(sides.inside(), start + number * block_size)
    block.before = count
    count += block.inside.count_ones()
  }

  count
}

// Copies a wave's vertices that are inside to their places in `inside`, which end at `end`.
inline fn copy_wave<n>(
  wave: [Vertex<n>],
  blocks: [Block],
  end: Size,
  edit bounds: List<Int>,
  edit inside: List<Vertex<n>>,
  sides: ProofOnly<Sides>,
  start: Size,
) {
  proved require is_wave(wave, start, sides),
    end == sides.rank(start + wave.size),
    inside.size >= sides.rank(start)
  proved require blocks.size == wave.size.ceil_div(block_size),
    are_ranked(blocks, sides, start, blocks.size)
  claim inside.size >= end
  claim every j in 0..sides.rank(start) {
    j < inside.size and identical(inside[j], (old inside)[j])
  }

  claim every i in 0..wave.size {
    if sides.has_inside(start + i) { has_item(inside, sides.rank(start + i), wave[i]) }
  }

  bounds.clear()
  for k in 0..wave.size.ceil_div(stretch_size) {
    invariant bounds.size == k
      and every j in 0..k { bounds[j] == sides.rank(start + j * stretch_size) }

    bounds.push(blocks[k * stretch_blocks].before)
  }

  bounds.push(end)
  proof all_ranks_rise(sides.inside())

  prove every j in 0..bounds.size {
    every i in 0..=j { 0 <= bounds[i] <= bounds[j] <= end }
  }

  write_parts(edit inside, bounds, blank_vertex<n>(), (k, edit part) => {
    invariant inside.size >= end
    invariant every j in 0..sides.rank(start) { identical(inside[j], (old inside)[j]) }
    invariant every i in 0..min(k * stretch_size, wave.size) {
      if sides.has_inside(start + i) { has_item(inside, sides.rank(start + i), wave[i]) }
    }

    copy_inside(
      wave.chunk_up_to(k, stretch_size),
      blocks.chunk_up_to(k, stretch_blocks),
      edit part,
      sides,
      start + k * stretch_size,
    )
  })
}

simd fn copy_inside<n>(
  vertices: [Vertex<n>],
  blocks: [Block],
  edit out: [Vertex<n>],
  sides: ProofOnly<Sides>,
  start: Size,
) {
  spec first = sides.rank(start)

  proved require is_wave(vertices, start, sides), blocks.size == vertices.size.ceil_div(block_size)
  proved require are_ranked(blocks, sides, start, blocks.size),
    out.size == sides.rank(start + vertices.size) - first
  claim every i in 0..vertices.size {
    if sides.has_inside(start + i) { has_item(out, sides.rank(start + i) - first, vertices[i]) }
  }

  proof all_ranks_rise(sides.inside())
  var at = 0
  for number, block in blocks {
    spec base = number * block_size

    invariant at == sides.rank(start + base) - first
    invariant every i in 0..min(base, vertices.size) {
      if sides.has_inside(start + i) { has_item(out, sides.rank(start + i) - first, vertices[i]) }
    }

    own = vertices.chunk_up_to(number, block_size)
    prove is_mask(block.inside, sides.inside(), start + base)
    if block.inside == u64.max_value() {
      proof full_mask_has_ranks(block.inside, sides.inside(), start + base)
      out[at..at + block_size].copy_from(own)
      at += block_size
    } else {
      var left = block.inside
      spec var next = base
      while left != 0 {
        decreases left
        invariant base <= next <= base + block_size and at == sides.rank(start + next) - first
        invariant every k in 0..block_size {
          has_bit(left, k) == (base + k >= next and sides.has_inside(start + base + k))
        }

        invariant every i in 0..min(next, vertices.size) {
          if sides.has_inside(start + i) {
            has_item(out, sides.rank(start + i) - first, vertices[i])
          }
        }

        bit = masks.first_set_bit(left)

        proof gap_has_one_rank(sides.inside(), start + next, start + base + bit)
        out[at] = own[bit]
        left = masks.clear_first_set_bit(left)
        at += 1
        spec next = base + bit + 1
      }
    }
  }
}
