// The first stage. It finds the planes that each vertex is outside of, and so where in the output
// each of the others goes.

import masks
import parallel
import ../geometry { Plane, Problem, Vertex, blank_vertex, max_count }
import ./threads { write_parts }

// One vector measures this many vertices against a plane.
const row_size = 16
const block_size = 64

// Vertices are fetched into the cache this far ahead.
const fetch_ahead = 96

// One thread marks or copies this many vertices at a time.
pub const stretch_size = 4096
const stretch_blocks = stretch_size / block_size

// This many are marked, and then copied while they're still in the cache.
const wave_size = 64 * stretch_size

// A vertex has a byte in each layer, with a bit for each plane that it's outside of. All the planes
// after the first 31 share the last bit of the last layer.
const max_layers = 4
const layer_planes = 8
const last_bit: u8 = 0x80

// A bit for each of 64 vertices that's inside, and the number of earlier ones that are.
type Block { inside: u64 = 0, before: Rank = 0 }

type Rank = Int where 0 <= it <= max_count

// The lists never shrink, so that a large mesh after a small one doesn't have to fill them again.
pub type Marks {
  layers: [List<u8>; max_layers] = [[], [], [], []],
  blocks: List<Block> = [],
  bounds: List<Int> = [],
  pub readonly layer_count: Int where 1 <= it <= max_layers = 1,
  pub readonly vertex_count: Size = 0,
  pub readonly inside_count: Size = 0,
}

pub fn Marks.new() -> Marks { Marks {} }

pub inline fn Marks.layer(self, number: Int) -> [u8] { @layers[number][..@vertex_count] }

// Returns the bits of a layer that each stand for just one plane.
pub inline fn single_planes(layer: Int) -> u8 {
  if layer == max_layers - 1 { ~last_bit } else { 0xff }
}

// Returns the number of earlier vertices that are inside, which is an inside one's output index.
pub inline fn Marks.rank(self, vertex: u32) -> u32 {
  block = @blocks[Int(vertex) / block_size]
  u32(block.before + (block.inside & ((u64(1) << (vertex & 63)) - 1)).count_ones())
}

// If the vertices from `low` to `high` are all inside, their indexes all go down by the same amount
// in the output, which this returns.
pub inline fn Marks.shift(self, low: u32, high: u32) -> u32? {
  first = @rank(low)
  is_last_inside = (@blocks[Int(high) / block_size].inside >> (high & 63)) & 1 == 1
  if is_last_inside & (@rank(high) - first == high - low) { low - first } else { none }
}

// Returns whether the vertices from `low` to `high` are all outside a plane of the first layer.
pub inline fn Marks.are_outside(self, low: u32, high: u32, plane_bit: u8) -> Bool {
  for at in Int(low)..=Int(high) by block_size {
    // This can reach into the layer's padding.
    codes = @layers[0][at..at + block_size]
    if masks.bitmask_x64(k => codes[k] & plane_bit == 0).trailing_zeros()
        <= min(Int(high) - at, block_size - 1) {
      return false
    }
  }

  true
}

// Marks the vertices, and copies those that are inside to the start of `inside`, in order.
pub fn Marks.mark<n>(
  edit self,
  vertices: [Vertex<n>],
  planes: [Plane],
  edit inside: List<Vertex<n>>,
) fails Problem {
  block_count = vertices.size.ceil_div(block_size)
  @vertex_count = vertices.size
  @inside_count = 0
  @layer_count = planes.size.ceil_div(layer_planes).clamp(1, max_layers)
  @blocks.grow_to(block_count, Block {})
  for edit layer in @layers[..@layer_count] { layer.grow_to((block_count + 1) * block_size, 0) }

  for start in 0..vertices.size by wave_size {
    wave = vertices[start..].first_items(wave_size)
    if not @mark_wave(wave, start, planes) {
      bad = wave.find_where(vertex => not is_measurable(vertex.position, planes))
      if bad is some(at) { fail :bad_position(start + at) }
    }

    edit blocks = @blocks[start / block_size..][..wave.size.ceil_div(block_size)]
    first = @inside_count
    @inside_count = count_inside(first, edit blocks)

    @bounds.clear()
    for at in 0..blocks.size by stretch_blocks { @bounds.push(blocks[at].before) }
    @bounds.push(@inside_count)
    write_parts(edit inside, @bounds, blank_vertex<n>(), (k, edit part) => {
      copy_inside(
        wave.chunk_up_to(k, stretch_size),
        blocks.chunk_up_to(k, stretch_blocks),
        edit part,
      )
    })
  }
}

// Returns false if a distance may not be finite.
fn Marks.mark_wave<n>(edit self, wave: [Vertex<n>], start: Size, planes: [Plane]) -> Bool {
  edit blocks = @blocks[start / block_size..][..wave.size.ceil_div(block_size)]
  var is_finite = true
  for layer in 0..@layer_count {
    // With no planes, positions are still measured, so that one that isn't finite is noticed.
    rest = if planes.is_empty() { blank_planes[..] } else { planes[layer * layer_planes..] }
    own = if layer == max_layers - 1 { rest } else { rest.first_items(layer_planes) }
    edit codes = @layers[layer][start..][..blocks.size * block_size]
    if wave.size <= stretch_size {
      is_finite &= mark_layer(wave, own, layer == 0, edit codes, edit blocks)
    } else {
      var found = [true; wave_size / stretch_size]
      parallel.each_index(wave.size.ceil_div(stretch_size), k => {
        found[k] = mark_layer(
          wave.chunk_up_to(k, stretch_size),
          own,
          layer == 0,
          edit codes.chunk_up_to(k, stretch_size),
          edit blocks.chunk_up_to(k, stretch_blocks),
        )
      })

      is_finite &= not found.has(false)
    }
  }

  is_finite
}

const blank_planes = [Plane { x: 0.0, y: 0.0, z: 0.0, w: 0.0 }]

fn is_measurable(position: [F32; 4], planes: [Plane]) -> Bool {
  [x, y, z, w] = position
  position.all(number => number.is_finite())
    and planes.all(plane => distance(plane, x, y, z, w).is_finite())
}

// This has to round just as `PlaneGroup.measure` does, or cutting would disagree with sorting.
inline fn distance(plane: Plane, x: F32, y: F32, z: F32, w: F32) -> F32 {
  (plane.x * x + plane.y * y) + (plane.z * z + plane.w * w)
}

// Fills in one layer. Returns whether the sums of its distances are finite. They aren't if one of
// the distances isn't, and also if the distances are huge.
simd fn mark_layer<n>(
  vertices: [Vertex<n>],
  planes: [Plane],
  is_first: Bool,
  edit codes: [u8],
  edit blocks: [Block],
) -> Bool {
  var sums = [F32(0); row_size]
  for number, edit block in blocks {
    own = vertices.chunk_up_to(number, block_size)
    edit own_codes = codes.chunk(number, block_size)
    var inside: u64 = 0, at = 0
    while at + row_size <= own.size {
      for k in 0..row_size { own.prefetch(at + k + fetch_ahead) }
      row = own[at..at + row_size]
      found = mark_row(k => row[k].position, planes, edit own_codes[at..at + row_size], edit sums)
      inside |= found << at
      at += row_size
    }

    // The last vertex fills up the last row.
    if at < own.size {
      rest = own[at..]
      found = mark_row(
        k => rest[min(k, rest.size - 1)].position,
        planes,
        edit own_codes[at..at + row_size],
        edit sums,
      )
      inside |= (found & ((u64(1) << rest.size) - 1)) << at
    }

    block.inside = if is_first { inside } else { block.inside & inside }
  }

  masks.bitmask_x16(k => sums[k] - sums[k] != 0.0) == 0
}

// Returns a bit for each vertex that's inside all the planes.
inline fn mark_row(
  position: fn(Int) -> [F32; 4],
  planes: [Plane],
  edit codes: [u8],
  edit sums: [F32; row_size],
) -> u64 {
  require codes.size == row_size

  var x = [F32(0); row_size], y = [F32(0); row_size], z = [F32(0); row_size], w = [F32(0); row_size]
  for k in 0..row_size {
    (x[k], y[k], z[k], w[k]) = (position(k)[0], position(k)[1], position(k)[2], position(k)[3])
  }

  var outside = [u32(0); row_size], bit: u32 = 1
  for plane in planes {
    for k in 0..row_size {
      height = distance(plane, x[k], y[k], z[k], w[k])
      sums[k] += height
      outside[k] = if height < 0.0 { outside[k] | bit } else { outside[k] }
    }

    bit = min(2 * bit, u32(last_bit))
  }

  for k in 0..row_size { codes[k] = u8(outside[k]) }
  masks.bitmask_x16(k => outside[k] == 0)
}

simd fn count_inside(earlier: Rank, edit blocks: [Block]) -> Size {
  var count = earlier
  for edit block in blocks {
    block.before = count
    count += block.inside.count_ones()
  }

  count
}

simd fn copy_inside<n>(vertices: [Vertex<n>], blocks: [Block], edit out: [Vertex<n>]) {
  var at = 0
  for number, block in blocks {
    own = vertices.chunk_up_to(number, block_size)
    if block.inside == u64.max_value() {
      out[at..at + block_size].copy_from(own)
      at += block_size
    } else {
      var left = block.inside
      while left != 0 {
        out[at] = own[masks.first_set_bit(left)]
        left = masks.clear_first_set_bit(left)
        at += 1
      }
    }
  }
}
