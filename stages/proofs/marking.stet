// What the marks mean, and why marking gets them right.

part of marking

// A vertex's byte in a layer, once it's been measured against `count` of that layer's planes.
spec fn code_of(position: [F32; 4], planes: [Plane], count: Int) -> u32 {
  require 0 <= count <= planes.size
  claim result < 256
  claim (result == 0) == every p in 0..count { not is_outside(position, planes[p]) }

  if count == 0 { return 0 }
  earlier = code_of(position, planes, count - 1)
  if is_outside(position, planes[count - 1]) {
    earlier | (u32(1) << min(count - 1, layer_planes - 1))
  } else {
    earlier
  }
}

spec fn is_code(code: u8, position: [F32; 4], planes: [Plane]) -> Bool {
  opaque

  code == code_of(position, planes, planes.size)
}

spec fn has_finite_heights(position: [F32; 4], planes: [Plane]) -> Bool {
  opaque

  every p in 0..planes.size { height(position, planes[p]).is_finite() }
}

spec fn are_finite(sums: [F32; row_size]) -> Bool {
  every k in 0..row_size { sums[k].is_finite() }
}

spec fn is_set(blocks: [Block], vertex: Int) -> Bool {
  0 <= vertex < blocks.size * block_size
    and has_bit(blocks[vertex / block_size].inside, vertex % block_size)
}

proof fn row_is_added(inside: u64, found: u64, at: Int) {
  require 0 <= at <= block_size - row_size, found < 1 << row_size
  claim found << at < 1 << 64
  claim every i in 0..block_size {
    has_bit(inside | (found << at), i)
      == (has_bit(inside, i) or (at <= i < at + row_size and has_bit(found, i - at)))
  }
}

spec fn in_lane<n>(row: [Vertex<n>], lane: Int) -> [F32; 4] {
  require row.size > 0, lane >= 0

  row[min(lane, row.size - 1)].position
}

spec fn layers_for(planes: [Plane]) -> Int {
  min(max(planes.size.ceil_div(layer_planes), 1), max_layers)
}

spec fn planes_of_layer(planes: [Plane], layer: Int) -> [Plane] {
  opaque

  start = min(max(layer * layer_planes, 0), planes.size)
  end = if layer == max_layers - 1 { planes.size } else { min(start + layer_planes, planes.size) }
  if planes.size == 0 { blank_planes } else { planes[start..end] }
}

spec fn is_inside_layers(position: [F32; 4], planes: [Plane], count: Int) -> Bool {
  count <= 0
    or (is_inside_layers(position, planes, count - 1)
      and is_inside(position, planes_of_layer(planes, count - 1)))
}

spec fn is_finite_in_layers(position: [F32; 4], planes: [Plane], count: Int) -> Bool {
  count <= 0
    or (is_finite_in_layers(position, planes, count - 1)
      and has_finite_heights(position, planes_of_layer(planes, count - 1)))
}

proof fn layers_have_planes(position: [F32; 4], planes: [Plane], count: Int) {
  spec end = if count == max_layers { planes.size } else { min(count * layer_planes, planes.size) }

  require planes.size > 0, 0 <= count <= layers_for(planes)

  claim is_inside_layers(position, planes, count)
    == every p in 0..end { not is_outside(position, planes[p]) }
  claim if is_finite_in_layers(position, planes, count) {
    every p in 0..end { height(position, planes[p]).is_finite() }
  }

  if count > 0 { layers_have_planes(position, planes, count - 1) }
}

proof fn layers_have_all_planes(position: [F32; 4], planes: [Plane]) {
  claim is_inside_layers(position, planes, layers_for(planes)) == is_inside(position, planes)
  claim if is_finite_in_layers(position, planes, layers_for(planes)) {
    is_in_reach(position, planes)
  }

  if planes.size == 0 {
    own = planes_of_layer(planes, 0)
    blank_has_no_sides(position, own[0])
  } else {
    layers_have_planes(position, planes, layers_for(planes))
  }
}

// Whether these are the vertices from `start` on, and are whole blocks unless they're the last.
spec fn is_wave<n>(wave: [Vertex<n>], start: Int, sides: Sides) -> Bool {
  start >= 0
    and start % block_size == 0
    and wave.size <= wave_size
    and start + wave.size <= sides.positions.size <= max_count
    and (wave.size % block_size == 0 or start + wave.size == sides.positions.size)
    and every i in 0..wave.size { identical(wave[i].position, sides.positions[start + i]) }
}

spec fn Marks.have_room(self) -> Bool {
  @layer_count == layers_for(@sides.planes)
    and @blocks.size >= @vertex_count.ceil_div(block_size)
    and every l in 0..@layer_count {
      @layers[l].size >= (@vertex_count.ceil_div(block_size) + 1) * block_size
    }
}

spec fn Marks.have_codes(self, count: Int) -> Bool {
  every l in 0..@layer_count {
    every v in 0..count {
      v < @layers[l].size
        and v < @sides.positions.size
        and is_code(@layers[l][v], @sides.positions[v], planes_of_layer(@sides.planes, l))
    }
  }
}

pub spec fn Marks.code(self, layer: Int, vertex: Int) -> u8 {
  if 0 <= layer < max_layers and 0 <= vertex < @layers[layer].size {
    @layers[layer][vertex]
  } else {
    0
  }
}

// Whether the first `count` blocks are right for the vertices from `start` on.
spec fn are_ranked(blocks: [Block], sides: Sides, start: Int, count: Int) -> Bool {
  every b in 0..count {
    b < blocks.size
      and is_mask(blocks[b].inside, sides.inside(), start + b * block_size)
      and blocks[b].before == sides.rank(start + b * block_size)
  }
}

proof fn set_bits_make_mask(blocks: [Block], sides: Sides, start: Int, b: Int) {
  require 0 <= b < blocks.size,
    every i in 0..blocks.size * block_size { is_set(blocks, i) == sides.has_inside(start + i) }
  claim is_mask(blocks[b].inside, sides.inside(), start + b * block_size)
}

proof fn block_has_rank(blocks: [Block], sides: Sides, count: Int, vertex: u32) {
  require are_ranked(blocks, sides, 0, count), vertex < count * block_size
  claim Int(vertex) / block_size < blocks.size
  claim sides.rank(vertex)
    == blocks[Int(vertex) / block_size].before
      + (blocks[Int(vertex) / block_size].inside & ((u64(1) << (vertex & 63)) - 1)).count_ones()
  claim sides.has_inside(vertex)
    == ((blocks[Int(vertex) / block_size].inside >> (vertex & 63)) & 1 == 1)

  b = Int(vertex) / block_size
  mask_has_rank(blocks[b].inside, sides.inside(), b * block_size, vertex & 63)
}

pub proof fn codes_tell_inside(marks: Marks, vertex: Int) {
  require marks.are_right(), 0 <= vertex < marks.vertex_count
  claim marks.sides.has_inside(vertex)
    == every l in 0..marks.layer_count { marks.code(l, vertex) == 0 }

  position = marks.sides.positions[vertex]
  planes = marks.sides.planes
  layers_have_all_planes(position, planes)

  inside_each_layer(position, planes, marks.layer_count)
}

proof fn inside_each_layer(position: [F32; 4], planes: [Plane], count: Int) {
  claim is_inside_layers(position, planes, count)
    == every l in 0..count { is_inside(position, planes_of_layer(planes, l)) }

  if count > 0 { inside_each_layer(position, planes, count - 1) }
}

proof fn code_has_bit(position: [F32; 4], planes: [Plane], count: Int, k: Int) {
  require 0 <= count <= planes.size,
    0 <= k < layer_planes,
    k < layer_planes - 1 or count <= layer_planes
  claim has_bit(code_of(position, planes, count), k)
    == (k < count and is_outside(position, planes[k]))

  if count > 0 { code_has_bit(position, planes, count - 1, k) }
}

proof fn bit_is_outside(marks: Marks, layer: Int, k: Int, vertex: Int) {
  spec p = layer * layer_planes + k

  require marks.are_right(), 0 <= vertex < marks.vertex_count, 0 <= layer < marks.layer_count
  require 0 <= k < layer_planes, p < 31, has_bit(marks.code(layer, vertex), k)

  claim p < marks.sides.planes.size
    and is_outside(marks.sides.positions[vertex], marks.sides.planes[p])

  position = marks.sides.positions[vertex]
  own = planes_of_layer(marks.sides.planes, layer)
  code_has_bit(position, own, own.size, k)
  blank_has_no_sides(position, blank_planes[0])
}

pub proof fn shared_bit_hides(marks: Marks, layer: Int, a: u32, b: u32, c: u32) {
  spec shared =
    marks.code(layer, a) & marks.code(layer, b) & marks.code(layer, c) & single_planes(layer)

  require marks.are_right(), max(a, max(b, c)) < marks.vertex_count, 0 <= layer < marks.layer_count

  claim if shared != 0 { marks.sides.hides(a, b, c) }

  if shared != 0 {
    k = shared.trailing_zeros()
    prove k < layer_planes and has_bit(shared, k)
    bit_is_outside(marks, layer, k, a)
    bit_is_outside(marks, layer, k, b)
    bit_is_outside(marks, layer, k, c)
  }
}
