import ./tests/planes { right_of_zero }

fn vertex(x: F32, y: F32) -> Vertex<0> { Vertex { position: [x, y, 0.0, 1.0], attributes: [] } }

// Returns the number of visible vertices. A mesh at the real limit would take over 24 GB.
fn clip_within(limit: Size, vertices: [Vertex<0>], indices: [u32], planes: [Plane]) -> Size {
  var work = Work<0> { ..Work<0>.new(), limit }, visible = Visible<0> {}
  work.clip(vertices, indices, planes, edit visible)
  visible.vertices.size
}

test "a mesh can have as many vertices and triangles as the limit, and no more" {
  point = vertex(1, 0)
  expect Work<0>.new().limit == 2_147_483_648
  expect clip_within(5, [point; 5], [u32(0); 15], []) == 5
  expect clip_within(5, [point; 6], [u32(0); 15], []) fails :too_large
  expect clip_within(5, [point; 5], [u32(0); 18], []) fails :too_large
}

test "a mesh's size is reported after an incomplete triangle, and before its other faults" {
  lost = vertex(F32.nan(), 0)
  nowhere = Plane { ..right_of_zero, w: F32.nan() }
  expect clip_within(5, [lost; 6], [9, 9], [nowhere]) fails :partial_triangle
  expect clip_within(5, [lost; 6], [9, 9, 9], [nowhere]) fails :too_large
  expect clip_within(6, [lost; 6], [9, 9, 9], [nowhere]) fails :bad_plane(0)
  expect clip_within(6, [lost; 6], [9, 9, 9], [right_of_zero]) fails :bad_position(0)
}

test "new points count against the limit, on one thread or several" {
  count = each(1, 2 * batch_size)
  corners = [vertex(-1, 0), vertex(1, 0), vertex(1, 1)]
  indices = [u32(0), 1, 2].repeat(count)
  needed = 2 + 2 * count
  expect clip_within(needed, corners, indices, [right_of_zero]) == needed
  expect clip_within(needed - 1, corners, indices, [right_of_zero]) fails :too_large
}
