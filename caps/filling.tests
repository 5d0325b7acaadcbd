import random
import ./loops { Tracer, around }

const upward = Plane { x: 0.0, y: 0.0, z: 1.0, w: 0.0 }

type Place = (F64, F64)
type Drawing { pool: Pool = Pool.new(), border: List<Step> = [] }

fn Drawing.add_loop(edit self, corners: [(F32, F32)], height: F32 = 0.0) {
  @border.extend(around(corners.map(((x, y)) => @pool.at([x, y, height, 1.0]))))
}

// Also checks that the triangles leave exactly the border.
fn Drawing.filled(edit self) -> List<Triangle> {
  var filler = Filler.new(), tracer = Tracer.new(), triangles = List<Triangle>()
  filler.fill(@border, upward, edit @pool, edit triangles)

  var left = triangles.flat_map(corners => around(corners)) + @border.map(step => step.reversed())
  tracer.cancel(edit left)
  expect left.is_empty()
  triangles
}

fn Drawing.place(self, point: PointId) -> Place {
  (F64(@pool.position(point)[0]), F64(@pool.position(point)[1]))
}

fn area(a: Place, b: Place, c: Place) -> F64 {
  ((b.0 - a.0) * (c.1 - a.1) - (b.1 - a.1) * (c.0 - a.0)) / 2.0
}

fn Drawing.area(self, triangle: Triangle) -> F64 {
  area(@place(triangle[0]), @place(triangle[1]), @place(triangle[2]))
}

// Counts the steps that cross a ray. It's none for a place that's within rounding of a step's line.
fn Drawing.winding(self, steps: [Step], at: Place) -> Int? {
  var winding = 0
  for step in steps {
    (a, b) = (@place(step.from), @place(step.to))
    if (a.1 <= at.1) == (b.1 <= at.1) { continue }
    if area(a, b, at).abs() < 1e-5 { return none }
    if (area(a, b, at) > 0.0) == (b.1 > a.1) {
      winding += if b.1 > a.1 { 1 } else { -1 }
    }
  }

  winding
}

test "a square with a hole has eight triangles, which wind as its outside does" {
  var drawing = Drawing {}
  flip: F32 = each(1.0, -1.0)
  drawing.add_loop([(0, 0), (3 * flip, 0), (3 * flip, 3), (0, 3)])
  drawing.add_loop([(flip, 1), (flip, 2), (2 * flip, 2), (2 * flip, 1)])
  areas = drawing.filled().map(triangle => F64(flip) * drawing.area(triangle))
  expect areas.size == 8 and areas.all(size => size > 0.0) and areas.sum() == 8.0
}

test "points along a straight side leave no empty triangle" {
  var drawing = Drawing {}
  drawing.add_loop([(0, 0), (1, 0), (2, 0), (2, 1), (2, 2), (1, 2), (0, 2), (0, 1)])
  areas = drawing.filled().map(triangle => drawing.area(triangle))
  expect areas.size == 6 and areas.all(size => size > 0.0)
}

// On so small a grid, loops share points, overlap along lines, and cross several at one place. The
// wobble turns each of those into a near miss.
test "any loops are covered as often as they go around, and in the same direction" (seed: u64) {
  var rng = random.new(seed), drawing = Drawing {}
  size = rng.between(2, 6)
  wobble = [0.0, 0.0, 3e-7, 1.0][rng.below(4)]
  for _ in 0..rng.between(1, 4) {
    numbers = List.filled_by(16, _ => F32(F64(rng.below(size)) + wobble * rng.float()))
    corners = List.filled_by(rng.between(1, 8), at => (numbers[2 * at], numbers[2 * at + 1]))
    drawing.add_loop(corners, height: F32(rng.below(2)) * 1e-7)
  }

  triangles = drawing.filled()
  for _ in 0..20 {
    at = (F64(size) * rng.float(), F64(size) * rng.float())
    winding = drawing.winding(drawing.border, at) else continue
    layers = triangles.filter_map(corners => drawing.winding(around(corners), at))
    if layers.size < triangles.size { continue }
    expect layers.filter(layer => layer != 0) == List.filled(winding.abs(), winding.sign())
  }
}

fn crossed_bars() -> Drawing {
  var drawing = Drawing {}
  for bar in 0..100 {
    (near, far) = (F32(2 * bar + 1), F32(2 * bar + 2))
    drawing.add_loop([(near, 0), (far, 0), (far, 201), (near, 201)])
    drawing.add_loop([(0, near), (201, near), (201, far), (0, far)])
  }

  drawing
}

test "bars that all cross each other are filled one by one" {
  var drawing = crossed_bars()
  expect drawing.filled().map(triangle => drawing.area(triangle)) == List.filled(400, 100.5)
}

test "a hole stays open beside a tangle" {
  var drawing = crossed_bars()
  drawing.add_loop([(0, -4), (3, -4), (3, -1), (0, -1)])
  drawing.add_loop([(1, -3), (1, -2), (2, -2), (2, -3)])
  expect drawing.filled().sum(triangle => drawing.area(triangle).abs()) == 400.0 * 100.5 + 8.0
}

test "loops that nest deeply are filled one by one" {
  var drawing = Drawing {}
  for layer in 1..=200 {
    size = F32(layer)
    drawing.add_loop([(-size, -size), (size, -size), (size, size), (-size, size)])
  }

  expect drawing.filled().size == 400
}

test "a tangle of any loops leaves exactly its border" (seed: u64) {
  var rng = random.new(seed), drawing = Drawing {}
  for _ in 0..60 {
    corners = List.filled_by(rng.between(3, 6), _ => (F32(rng.below(40)), F32(rng.below(40))))
    drawing.add_loop(corners)
  }

  expect drawing.filled().size <= 16 * drawing.border.size + 20_000
}

test "one loop that crosses itself everywhere is still closed, and takes few triangles" {
  var drawing = Drawing {}
  drawing.add_loop(List.filled_by(200, at => ((3.1 * F32(at)).cos(), (3.1 * F32(at)).sin())))
  expect drawing.filled().size == 198
}
