type Few = Int where 0 <= it < 7
type Traced { loops: List<List<PointId>> = [], lines: List<List<PointId>> = [] }

fn steps_of(pairs: [(Few, Few)]) -> List<Step> { pairs.map(((from, to)) => Step { from, to }) }
fn in_order(steps: [Step]) -> List<(Int, Int)> { steps.map(step => (step.from, step.to)).sorted() }

fn traced(take steps: List<Step>) -> Traced {
  var tracer = Tracer.new(), all = Traced {}, left = steps
  tracer.take_loops(edit left, points => all.loops.push(points))
  tracer.follow_lines(left, points => all.lines.push(points))
  all
}

test "opposite steps cancel one for one" {
  var steps = steps_of([(0, 1), (2, 2), (1, 0), (3, 1), (1, 0), (3, 1)]), tracer = Tracer.new()
  tracer.cancel(edit steps)
  expect in_order(steps) == [(1, 0), (3, 1), (3, 1)]
}

test "a welded loop and its slivers add up to the loop" (corners: [Few], moves: [Few; 7]) {
  var rest = List<Step>(), tracer = Tracer.new()
  for step in around(corners.map(corner => Int(corner))) {
    moved = Step { from: moves[step.from], to: moves[step.to] }
    rest.extend([moved, step.reversed()])
    step.weld_to(moved, sliver => rest.extend(around(sliver)))
  }

  tracer.cancel(edit rest)
  expect rest.is_empty()
}

test "a loop is found though lines run into it and out of it" {
  all = traced(steps_of([(4, 0), (0, 1), (1, 2), (2, 0), (1, 5), (5, 6)]))
  expect all.loops.map(points => points.sorted()) == [[0, 1, 2]]
  expect all.lines.sorted() == [[1, 5, 6], [4, 0]]
}

test "each step is in one loop or line, and no loop is left among the lines" (pairs: [(Few, Few)]) {
  steps = steps_of(pairs)
  all = traced(steps)
  open = all.lines.flat_map(points => copy around(points)[..points.size - 1])
  expect in_order(all.loops.flat_map(around) + open) == in_order(steps)
  expect (all.loops + all.lines).all(points => Set.of(points).size == points.size)

  // Without a loop, no walk can be longer than there are points.
  var reached = open.map(step => step.to)
  for _ in 0..7 {
    reached = open.filter(step => reached.has(step.from)).map(step => step.to)
  }

  expect reached.is_empty()

  // No line ends where another could have gone on.
  expect all.lines.all(line => all.lines.all(other => line.last() != other.first()))
}
