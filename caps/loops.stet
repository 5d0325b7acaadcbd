// Joins steps between numbered points into loops and lines. Nothing here knows where a point is.

pub type PointId = Int
pub type Triangle = [PointId; 3]

pub data Step { from: PointId, to: PointId }

pub fn Step.reversed(self) -> Step { Step { from: @to, to: @from } }

// Moving a border's points changes its steps, and slivers make up the difference. This passes `add`
// the ones for a step that becomes `moved`.
pub inline fn Step.weld_to(self, moved: Step, add: fn(Triangle)) {
  if moved.to != @to { add([@from, @to, moved.to]) }
  if moved.from != @from { add([@from, moved.to, moved.from]) }
}

// A point's first exit that hasn't been followed, and its place in the path if it's on it.
type Stop { exit: Int? = none, place: Int? = none }

// A way out of a point, and the next way out of the same point.
type Exit { to: PointId, next: Int? }

// Working memory. No call affects a later one.
pub type Tracer {
  tally: Map<Step, Int> = Map(),
  stops: Map<PointId, Stop> = Map(),
  exits: List<Exit> = [],
  path: List<PointId> = [],
}

pub fn Tracer.new() -> Tracer { Tracer {} }

// Removes each step that goes nowhere, and each pair of steps that undo each other.
pub fn Tracer.cancel(edit self, edit steps: List<Step>) {
  @tally.clear()
  for step in steps {
    if step.from < step.to { @tally.get_or_insert(step, 0) += 1 }
    if step.from > step.to { @tally.get_or_insert(step.reversed(), 0) -= 1 }
  }

  steps.clear()
  for step, count in @tally {
    steps.grow_by(count.abs(), if count > 0 { step } else { step.reversed() })
  }
}

// Removes loops until none is left, and passes the points of each to `found`. No loop has a point
// twice.
pub fn Tracer.take_loops<E>(edit self, edit steps: List<Step>, found: fn([PointId]) fails E)
    fails E {
  @load(steps)
  steps.clear()
  for number in 0..@exits.size {
    @visit(@exits[number].to)
    while @path.last() is some(here) {
      next = @leave(here) else {
        // No loop goes through a dead end, so the step that led here is left over.
        @back_up_to(@path.size - 1)
        if @path.last() is some(from) { steps.push(Step { from, to: here }) }
        continue
      }

      if @stop(next).place is some(place) {
        found(@path[place..])
        @back_up_to(place + 1)
      } else {
        @visit(next)
      }
    }
  }

  // A point that nothing leads to was never visited.
  for from in @stops.keys() {
    while @leave(from) is some(to) { steps.push(Step { from, to }) }
  }
}

// Joins steps that have no loop among them into as few lines as there can be, and passes the points
// of each to `found`.
pub fn Tracer.follow_lines(edit self, steps: [Step], found: fn([PointId])) {
  var surplus = Map<PointId, Int>()
  for step in steps {
    surplus.get_or_insert(step.from, 0) += 1
    surplus.get_or_insert(step.to, 0) -= 1
  }

  @load(steps)
  for start, count in surplus {
    for _ in 0..count {
      var here = start
      @path.push(start)
      while @leave(here) is some(next) {
        @path.push(next)
        here = next
      }

      found(@path)
      @path.clear()
    }
  }
}

fn Tracer.load(edit self, steps: [Step]) {
  @stops.clear()
  @exits.clear()
  @path.clear()
  for number, step in steps {
    next = replace(edit @stop(step.from).exit, number)
    @exits.push(Exit { to: step.to, next })
  }
}

fn Tracer.stop(edit self, point: PointId) -> edit Stop { @stops.get_or_insert(point, Stop {}) }

// Uses up a step from the point, and returns where it goes.
fn Tracer.leave(edit self, point: PointId) -> PointId? {
  edit stop = try @stops.get(point)
  exit = @exits[try stop.exit]
  stop.exit = exit.next
  exit.to
}

fn Tracer.visit(edit self, point: PointId) {
  place = @path.size
  @stop(point).place = place
  @path.push(point)
}

fn Tracer.back_up_to(edit self, size: Int) {
  for place in size..@path.size { @stop(@path[place]).place = none }
  @path.truncate(size)
}

// Returns the steps from each point to the next, and from the last back to the first.
pub fn around(points: [PointId]) -> List<Step> {
  List.filled_by(points.size, at => Step { from: points[at], to: points[(at + 1) % points.size] })
}
