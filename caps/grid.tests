type Small = Int where -4 <= it <= 4
type Ends = (Small, Small, Small, Small)

fn segment(ends: Ends, scale: Int = 1) -> Segment {
  Segment {
    start: Spot.new(ends.0 * scale, ends.1 * scale),
    end: Spot.new(ends.2 * scale, ends.3 * scale),
  }
}

fn either_crossing(a: Segment, b: Segment) -> Spot? { (a.crossing(b) else b.crossing(a))?.spot }

test "segments that only touch or overlap don't cross" {
  rising = segment((0, -2, 4, 2))
  expect rising.crossing(segment((0, -1, 4, -1)))?.fraction == 0.25
  expect segment((0, -1, 4, -1)).crossing(rising) is none
  expect either_crossing(rising, segment(each((2, 0, 4, 0), (0, 0, 2, 0), (1, -1, 3, 1)))) is none
}

test "a side is exact at the grid's edge" {
  corner = Spot.new(-reach, -reach)
  expect side(corner, Spot.new(reach, reach - 1), Spot.new(reach - 1, reach - 2)) == -1
  expect side(corner, Spot.new(reach, -reach), Spot.new(-reach, reach)) == 1
}

test "a crossing is on both of its segments, and between their ends" (a: Ends, b: Ends) {
  scale = each(1, reach / 4)
  spot = either_crossing(segment(a, scale), segment(b, scale)) else return
  for line in [segment(a, scale), segment(b, scale)] {
    expect side(line.start, line.end, spot) == 0
    expect compare(line.start, spot).sign() == compare(spot, line.end).sign()
  }
}

// On the small grid rounding hides nearly everything, and on the large one nearly nothing.
test "answers about crossings don't depend on the grid's scale" (lines: [Ends; 5]) {
  answers = [1, reach / 4].map(scale => {
    all = lines.map(ends => segment(ends, scale))
    spots = all.flat_map(a => all.filter_map(b => a.crossing(b)?.spot)) + [all[0].start]
    spots.flat_map(a => spots.map(b => (compare(a, b).sign(), side(a, b, spots[0]))))
  })

  expect answers[0] == answers[1]
}
