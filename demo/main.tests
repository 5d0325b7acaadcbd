import system { FakeLog, FakeStdout }

test "the demo draws every visible triangle, and each cap's triangles and outlines" {
  var stdout = FakeStdout.new()
  code = with Console = edit stdout, Log = FakeLog.new() { main() }
  svg = stdout.out.utf8_lossy()
  expect code == 0 and svg.starts_with("<svg")
  expect svg.count("<polygon") == 898 + 63 + 49 and svg.count("<polyline") == 2 + 1

  // The outlines have the 116 new edges, and both caps have the crease where they meet.
  lines = svg.split_text("<polyline points='").list()[1..].map(rest => rest.cut('\'').0)
  expect lines.sum(line => line.count(" ")) == 116 + 2
}
