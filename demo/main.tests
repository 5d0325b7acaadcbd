import system { FakeLog, FakeStdout }

test "the demo draws every visible triangle and new edge" {
  var stdout = FakeStdout.new()
  code = with Console = edit stdout, Log = FakeLog.new() { main() }
  svg = stdout.out.utf8_lossy()
  expect code == 0 and svg.starts_with("<svg")
  expect svg.count("<polygon") == 898 and svg.count("<polyline") == 116
}
