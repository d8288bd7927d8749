import system { FakeLog, FakeStdout }

test "the true polygons close, and the near miss doesn't" {
  var stdout = FakeStdout.new()
  code = with Console = edit stdout, Log = FakeLog.new() { main() }
  expect code == 0
  verdicts = stdout.out.utf8_lossy().lines().map(line => copy (line.cut_last(':').1 else "").trim())
  expect verdicts == ["same", "same", "different", "division by zero", "undecided"]
}
