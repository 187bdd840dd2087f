import system { FakeLog, FakeStdout }

test "the demo restores most headers, and none wrongly" {
  var stdout = FakeStdout.new()
  code = with Console = edit stdout, Log = FakeLog.new() { main() }
  expect code == 0
  expect stdout.out.utf8_lossy()
    .ends_with("took 5.0 each.\n988 were restored exactly, and 0 wrongly.\n")
}
