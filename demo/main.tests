import system { FakeLog, FakeStdout }

test "the demo prints an estimate for every option and for the mean" {
  var stdout = FakeStdout.new()
  code = with Console = edit stdout, Log = FakeLog.new() { main() }
  expect code == 0

  printed = stdout.out.utf8_lossy()
  expect printed.count("20000 reports") == 3 and printed.count("), truly ") == 7
}
