import system { FakeLog, FakeStdout }

test "the demo prints a line for each limit" {
  var stdout = FakeStdout.new()
  code = with Console = edit stdout, Log = FakeLog.new() { main() }
  lines = stdout.out.utf8_lossy().lines().map(line => copy line)
  expect code == 0 and lines.size == 8
  expect lines[3] == " 3000   2800     0.0073  8-bit tilts, 10-bit phases, groups of 8"
  expect lines[7] == "   64  the shortest report takes 88 bits, but the limit is 64"
}
