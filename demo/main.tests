import system { FakeLog, FakeStdout }

test "the demo finds each customer's zone, and names the zones that clash" {
  var stdout = FakeStdout.new()
  code = with Console = edit stdout, Log = FakeLog.new() { main() }
  expect code == 0

  printed = stdout.out.utf8_lossy()
  expect printed.lines()[12..] == [
    "(10, 5): Old Town, $6",
    "(23, 6): Hills, $9",
    "(39, 11): no delivery",
    "Can't have both Hills and Airport: polygons 3 and 4 overlap near (34, 8)",
  ]
}
