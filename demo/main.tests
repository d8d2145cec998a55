import system { FakeLog, FakeStdout }

test "no wrong reading gets through the night" {
  var stdout = FakeStdout.new()
  expect (with Console = edit stdout, Log = FakeLog.new() { main() }) == 0
  expect stdout.out.ends_with("\n0 wrong readings got through\n")
}
