import system { FakeLog, FakeStdout }

test "the demo prints what README.md shows" {
  var stdout = FakeStdout.new()
  code = with Console = edit stdout, Log = FakeLog.new() { main() }
  expect code == 0
  expect stdout.out.utf8_lossy().lines() == [
    "Without hints, a search touches 19.4 lines in 13.0 pages",
    "With hints,    a search touches 9.4 lines in 3.7 pages",
  ]
}
