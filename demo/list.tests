import system { FakeLog, FakeStdout }

test "the list's demo prints what README.md shows" {
  var stdout = FakeStdout.new()
  code = with Console = edit stdout, Log = FakeLog.new() { main() }
  expect code == 0
  expect stdout.out.utf8_lossy().lines() == [
    "Before, the sum is 20100, from 200 lines in 7 pages",
    "After,  the sum is 20100, from 50 lines in 1 page",
  ]
}
