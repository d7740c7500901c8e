import system { FakeLog, FakeStdout }

test "the demo drops the repeated rows, and ends at the ceiling" {
  var stdout = FakeStdout.new()
  code = with Console = edit stdout, Log = FakeLog.new() { main() }
  printed = stdout.out.utf8_lossy()
  expect code == 0 and printed.contains("kept 96,995 of 100,000 rows")
  expect printed.count("the target holds") == 4
  expect printed.ends_with("out of room, so the target no longer holds\n")
}
