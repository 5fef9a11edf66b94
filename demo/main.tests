import system { FakeLog, FakeStdout }

test "the first wish is met, and the second clashes with it" {
  var stdout = FakeStdout.new()
  code = with Console = edit stdout, Log = FakeLog.new() { main() }
  printed = stdout.out.utf8_lossy()
  expect code == 0 and printed.contains("The new costs are [6, 8, 8, 6, 7].\n")
  expect printed.ends_with("That's because:\n  edge 1 (Hamburg <> Paris) is locked at 8\n")
}
