import system { FakeLog, FakeStdout }

test "the demo shows the added line and its one use, apart from the renumbering" {
  var stdout = FakeStdout.new()
  with Console = edit stdout, Log = FakeLog.new() { main() }
  expect stdout.out.utf8_lossy().lines() == [
    `renamed "%2" to "%3" (3 uses)`,
    `renamed "%3" to "%4" (2 uses)`,
    `renamed "%4" to "%5" (2 uses)`,
    `at 8: added "%2 = round %1\n"`,
    `at 22: replaced "%1" with "%2"`,
    `break at 22: "%1" became "%2", where "%1" was expected`,
  ]
}
