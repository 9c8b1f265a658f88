import system { FakeLog, FakeStdout }

test "the demo follows a link, writes a mark and reports two problems" {
  var stdout = FakeStdout.new()
  code = with Console = edit stdout, Log = FakeLog.new() { main() }
  expect code == 0

  output = stdout.out.utf8_lossy()
  expect output.contains("  Bo says: The tide, won't wait.\n  answers: Must you go?\n")
  expect output.contains("Must you <q~1>go?</q#ask>")
  expect output.lines().last_items(2) == [
    "1:13: <q> is paused and never resumed (see 1:1)",
    "1:23: there is a link to #bo, but no span has that id",
  ]
}
