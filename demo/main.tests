import system { FakeLog, FakeStdout }

test "the loading paths cool once play begins, and the rare path is never optimised" {
  var stdout = FakeStdout.new()
  with Console = edit stdout, Log = FakeLog.new() { main() }
  expect stdout.out.utf8_lossy().lines() == [
    "call 127: optimising load > parse",
    "call 128: optimising load > parse > allocate",
    "after loading:",
    "  load > parse is hot, at 255",
    "  load > parse > allocate is hot, at 255",
    "call 2065: optimising play > draw",
    "after playing:",
    "  load > parse is cold, at 15",
    "  load > parse > allocate is cold, at 15",
    "  play > draw is hot, at 157",
  ]
}
