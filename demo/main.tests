import system { FakeLog, FakeStdout }

test "the loading paths leave the list once play begins, and the rare path is never optimised" {
  var stdout = FakeStdout.new()
  with Console = edit stdout, Log = FakeLog.new() { main() }
  expect stdout.out.utf8_lossy().lines() == [
    "call 127: optimising load > parse",
    "call 128: optimising load > parse > allocate",
    "after loading:",
    "  load > parse scores 750, with an estimate of 255",
    "  load > parse > allocate scores 750, with an estimate of 255",
    "call 2065: optimising play > draw",
    "after playing:",
    "  play > draw scores 896, with an estimate of 157",
  ]
}
