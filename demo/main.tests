import system { FakeLog, FakeStdout }

test "the demo finds its landmarks and letters" {
  var stdout = FakeStdout.new()
  code = with Console = edit stdout, Log = FakeLog.new() { main() }
  expect code == 0
  expect stdout.out.utf8_lossy().lines() == [
    "2 of 4 landmarks are in view.",
    "Letters of the 1850s, from A to F:",
    "  1851-03-02 de Morgan",
    "  1859-11-24 Darwin",
  ]
}
