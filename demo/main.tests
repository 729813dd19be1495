import system { FakeLog, FakeStdout }

test "the demo finds its landmarks and letters" {
  var stdout = FakeStdout.new()
  code = with Console = edit stdout, Log = FakeLog.new() { main() }
  expect code == 0
  expect stdout.out.utf8_lossy().lines() == [
    "2 of 6 landmarks are in view.",
    "2 are in view over the 180th meridian.",
    "Letters of the 1850s, from A to F:",
    "  1851-03-02 de Morgan",
    "  1859-11-24 Darwin",
  ]
}
