import system { FakeLog, FakeStdout }

test "the demo finds the four true links, and no other" {
  var stdout = FakeStdout.new()
  code = with Console = edit stdout, Log = FakeLog.new() { main() }
  expect code == 0
  lines = stdout.out.utf8_lossy().lines().map(line => Text(line.cut(':').0.trim()))
  expect lines[2..8] == [
    "Links",
    "heat -- ice_cream",
    "heat -> swimmers",
    "swimmers -> rescues",
    "tourists -> swimmers",
    "Explained away",
  ]

  expect lines.last() == "With an ordering, heat -> ice_cream"
}
