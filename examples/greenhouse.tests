import system { FakeLog, FakeStdout }

test "the demo fills the short radio gap, and none that holds a fault" {
  var stdout = FakeStdout.new()
  code = with Console = edit stdout, Log = FakeLog.new() { main() }
  expect code == 0
  expect stdout.out.utf8_lossy().lines()[4..] == [
    "filled    [18, 19, 21, 21, 21, 26, <implausible>, <broken>, 27, <missed>, <broken>, 24]",
    "hot       [26, 27]",
    "maybe hot [26, <implausible>, <broken>, 27, <missed>, <broken>]",
    "The mean of 8 readings is 22.1.",
    "  left out as implausible: 1",
    "  left out as broken: 2",
    "  left out as missed: 1",
    "hourly    [19.75, <broken>, <broken>]",
    "peaks     [21, <broken>]",
    "  vents shut: 5 of 5 readings",
    "  vents open: 3 of 7 readings",
  ]
}
