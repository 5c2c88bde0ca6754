import system { FakeLog, FakeStdout }

test "the demo reports on the wall" {
  var stdout = FakeStdout.new()
  code = with Console = edit stdout, Log = FakeLog.new() { main() }
  expect code == 0
  expect stdout.out.utf8_lossy().lines() == [
    "Reached 1800.00 degree-hours above 10.00 C in hour 173",
    "1944 readings in 48 spans",
    "Both weeks: 2279.34 to 2332.55 degree-hours, 9.00 to 41.46 C",
    "First day: 599.27 to 603.22 degree-hours, 13.87 to 41.46 C",
    "Last day: 69.71 to 79.79 degree-hours, 9.00 to 17.00 C",
    "Flat battery: no readings",
  ]
}
