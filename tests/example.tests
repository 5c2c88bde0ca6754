// README.md's first example.

import curelog { CuringLog, all_time }
import system { FakeLog, FakeStdout }

const hour = 3600

fn main() {
  // The logger reads once an hour, and the concrete was poured at time 0. Times are in seconds.
  var log = CuringLog(capacity: 48, interval: hour, base: 10, pour: 0)
  log.record(1 * hour, 18.5)
  log.record(2 * hour, 24)
  log.record(3 * hour, 31)
  Console.print("{log.has_reached(all_time, base: 10, target: 60)}")  // false

  log.record(8 * hour, 27)  // Four readings were missed, and those hours earn nothing.
  Console.print("{log.has_reached(all_time, base: 10, target: 60)}")  // true

  bounds = log.degree_hours(all_time, base: 10)
  Console.print("{bounds.lower} to {bounds.upper}")  // 60.50 to 60.50
}

const readme: [u8] = embed "../README.md"
const this_file: [u8] = embed "example.tests"

test "the tested example is the first one in README.md" {
  example = readme.cut_bytes("const hour").1 else panic("README.md has an example")
  expect this_file.contains(example.cut_bytes("```").0)
}

test "README.md's first example prints what its comments say" {
  var stdout = FakeStdout.new()
  code = with Console = edit stdout, Log = FakeLog.new() { main() }
  expect code == 0
  expect stdout.out.utf8_lossy().lines() == ["false", "true", "60.50 to 60.50"]
}
