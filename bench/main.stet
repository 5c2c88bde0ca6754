// Times the package on ten years of readings at one a minute, for logs of several sizes.
import curelog { CuringLog, Degrees, Period, Temperature }
import math { tau }
import random

const interval = 60
const readings = 10 * 365 * 24 * 60
const queries = 1000

// A daily swing, with a noisy sensor.
fn weather() -> List<Temperature> {
  var rng = random.new(1)
  List.filled_by(readings, minute => {
    swing = (800.0 * (tau * F64(minute) / 1440.0).sin()).to_int_clamped(-800, 800)
    Degrees.units(1200 + swing + rng.below(20))
  })
}

// Every pair ties, so each reading moves offers through the whole height of the heap.
fn steady() -> List<Temperature> { List.filled_by(readings, _ => 20) }

fn time(name: Str, temperatures: [Temperature], capacity: curelog.Capacity) {
  var log = CuringLog(capacity, interval)
  start = Clock.monotonic()
  for minute, temperature in temperatures { log.record((minute + 1) * interval, temperature) }
  recorded = Clock.monotonic()

  var width = 0
  for query in 0..queries {
    bounds = log.degree_hours(Period { from: query * 3600, to: readings * interval }, 10)
    width += (bounds.upper - bounds.lower).units
  }

  per_reading = (recorded - start).micros() * 1000 / readings
  per_query = (Clock.monotonic() - recorded).micros() * 1000 / queries
  Console.print(
    "{name}, {capacity} spans: {per_reading} ns a reading, {per_query} ns a query, "
      + "bounds {Degrees.units(width / queries)} apart"
  )
}

fn main() {
  for (name, temperatures) in [("weather", weather()), ("steady", steady())] {
    for capacity in [64, 1024, 65_536] { time(name, temperatures, capacity) }
  }
}
