// Runs ten years of readings, at one a minute and with outages, through logs of several sizes. Each
// is checked against totals that are kept here as the readings go by.
import curelog { CuringLog, Degrees, Period }
import random

const minutes = 10 * 365 * 24 * 60
const base = 10_00

// The middle third of the run.
const period = Period { from: minutes * 20, to: minutes * 40 }

fn check(capacity: curelog.Capacity) {
  var log = CuringLog(capacity, 60), rng = random.new(capacity)
  var readings = 0, sum = 0, warmth = 0
  for minute in 1..=minutes {
    if minute % 100_000 < 700 { continue }
    hundredths = 2 * (minute % 1440 - 720).abs() + rng.below(30)
    log.record(minute * 60, Degrees.units(hundredths))
    readings += 1
    sum += hundredths * 60
    if period.from < minute * 60 <= period.to { warmth += max(0, hundredths - base) * 60 }
  }

  spans = log.spans().list()
  if spans.size != capacity { panic("the log isn't full") }
  if spans.sum(span => span.readings) != readings { panic("the readings don't add up") }
  if spans.sum(span => span.sum) != sum { panic("the sums don't add up") }
  for i in 1..spans.size {
    if spans[i].start < spans[i - 1].end { panic("two spans overlap") }
  }

  bounds = log.degree_hours(period, Degrees.units(base))
  if not bounds.lower.units * 3600 <= warmth <= bounds.upper.units * 3600 {
    panic("the true degree-hours are out of bounds")
  }

  Console.print(
    "{capacity} spans: {bounds.lower} <= {Degrees.units(warmth / 3600)} <= {bounds.upper}"
  )
}

fn main() {
  for capacity in [1, 64, 65_536] { check(capacity) }
}
