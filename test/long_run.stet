// Runs ten years of readings through logs of several sizes, and checks each against totals that are
// kept here as the readings go by. There are four runs: with no optional setting, with a range and
// a faulty sensor, at a changing pace, and from a pour. The first also checks its next mergers. The
// others have a base, and check that it's counted exactly.
import curelog { CuringLog, Degrees, OutOfRange, Period, SensorRange, all_time, save_starts_before }
import random
import /tests/helpers { restored, saved }

const minutes = 10 * 365 * 24 * 60
const base = 10_00

// The middle third of the run.
const middle = Period { from: minutes * 20, to: minutes * 40 }

// A reading each minute, with outages, and no optional setting. The log's next mergers are then
// checked, and so are those of a restored copy.
fn check_no_settings(capacity: curelog.Capacity) {
  var log = CuringLog(capacity, 60), rng = random.new(capacity)
  var readings = 0, sum = 0, warmth = 0
  for minute in 1..=minutes {
    if minute % 100_000 < 700 { continue }
    hundredths = 2 * (minute % 1440 - 720).abs() + rng.below(30)
    log.record(minute * 60, Degrees.units(hundredths))
    readings += 1
    sum += hundredths * 60
    if middle.from < minute * 60 <= middle.to { warmth += max(0, hundredths - base) * 60 }
  }

  spans = log.spans().list()
  if spans.size != capacity { panic("the log isn't full") }
  if spans.sum(span => span.readings) != readings { panic("the readings don't add up") }
  if spans.sum(span => span.sum) != sum { panic("the sums don't add up") }
  for i in 1..spans.size {
    if spans[i].start < spans[i - 1].end { panic("two spans overlap") }
  }

  bounds = log.degree_hours(middle, Degrees.units(base))
  if not bounds.lower.units * 3600 <= warmth <= bounds.upper.units * 3600 {
    panic("the true degree-hours are out of bounds")
  }

  Console.print(
    "{capacity} spans: {bounds.lower} <= {Degrees.units(warmth / 3600)} <= {bounds.upper}"
  )

  var restarted = restored(log)
  check_mergers(edit log, edit rng)
  check_mergers(edit restarted, edit rng)
}

// The bounds above the log's base must be the true warmth, rounded down and up.
fn check_exact(log: CuringLog, period: Period, warmth: Int, run: Str) {
  bounds = log.degree_hours(period, Degrees.units(base))
  Console.print("{log.capacity()} spans, {run}: {bounds.lower} to {bounds.upper}")
  if bounds.lower.units != warmth / 3600 or bounds.upper.units != warmth.ceil_div(3600) {
    panic("the degree-hours above the log's base aren't exact")
  }
}

// The same weather through a log with a range and a base, and a sensor that now and then reads
// 999.9. A second log has the same readings, and is saved and restored during each outage.
fn check_range(capacity: curelog.Capacity) {
  range = SensorRange { lowest: -40, highest: 90 }
  var log = CuringLog(capacity, 60, range, base: Degrees.units(base)), rng = random.new(capacity)
  var restarted = CuringLog(capacity, 60, range, base: Degrees.units(base))
  var faults = 0, refused = 0, warmth = 0
  for minute in 1..=minutes {
    if minute % 100_000 == 1 { restarted = restored(restarted) }
    if minute % 100_000 < 700 { continue }
    var hundredths = 2 * (minute % 1440 - 720).abs() + rng.below(30)
    if rng.below(1000) == 0 {
      hundredths = 999_90
      faults += 1
    } else {
      warmth += max(0, hundredths - base) * 60
    }

    log.record(minute * 60, Degrees.units(hundredths)) catch OutOfRange(_) { refused += 1 }
    restarted.record(minute * 60, Degrees.units(hundredths)) catch OutOfRange(_) {}
  }

  if saved(restarted) != saved(log) { panic("restoring changed the log") }
  if refused != faults { panic("the wrong readings were refused") }
  check_exact(log, all_time, warmth, "with a range and a base")
}

// A logger that reads each minute for a day, each hour for the next, and so on. It misses some
// readings, and is now and then saved and restored just after a change.
fn check_pace(capacity: curelog.Capacity) {
  var log = CuringLog(capacity, 60, base: Degrees.units(base)), rng = random.new(capacity)
  var recorded = 0, warmth = 0
  for day in 0..minutes / 1440 {
    interval = if day % 2 == 0 { 60 } else { 3600 }
    log.set_interval(interval)
    if day % 99 == 0 { log = restored(log) }
    for reading in 1..=86_400 / interval {
      if rng.below(100) == 0 { continue }
      hundredths = rng.below(2 * base)
      log.record(day * 86_400 + reading * interval, Degrees.units(hundredths))
      recorded += interval
      warmth += max(0, hundredths - base) * interval
    }
  }

  if log.spans().list().sum(span => span.recorded) != recorded { panic("the time doesn't add up") }
  check_exact(log, all_time, warmth, "at a changing pace")
}

// A logger whose first reading is a second after the pour, and that's restarted just before it.
fn check_pour(capacity: curelog.Capacity) {
  pour = 59
  var log = CuringLog(capacity, 60, base: Degrees.units(base), pour: pour)
  log = restored(log)
  var rng = random.new(capacity), warmth = 0
  for minute in 1..=minutes {
    hundredths = if minute == 1 { 30_00 } else { rng.below(2 * base) }
    log.record(minute * 60, Degrees.units(hundredths))
    warmth += max(0, hundredths - base) * if minute == 1 { 1 } else { 60 }
  }

  check_exact(log, Period { from: pour, to: minutes * 60 }, warmth, "from the pour")
  bytes = saved(log)
  if save_starts_before(bytes, pour) or not save_starts_before(bytes, pour + 1) {
    panic("the save doesn't start at the pour")
  }
}

// What a merger's loss depends on.
data Outline { start: Int, end: Int, recorded: Int, low: Int, high: Int }

fn outlines(log: CuringLog) -> List<Outline> {
  log.spans().map(span => Outline {
    start: span.start,
    end: span.end,
    recorded: span.recorded,
    low: span.low.units,
    high: span.high.units,
  })
}

fn joined(a: Outline, b: Outline) -> Outline {
  Outline {
    start: a.start,
    end: b.end,
    recorded: a.recorded + b.recorded,
    low: min(a.low, b.low),
    high: max(a.high, b.high),
  }
}

fn loss_in(both: Outline) -> Int {
  gaps = both.end - both.start - both.recorded
  (both.high - both.low) * both.recorded + 3000 * min(gaps, both.recorded)
}

// Goes on for a while, and finds each pair that should merge by searching all of them. The
// temperatures jump about, so that it's seldom the newest pair.
fn check_mergers(edit log: CuringLog, edit rng: random.Rng) {
  var expected = outlines(log)
  for minute in minutes + 1000..minutes + 1300 {
    hundredths = rng.below(100_000)
    end = minute * 60
    log.record(end, Degrees.units(hundredths))
    expected.push(Outline { start: end - 60, end, recorded: 60, low: hundredths, high: hundredths })

    pairs = List.filled_by(expected.size - 1, i => joined(expected[i], expected[i + 1]))
    at = pairs.find_min_by(both => loss_in(both)) else panic("there's a pair")
    expected[at] = pairs[at]
    _ = expected.remove(at + 1)
    if outlines(log) != expected { panic("the wrong pair merged") }
  }
}

fn main() {
  for capacity in [1, 64, 65_536] {
    check_no_settings(capacity)
    check_range(capacity)
    check_pace(capacity)
    check_pour(capacity)
  }
}
