// Compares the package with a plain version that keeps every reading, and shares none of its code.

import curelog {
  CuringLog, DegreeHours, Degrees, Interval, OutOfOrder, OutOfRange, Period, SensorRange,
  Temperature, Time, all_time,
}
import random
import ./helpers { restored, saved }

// Temperatures here are in hundredths of a degree.
data Sample { start: Int, end: Int, temperature: Int }

// Each group is the readings of one span.
type PlainLog { capacity: Int, interval: Int, pour: Int? = none, groups: List<List<Sample>> = [] }

fn PlainLog.record(edit self, at: Int, temperature: Int) {
  var start = max(at - @interval, -(1 << 40))  // Nothing is earlier than the start of time.
  if @pour is some(pour) { start = max(start, pour) }
  if @groups.last() is some(group) { start = max(start, group[group.size - 1].end) }
  @groups.push([Sample { start, end: at, temperature }])
  if @groups.size <= @capacity { return }

  losses = List.filled_by(@capacity, i => loss_in(@groups[i] + @groups[i + 1]))
  least = losses.min()
  first_least = losses.find_where(loss => loss == least) else panic("there's a pair")
  later = @groups.remove(first_least + 1)
  @groups[first_least].append(later)
}

data Summary { start: Int, end: Int, readings: Int, recorded: Int, low: Int, high: Int, sum: Int }

fn summary(group: [Sample]) -> Summary {
  temperatures = group.map(sample => sample.temperature).sorted()
  Summary {
    start: group[0].start,
    end: group[group.size - 1].end,
    readings: group.size,
    recorded: group.sum(sample => sample.end - sample.start),
    low: temperatures[0],
    high: temperatures[group.size - 1],
    sum: group.sum(sample => sample.temperature * (sample.end - sample.start)),
  }
}

fn loss_in(group: [Sample]) -> Int {
  Summary { start, end, recorded, low, high, .. } = summary(group)
  (high - low) * recorded + 3000 * min(end - start - recorded, recorded)
}

fn summaries(log: CuringLog) -> List<Summary> {
  log.spans().map(span => Summary {
    start: span.start,
    end: span.end,
    readings: span.readings,
    recorded: span.recorded,
    low: span.low.units,
    high: span.high.units,
    sum: span.sum,
  })
}

fn pick_interval(edit rng: random.Rng) -> Interval { [1, 7, 600, 3600][rng.below(4)] }

// Gives both logs the same readings, of which some are early, late or after an outage. A narrow
// spread of temperatures makes many pairs tie. `check` is also given a log that has a base, and one
// like it that's now and then saved and restored. Each run is made with one interval, and again
// with one that keeps changing.
fn run_with(edit rng: random.Rng, capacity: Int, readings: Int, check: fn(CuringLog, PlainLog)) {
  changes_pace = each(false, true)
  var interval = pick_interval(edit rng)
  spread = [0, 1, 300, 100_000][rng.below(4)]
  var log = CuringLog(capacity, interval), plain = PlainLog { capacity, interval }
  base = Degrees.units(rng.below(2 * spread + 1) - spread)
  var log_with_base = CuringLog(capacity, interval, base: base)
  var restarted = CuringLog(capacity, interval, base: base)
  var at = rng.below(10_000) - 5000
  for _ in 0..readings {
    at += match rng.below(8) {
      0 => 1 + rng.below(2 * interval)
      1 => 1 + rng.below(30 * interval)
      else => interval
    }

    temperature = rng.below(2 * spread + 1) - spread
    log.record(at, Degrees.units(temperature)) catch _ { panic("the readings are in order") }
    log_with_base.record(at, Degrees.units(temperature)) catch _ { panic("they're in order") }
    plain.record(at, temperature)
    check(log, plain)
    check(log_with_base, plain)

    restarted.record(at, Degrees.units(temperature)) catch _ { panic("they're in order") }
    while changes_pace and rng.below(6) == 0 {
      interval = pick_interval(edit rng)
      log.set_interval(interval)
      log_with_base.set_interval(interval)
      restarted.set_interval(interval)
      plain.interval = interval
    }

    if rng.below(8) == 0 { restarted = restored(restarted) }
    check(restarted, plain)
  }
}

fn run(edit rng: random.Rng, check: fn(CuringLog, PlainLog)) {
  capacity = 1 + rng.below(12)
  run_with(edit rng, capacity, readings: 60, check)
}

test "after each reading, the spans are those of the plain version" (seed: u32) {
  var rng = random.new(seed)
  run(edit rng, (log, plain) => {
    expect summaries(log) == plain.groups.map(group => summary(group))
  })
}

test "with a heap of up to eight levels, the spans are those of the plain version" (seed: u32) {
  var rng = random.new(seed)
  capacity = 13 + rng.below(140)
  run_with(edit rng, capacity, readings: 2 * capacity, (log, plain) => {
    expect summaries(log) == plain.groups.map(group => summary(group))
  })
}

type FewSpans = Int where 1 <= it <= 4

test "a log is the plain version for any times and temperatures, in order or not" (
  capacity: FewSpans,
  interval: Interval,
  readings: List<(Time, Temperature)>,
  is_sorted: Bool,
) {
  var log = CuringLog(capacity, interval), plain = PlainLog { capacity, interval }
  var latest = all_time.from
  for (at, temperature) in if is_sorted { readings.sorted_by(each => each.0) } else { readings } {
    if at > latest {
      log.record(at, temperature)
      plain.record(at, temperature.units)
      latest = at
    } else {
      expect log.record(at, temperature) fails OutOfOrder { .. }
    }

    expect summaries(log) == plain.groups.map(group => summary(group))
  }
}

test "a log with a range is the plain version of the readings that are in it" (
  capacity: FewSpans,
  interval: Interval,
  range: SensorRange,
  readings: List<(Time, Temperature)>,
  is_sorted: Bool,
) {
  var log = CuringLog(capacity, interval, range: range), plain = PlainLog { capacity, interval }
  var latest = all_time.from
  for (at, temperature) in if is_sorted { readings.sorted_by(each => each.0) } else { readings } {
    if at <= latest {
      expect log.record(at, temperature) fails OutOfOrder { .. }
    } else if temperature < range.lowest or temperature > range.highest {
      expect log.record(at, temperature) fails OutOfRange { .. }
    } else {
      log.record(at, temperature)
      plain.record(at, temperature.units)
      latest = at
    }

    expect summaries(log) == plain.groups.map(group => summary(group))
  }
}

test "a log that's restored along the way is the plain version, and saves the same bytes" (
  capacity: FewSpans,
  interval: Interval,
  range: SensorRange?,
  base: Temperature?,
  steps: List<(Time, Temperature, Bool)>,
  is_sorted: Bool,
) {
  believed = range else SensorRange { lowest: -1000, highest: 1000 }
  var log = CuringLog(capacity, interval, believed, base), plain = PlainLog { capacity, interval }
  var never_restored = CuringLog(capacity, interval, believed, base), latest = all_time.from
  for (at, temperature, restarts) in if is_sorted {
    steps.sorted_by(each => each.0)
  } else {
    steps
  } {
    if restarts { log = restored(log) }
    if at <= latest {
      expect log.record(at, temperature) fails OutOfOrder { .. }
    } else if temperature < believed.lowest or temperature > believed.highest {
      expect log.record(at, temperature) fails OutOfRange { .. }
    } else {
      log.record(at, temperature)
      never_restored.record(at, temperature)
      plain.record(at, temperature.units)
      latest = at
    }

    expect summaries(log) == plain.groups.map(group => summary(group))
    expect saved(log) == saved(never_restored)
  }
}

type Step = read(wait: Interval, temperature: Temperature) | change(Interval) | restart

test "a log is the plain version, whenever its interval changes and to whatever length" (
  capacity: FewSpans,
  interval: Interval,
  base: Temperature?,
  steps: List<Step>,
) {
  var log = CuringLog(capacity, interval, base: base), plain = PlainLog { capacity, interval }
  var never_restored = CuringLog(capacity, interval, base: base), latest = all_time.from
  for step in steps {
    match step {
      :read(wait, temperature) => {
        latest = Time.of(latest + wait) else continue
        log.record(latest, temperature)
        never_restored.record(latest, temperature)
        plain.record(latest, temperature.units)
      }
      :change(next) => {
        log.set_interval(next)
        never_restored.set_interval(next)
        plain.interval = next
      }
      :restart => log = restored(log)
    }

    expect log.interval == plain.interval
    expect summaries(log) == plain.groups.map(group => summary(group))
    expect saved(log) == saved(never_restored)
  }
}

test "a log that's given the pour is the plain version, and is exact from the pour" (
  capacity: FewSpans,
  interval: Interval,
  base: Temperature,
  pour: Time,
  steps: List<Step>,
) {
  var log = CuringLog(capacity, interval, base: base, pour: pour), latest = pour
  var never_restored = CuringLog(capacity, interval, base: base, pour: pour)
  var plain = PlainLog { capacity, interval, pour }
  for step in steps {
    match step {
      :read(wait, temperature) => {
        latest = Time.of(latest + wait) else continue
        log.record(latest, temperature)
        never_restored.record(latest, temperature)
        plain.record(latest, temperature.units)
      }
      :change(next) => {
        log.set_interval(next)
        never_restored.set_interval(next)
        plain.interval = next
      }
      :restart => log = restored(log)
    }

    expect log.record(latest, 20) fails OutOfOrder { .. }
    expect summaries(log) == plain.groups.map(group => summary(group))
    expect saved(log) == saved(never_restored)

    so_far = Period { from: pour, to: latest }
    truth = warmth(plain.during(so_far), base.units)
    for period in [so_far, all_time] {
      bounds = log.degree_hours(period, base)
      expect bounds.lower.units == truth / 3600 and bounds.upper.units == (truth + 3599) / 3600
    }
  }
}

// Every reading that has some time in the period, cut down to that time.
fn PlainLog.during(self, period: Period) -> List<Sample> {
  @groups
    .flat_map(group => group)
    .map(all => Sample { ..all, start: max(all.start, period.from), end: min(all.end, period.to) })
    .filter(sample => sample.start < sample.end)
}

// In hundredths of a degree times seconds.
fn warmth(samples: [Sample], base: Int) -> Int {
  warm = samples.filter(sample => sample.temperature > base)
  warm.sum(sample => (sample.temperature - base) * (sample.end - sample.start))
}

// A time at or near one end of a reading.
fn pick_time(edit rng: random.Rng, samples: [Sample]) -> Int {
  sample = samples[rng.below(samples.size)]
  [sample.start, sample.end][rng.below(2)] + [0, 0, -1, 1, rng.below(9000)][rng.below(5)]
}

fn pick_period(edit rng: random.Rng, samples: [Sample]) -> Period {
  ends = [pick_time(edit rng, samples), pick_time(edit rng, samples)].sorted()
  Period { from: ends[0], to: ends[1] }
}

test "after each reading, any period's true warmth and temperatures are in bounds" (seed: u32) {
  var rng = random.new(seed), picks = random.new(Int(seed) + 1)
  run(edit rng, (log, plain) => {
    all = plain.during(all_time)
    period = pick_period(edit picks, all)
    near_a_reading = all[picks.below(all.size)].temperature + picks.below(201) - 100
    base = Degrees.units(near_a_reading.clamp(-100_000, 100_000))

    samples = plain.during(period)
    truth = warmth(samples, base.units)
    bounds = log.degree_hours(period, base)
    expect 0 <= bounds.lower.units * 3600 <= truth <= bounds.upper.units * 3600
    expect not log.has_reached(period, base, DegreeHours.units(truth / 3600 + 1))

    envelope = log.envelope(period)
    expect samples.all(sample => {
      envelope is some(it) and it.low.units <= sample.temperature <= it.high.units
    })
  })
}

test "the envelope is no wider than the spans that the period touches" (seed: u32) {
  var rng = random.new(seed), picks = random.new(Int(seed) + 1)
  run(edit rng, (log, plain) => {
    period = pick_period(edit picks, plain.during(all_time))
    spans = plain.groups.map(group => summary(group))
    touched = spans.filter(span => max(span.start, period.from) < min(span.end, period.to))
    envelope = log.envelope(period)
    expect envelope?.low.units == touched.map(span => span.low).min()
    expect envelope?.high.units == touched.map(span => span.high).max()
  })
}

test "each span has what its readings earned above the log's base" (seed: u32) {
  var rng = random.new(seed)
  run(edit rng, (log, plain) => {
    expect log.spans().map(span => span.earned)
      == plain.groups.map(group => if log.base is some(base) {
        warmth(group, base.units)
      } else {
        0
      })
  })
}

test "merging loses none of the total above a base that no reading is below" (seed: u32) {
  var rng = random.new(seed)
  run(edit rng, (log, plain) => {
    all = plain.during(all_time)
    base = all.map(sample => sample.temperature).sorted()[0]
    bounds = log.degree_hours(all_time, Degrees.units(base))
    expect bounds.lower.units == warmth(all, base) / 3600
    expect bounds.upper.units == (warmth(all, base) + 3599) / 3600
  })
}

// The least that one span may add to the lower bound above the log's base, and the most that it may
// add to the upper.
fn limits(group: [Sample], period: Period, base: Int) -> (Int, Int) {
  Summary { start, end, high, .. } = summary(group)
  inside = min(end, period.to) - max(start, period.from)
  if inside <= 0 { return (0, 0) }

  earned = warmth(group, base)
  (max(0, earned - max(0, high - base) * (end - start - inside)), earned)
}

test "above the log's base, any period's bounds are right, and keep to the spans' earnings" (
  seed: u32,
) {
  var rng = random.new(seed), picks = random.new(Int(seed) + 1)
  run(edit rng, (log, plain) => {
    base = log.base else return
    for period in [pick_period(edit picks, plain.during(all_time)), all_time] {
      truth = warmth(plain.during(period), base.units)
      least = plain.groups.sum(group => limits(group, period, base.units).0)
      most = plain.groups.sum(group => limits(group, period, base.units).1)
      bounds = log.degree_hours(period, base)
      expect least / 3600 <= bounds.lower.units <= truth / 3600
      expect (truth + 3599) / 3600 <= bounds.upper.units <= (most + 3599) / 3600
    }
  })
}

test "a base at setup loosens no bound, and changes no answer about another base" (seed: u32) {
  var rng = random.new(seed), picks = random.new(Int(seed) + 1)
  run(edit rng, (log, plain) => {
    base = log.base else return
    all = plain.during(all_time)
    var without_base = CuringLog(plain.capacity, plain.interval)
    for sample in all {
      without_base.set_interval(sample.end - sample.start)
      without_base.record(sample.end, Degrees.units(sample.temperature)) catch _ {
        panic("the readings are in order")
      }
    }

    period = pick_period(edit picks, all)
    (bounds, usual) = (log.degree_hours(period, base), without_base.degree_hours(period, base))
    expect usual.lower <= bounds.lower and bounds.upper <= usual.upper

    other = if base > 0 { base - 0.01 } else { base + 0.01 }
    expect log.degree_hours(period, other) == without_base.degree_hours(period, other)
  })
}
