// Compares the package with a plain version that keeps every reading, and shares none of its code.

import curelog {
  CuringLog, DegreeHours, Degrees, Interval, OutOfOrder, OutOfRange, Period, SensorRange,
  Temperature, Time, all_time,
}
import random
import ./helpers { restored, saved }

// Temperatures here are in hundredths of a degree.
data Sample { start: Int, end: Int, temperature: Int }

// Each group is the readings of one span.
type PlainLog {
  capacity: Int,
  interval: Int,
  range: SensorRange? = none,
  pour: Int? = none,
  groups: List<List<Sample>> = [],
}

// When the last reading was taken. Until then it's the pour, or else the start of time.
fn PlainLog.latest(self) -> Int {
  group = @groups.last() else return @pour else -(1 << 40)
  group[group.size - 1].end
}

type Outcome = taken | out_of_order | out_of_range

fn PlainLog.record(edit self, at: Int, temperature: Int) -> Outcome {
  if at <= @latest() { return :out_of_order }
  if @range is some(range) and not range.lowest.units <= temperature <= range.highest.units {
    return :out_of_range
  }

  start = max(at - @interval, @latest())
  @groups.push([Sample { start, end: at, temperature }])
  if @groups.size > @capacity { @merge_a_pair() }
  :taken
}

fn PlainLog.merge_a_pair(edit self) {
  losses = List.filled_by(@capacity, i => loss_in(@groups[i] + @groups[i + 1]))
  least = losses.min()
  first_least = losses.find_where(loss => loss == least) else panic("there's a pair")
  later = @groups.remove(first_least + 1)
  @groups[first_least].append(later)
}

data Summary { start: Int, end: Int, readings: Int, recorded: Int, low: Int, high: Int, sum: Int }

fn summary(group: [Sample]) -> Summary {
  temperatures = group.map(sample => sample.temperature).sorted()
  Summary {
    start: group[0].start,
    end: group[group.size - 1].end,
    readings: group.size,
    recorded: group.sum(sample => sample.end - sample.start),
    low: temperatures[0],
    high: temperatures[group.size - 1],
    sum: group.sum(sample => sample.temperature * (sample.end - sample.start)),
  }
}

fn loss_in(group: [Sample]) -> Int {
  Summary { start, end, recorded, low, high, .. } = summary(group)
  (high - low) * recorded + 3000 * min(end - start - recorded, recorded)
}

fn summaries(log: CuringLog) -> List<Summary> {
  log.spans().map(span => Summary {
    start: span.start,
    end: span.end,
    readings: span.readings,
    recorded: span.recorded,
    low: span.low.units,
    high: span.high.units,
    sum: span.sum,
  })
}

fn pick_interval(edit rng: random.Rng) -> Interval { [1, 7, 600, 3600][rng.below(4)] }

// Gives both logs the same readings, of which some are early, late or after an outage. A narrow
// spread of temperatures makes many pairs tie. `check` is also given a log that has a base, and one
// like it that's now and then saved and restored. Each run is made with one interval, and again
// with one that keeps changing.
fn run_with(edit rng: random.Rng, capacity: Int, readings: Int, check: fn(CuringLog, PlainLog)) {
  changes_pace = each(false, true)
  var interval = pick_interval(edit rng)
  spread = [0, 1, 300, 100_000][rng.below(4)]
  var log = CuringLog(capacity, interval), plain = PlainLog { capacity, interval }
  base = Degrees.units(rng.below(2 * spread + 1) - spread)
  var log_with_base = CuringLog(capacity, interval, base: base)
  var restarted = CuringLog(capacity, interval, base: base)
  var at = rng.below(10_000) - 5000
  for _ in 0..readings {
    at += match rng.below(8) {
      0 => 1 + rng.below(2 * interval)
      1 => 1 + rng.below(30 * interval)
      else => interval
    }

    temperature = rng.below(2 * spread + 1) - spread
    log.record(at, Degrees.units(temperature)) catch _ { panic("the readings are in order") }
    log_with_base.record(at, Degrees.units(temperature)) catch _ { panic("they're in order") }
    expect plain.record(at, temperature) == :taken
    check(log, plain)
    check(log_with_base, plain)

    restarted.record(at, Degrees.units(temperature)) catch _ { panic("they're in order") }
    while changes_pace and rng.below(6) == 0 {
      interval = pick_interval(edit rng)
      log.set_interval(interval)
      log_with_base.set_interval(interval)
      restarted.set_interval(interval)
      plain.interval = interval
    }

    if rng.below(8) == 0 { restarted = restored(restarted) }
    check(restarted, plain)
  }
}

fn run(edit rng: random.Rng, check: fn(CuringLog, PlainLog)) {
  capacity = 1 + rng.below(12)
  run_with(edit rng, capacity, readings: 60, check)
}

test "after each reading, the spans are those of the plain version" (seed: u32) {
  var rng = random.new(seed)
  run(edit rng, (log, plain) => {
    expect summaries(log) == plain.groups.map(group => summary(group))
  })
}

test "with a heap of up to eight levels, the spans are those of the plain version" (seed: u32) {
  var rng = random.new(seed)
  capacity = 13 + rng.below(140)
  run_with(edit rng, capacity, readings: 2 * capacity, (log, plain) => {
    expect summaries(log) == plain.groups.map(group => summary(group))
  })
}

type FewSpans = Int where 1 <= it <= 4

data Setup {
  capacity: FewSpans,
  interval: Interval,
  range: SensorRange,
  base: Temperature,
  pour: Time,
}

// A log that's restored at each restart, one that never is, and the plain version of both.
type Comparison { log: CuringLog, never_restored: CuringLog, plain: PlainLog }

// The test is run with every combination of the optional settings.
fn Comparison.new(setup: Setup) -> Comparison {
  Setup { capacity, interval, .. } = setup
  range = each(none, some(setup.range))
  (base, pour) = (each(none, some(setup.base)), each(none, some(setup.pour)))
  log = if range is some(believed) {
    CuringLog(capacity, interval, believed, base, pour)
  } else {
    CuringLog(capacity, interval, base: base, pour: pour)
  }

  Comparison { log, never_restored: log, plain: PlainLog { capacity, interval, range, pour } }
}

fn outcome_of(edit log: CuringLog, at: Time, temperature: Temperature) -> Outcome {
  log.record(at, temperature) catch problem {
    return match problem {
      OutOfOrder(_) => :out_of_order
      OutOfRange(_) => :out_of_range
    }
  }

  :taken
}

fn Comparison.record(edit self, at: Time, temperature: Temperature) {
  expected = @plain.record(at, temperature.units)
  expect outcome_of(edit @log, at, temperature) == expected
  expect outcome_of(edit @never_restored, at, temperature) == expected
  @expect_agreement()
}

fn Comparison.set_interval(edit self, interval: Interval) {
  @log.set_interval(interval)
  @never_restored.set_interval(interval)
  @plain.interval = interval
  @expect_agreement()
}

fn Comparison.restart(edit self) {
  @log = restored(@log)
  @expect_agreement()
}

fn Comparison.expect_agreement(edit self) {
  latest = @plain.latest()
  expect outcome_of(edit @log, latest, 20) == :out_of_order
  expect @log.interval == @plain.interval
  expect summaries(@log) == @plain.groups.map(group => summary(group))
  expect saved(@log) == saved(@never_restored)

  // Above the log's base, the time since the pour is exact, and so is all time.
  base = @log.base else return
  so_far = Period { from: @plain.pour else all_time.from, to: latest }
  truth = warmth(@plain.during(so_far), base.units)
  for period in [so_far, all_time] {
    bounds = @log.degree_hours(period, base)
    expect bounds.lower.units == truth / 3600 and bounds.upper.units == (truth + 3599) / 3600
  }
}

data TimedReading { at: Time, temperature: Temperature, is_after_restart: Bool }

test "with any settings, a log is the plain version of any readings, in order or not" (
  setup: Setup,
  readings: List<TimedReading>,
  is_sorted: Bool,
) {
  var logs = Comparison(setup)

  // Drawn times are mostly out of order, so sorting them has many more taken.
  for reading in if is_sorted { readings.sorted_by(each => each.at) } else { readings } {
    if reading.is_after_restart { logs.restart() }
    logs.record(reading.at, reading.temperature)
  }
}

type Step = read(wait: Interval, temperature: Temperature) | change(Interval) | restart

test "with any settings, a log is the plain version through changes of interval and restarts" (
  setup: Setup,
  steps: List<Step>,
) {
  var logs = Comparison(setup)
  for step in steps {
    match step {
      :read(wait, temperature) => {
        logs.record(Time.of(logs.plain.latest() + wait) else continue, temperature)
      }
      :change(interval) => logs.set_interval(interval)
      :restart => logs.restart()
    }
  }
}

// Every reading that has some time in the period, cut down to that time.
fn PlainLog.during(self, period: Period) -> List<Sample> {
  @groups
    .flat_map(group => group)
    .map(all => Sample { ..all, start: max(all.start, period.from), end: min(all.end, period.to) })
    .filter(sample => sample.start < sample.end)
}

// In hundredths of a degree times seconds.
fn warmth(samples: [Sample], base: Int) -> Int {
  warm = samples.filter(sample => sample.temperature > base)
  warm.sum(sample => (sample.temperature - base) * (sample.end - sample.start))
}

// A time at or near one end of a reading.
fn pick_time(edit rng: random.Rng, samples: [Sample]) -> Int {
  sample = samples[rng.below(samples.size)]
  [sample.start, sample.end][rng.below(2)] + [0, 0, -1, 1, rng.below(9000)][rng.below(5)]
}

fn pick_period(edit rng: random.Rng, samples: [Sample]) -> Period {
  ends = [pick_time(edit rng, samples), pick_time(edit rng, samples)].sorted()
  Period { from: ends[0], to: ends[1] }
}

test "after each reading, any period's true warmth and temperatures are in bounds" (seed: u32) {
  var rng = random.new(seed), picks = random.new(Int(seed) + 1)
  run(edit rng, (log, plain) => {
    all = plain.during(all_time)
    period = pick_period(edit picks, all)
    near_a_reading = all[picks.below(all.size)].temperature + picks.below(201) - 100
    base = Degrees.units(near_a_reading.clamp(-100_000, 100_000))

    samples = plain.during(period)
    truth = warmth(samples, base.units)
    bounds = log.degree_hours(period, base)
    expect 0 <= bounds.lower.units * 3600 <= truth <= bounds.upper.units * 3600
    expect not log.has_reached(period, base, DegreeHours.units(truth / 3600 + 1))

    envelope = log.envelope(period)
    expect samples.all(sample => {
      envelope is some(it) and it.low.units <= sample.temperature <= it.high.units
    })
  })
}

test "the envelope is no wider than the spans that the period touches" (seed: u32) {
  var rng = random.new(seed), picks = random.new(Int(seed) + 1)
  run(edit rng, (log, plain) => {
    period = pick_period(edit picks, plain.during(all_time))
    spans = plain.groups.map(group => summary(group))
    touched = spans.filter(span => max(span.start, period.from) < min(span.end, period.to))
    envelope = log.envelope(period)
    expect envelope?.low.units == touched.map(span => span.low).min()
    expect envelope?.high.units == touched.map(span => span.high).max()
  })
}

test "each span has what its readings earned above the log's base" (seed: u32) {
  var rng = random.new(seed)
  run(edit rng, (log, plain) => {
    expect log.spans().map(span => span.earned)
      == plain.groups.map(group => if log.base is some(base) {
        warmth(group, base.units)
      } else {
        0
      })
  })
}

test "merging loses none of the total above a base that no reading is below" (seed: u32) {
  var rng = random.new(seed)
  run(edit rng, (log, plain) => {
    all = plain.during(all_time)
    base = all.map(sample => sample.temperature).sorted()[0]
    bounds = log.degree_hours(all_time, Degrees.units(base))
    expect bounds.lower.units == warmth(all, base) / 3600
    expect bounds.upper.units == (warmth(all, base) + 3599) / 3600
  })
}

// The least that one span may add to the lower bound above the log's base, and the most that it may
// add to the upper.
fn limits(group: [Sample], period: Period, base: Int) -> (Int, Int) {
  Summary { start, end, high, .. } = summary(group)
  inside = min(end, period.to) - max(start, period.from)
  if inside <= 0 { return (0, 0) }

  earned = warmth(group, base)
  (max(0, earned - max(0, high - base) * (end - start - inside)), earned)
}

test "above the log's base, any period's bounds are right, and keep to the spans' earnings" (
  seed: u32,
) {
  var rng = random.new(seed), picks = random.new(Int(seed) + 1)
  run(edit rng, (log, plain) => {
    base = log.base else return
    for period in [pick_period(edit picks, plain.during(all_time)), all_time] {
      truth = warmth(plain.during(period), base.units)
      least = plain.groups.sum(group => limits(group, period, base.units).0)
      most = plain.groups.sum(group => limits(group, period, base.units).1)
      bounds = log.degree_hours(period, base)
      expect least / 3600 <= bounds.lower.units <= truth / 3600
      expect (truth + 3599) / 3600 <= bounds.upper.units <= (most + 3599) / 3600
    }
  })
}

test "a base at setup loosens no bound, and changes no answer about another base" (seed: u32) {
  var rng = random.new(seed), picks = random.new(Int(seed) + 1)
  run(edit rng, (log, plain) => {
    base = log.base else return
    all = plain.during(all_time)
    var without_base = CuringLog(plain.capacity, plain.interval)
    for sample in all {
      without_base.set_interval(sample.end - sample.start)
      without_base.record(sample.end, Degrees.units(sample.temperature)) catch _ {
        panic("the readings are in order")
      }
    }

    period = pick_period(edit picks, all)
    (bounds, usual) = (log.degree_hours(period, base), without_base.degree_hours(period, base))
    expect usual.lower <= bounds.lower and bounds.upper <= usual.upper

    other = if base > 0 { base - 0.01 } else { base + 0.01 }
    expect log.degree_hours(period, other) == without_base.degree_hours(period, other)
  })
}
