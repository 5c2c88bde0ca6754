import ./tests/helpers { exactly, hourly, poured_at, probe }

fn CuringLog.hours(self) -> List<(Int, Int)> {
  @spans().map(each => (each.start / 3600, each.end / 3600))
}

test "each reading has its own span while there's room" {
  expect hourly(3, []).hours() == []
  expect hourly(3, [20, 20, 20]).hours() == [(0, 1), (1, 2), (2, 3)]
}

test "the pair that loses the least is merged, wherever it is" {
  expect hourly(3, [10, 11, 20, 30]).hours() == [(0, 2), (2, 3), (3, 4)]
  expect hourly(3, [10, 20, 21, 30]).hours() == [(0, 1), (1, 3), (3, 4)]
  expect hourly(3, [10, 20, 30, 31]).hours() == [(0, 1), (1, 2), (2, 4)]
}

test "of pairs that lose equally, the oldest is merged" {
  expect hourly(3, [20, 20, 20, 20, 20]).hours() == [(0, 3), (3, 4), (4, 5)]
}

test "a gap is kept in preference to a small change of temperature" {
  expect hourly(2, [20, none, 20, 22]).hours() == [(0, 1), (2, 4)]
}

test "one span can hold everything" { expect hourly(1, [5, none, 40, -3]).hours() == [(0, 4)] }

test "a reading stands for the time since the last one, up to an interval" {
  var log = CuringLog(9, 600)
  for at in [1000, 1590, 2195, 9000] { log.record(at, 20) }
  times = log.spans().map(each => (each.start, each.end))
  expect times == [(400, 1000), (1000, 1590), (1595, 2195), (8400, 9000)]
}

test "the first reading stands for nothing before the start of time" {
  var log = CuringLog(1, 600)
  expect log.record(all_time.from, 20) fails OutOfOrder { .. }
  log.record(all_time.from + 5, 20)
  expect log.spans().map(each => (each.start, each.recorded)) == [(all_time.from, 5)]
}

test "a repeated or earlier reading is refused, and changes nothing" {
  var log = hourly(2, [10, 20])
  at = each(7200, 7199, -5)
  var refusal: OutOfOrder? = none
  log.record(at, 90) catch OutOfOrder(problem) { refusal = problem }
  expect refusal == OutOfOrder { at, latest: 7200 }
  expect log.spans().list() == hourly(2, [10, 20]).spans().list() and log.latest == 7200

  // The heap and the links only show in what merges next.
  log.record(3 * 3600, 40)
  expect log.spans().list() == hourly(2, [10, 20, 40]).spans().list()
  expect "{OutOfOrder { at: 1, latest: 2 }}" == "a reading at 1 isn't later than the last one, at 2"
}

fn between_hours(from: Int, to: Int) -> Period { Period { from: from * 3600, to: to * 3600 } }

test "degree-hours are exact until something is merged" {
  log = hourly(4, [20, 5, none, 30.5])
  expect log.degree_hours(all_time, 10) == exactly(30.5)
  expect log.degree_hours(all_time, -10) == exactly(85.5)
  expect log.degree_hours(Period { from: 1800, to: 12_600 }, 10) == exactly(15.25)
}

test "a merged span gives a range of degree-hours" {
  log = hourly(1, [10, 20, 30])
  expect log.degree_hours(all_time, 0) == exactly(60)
  expect log.degree_hours(all_time, 20) == Bounds { lower: 0, upper: 15 }
  expect log.degree_hours(between_hours(1, 2), 0) == Bounds { lower: 10, upper: 30 }
  expect log.degree_hours(between_hours(0, 2), 0) == Bounds { lower: 30, upper: 50 }
}

test "the bounds are rounded outward" {
  var log = CuringLog(1, 60)
  log.record(60, 1)
  expect log.degree_hours(all_time, 0) == Bounds { lower: 0.01, upper: 0.02 }
}

test "time without readings earns nothing, even inside a span" {
  log = hourly(each(1, 2), [20, none, none, none, 20])
  expect log.degree_hours(between_hours(-50, 50), 0) == exactly(40)
  expect log.degree_hours(between_hours(1, 4), 0).lower == 0
  expect log.degree_hours(between_hours(5, 50), 0) == exactly(0)
}

test "a clock that leaps far ahead earns only one interval" {
  var log = hourly(each(1, 2), [20])
  log.record(all_time.to, 20)
  expect log.degree_hours(all_time, 0) == exactly(40)

  // The log goes on from the leap, so it refuses the clock once that's right again.
  expect log.record(2 * 3600, 20) fails OutOfOrder { .. }
}

test "an empty log or period has no warmth and no envelope" {
  expect hourly(2, []).degree_hours(all_time, -10) == exactly(0)
  expect hourly(2, []).envelope(all_time) is none
  expect hourly(1, [10, 30]).degree_hours(between_hours(1, 1), 0) == exactly(0)
  expect hourly(1, [10, 30]).envelope(between_hours(1, 1)) is none
}

test "a target is reached only when the lower bound reaches it" {
  // The last two hours really earned 50, but the log can only be sure of 30.
  log = hourly(1, [10, 20, 30])
  expect log.has_reached(between_hours(1, 3), 0, 30)
  expect not log.has_reached(between_hours(1, 3), 0, 30.01)
}

test "a log with no readings has reached a target of zero or less, and no other" {
  log = hourly(48, [], base: 10)
  expect log.has_reached(all_time, 10, each(0, -5))
  expect not log.has_reached(all_time, 10, 0.01)
}

test "a merger can take back a target that was reached" {
  var log = hourly(1, [30])
  expect log.has_reached(between_hours(0, 1), 10, 20)

  // The span can no longer tell whether the warm hour came first.
  log.record(2 * 3600, -10)
  expect log.degree_hours(between_hours(0, 1), 10) == Bounds { lower: 0, upper: 20 }
  expect not log.has_reached(between_hours(0, 1), 10, 20)
}

test "the envelope is of the spans that the period touches" {
  log = hourly(3, [10, 11, none, 30, -4])
  expect log.envelope(all_time) == Envelope { low: -4, high: 30 }
  expect log.envelope(between_hours(1, 3)) == Envelope { low: 10, high: 11 }
  expect log.envelope(between_hours(2, 3)) is none
}

test "an outage has no envelope or upper bound until a merger takes it into a span" {
  var apart = CuringLog(2, 3600, base: 10), merged = CuringLog(1, 3600, base: 10)
  for at in [3600, 50_400] {
    apart.record(at, 20)
    merged.record(at, 20)
  }

  outage = Period { from: 3600, to: 46_800 }
  expect apart.envelope(outage) is none and apart.degree_hours(outage, 10) == exactly(0)
  expect merged.envelope(outage) == Envelope { low: 20, high: 20 }
  expect merged.degree_hours(outage, 10) == Bounds { lower: 0, upper: 20 }
}

test "a reading counts for the time that it stands for, and not for the moment that it was taken" {
  log = hourly(2, [-5, 20])
  expect log.envelope(between_hours(1, 2)) == Envelope { low: 20, high: 20 }
  expect log.envelope(Period { from: 0, to: 1800 }) == Envelope { low: -5, high: -5 }
  expect log.envelope(between_hours(2, 3)) is none
}

test "a rising temperature is credited from the reading before" {
  // A steady rise from 10 to 50 degrees in ten hours is 200 degree-hours above 10.
  log = hourly(10, [14, 18, 22, 26, 30, 34, 38, 42, 46, 50])
  expect log.degree_hours(all_time, 10) == exactly(220)
}

test "the most extreme readings, over all of time, don't overflow" {
  var log = CuringLog(each(1, 2), 1 << 40)
  log.record(0, 1000)
  log.record(1 << 40, 1000)
  expect log.degree_hours(all_time, -1000).lower == 1_221_679_586_417.77
  expect log.degree_hours(all_time, 1000) == exactly(0)
}

test "a daily swing doesn't let one span swallow the later days" {
  var log = CuringLog(48, 600)
  for step in 1..=14 * 144 {
    log.record(step * 600, Degrees.units(10 * (step % 144 - 72).abs()))
  }

  expect log.spans().all(each => each.recorded <= 12 * 3600)
}

test "a period from outside is checked" {
  expect Period.of(5, 5) == Period { from: 5, to: 5 }
  expect Period.of(-(1 << 40), 1 << 40) == all_time
  expect Period.of(6, 5) is none
  expect Period.of(0, (1 << 40) + 1) is none and Period.of(Int.min_value(), 0) is none
}

test "a reading outside the sensor's range is refused, and earns nothing" {
  var log = CuringLog(4, 3600, range: probe)
  log.record(1 * 3600, 20)
  expect log.record(2 * 3600, 999.9) fails OutOfRange { at: 7200, temperature: 999.9 }
  log.record(3 * 3600, 20)
  expect log.degree_hours(all_time, 0) == exactly(40)
  expect log.envelope(all_time) == Envelope { low: 20, high: 20 }

  expect hourly(4, [20, 999.9, 20]).degree_hours(all_time, 0) == exactly(1039.9)
  expect "{OutOfRange { at: 1, temperature: 999.9 }}"
    == "a reading of 999.90 at 1 is outside the sensor's range"
}

test "both ends of the sensor's range are believed, even at the time of a refused reading" {
  var log = CuringLog(4, 3600, range: probe)
  expect log.record(3600, 90.01) fails OutOfRange { at: 3600, temperature: 90.01 }
  log.record(3600, 90)
  expect log.record(7200, -40.01) fails OutOfRange { at: 7200, temperature: -40.01 }
  log.record(7200, -40)

  // This one is both out of order and out of range.
  expect log.record(7200, 999.9) fails OutOfOrder { at: 7200, latest: 7200 }
  expect log.spans().list().sum(each => each.readings) == 2
  expect log.envelope(all_time) == Envelope { low: -40, high: 90 }
}

test "the reading after a refused one stands for the time since the last that was taken" {
  var log = CuringLog(4, 600, range: probe)
  log.record(600, 20)
  expect log.record(each(900, all_time.to), 200) fails OutOfRange { .. }
  log.record(1200, 20)
  expect log.spans().map(each => (each.start, each.end)) == [(0, 600), (600, 1200)]
}

test "a sensor's range may be one temperature" {
  var log = CuringLog(4, 3600, range: SensorRange { lowest: 20, highest: 20 })
  expect log.record(3600, each(19.99, 20.01)) fails OutOfRange { .. }
  expect log.record(3600, 20) succeeds
}

test "a log without a range believes any temperature" {
  expect hourly(2, [-1000, 1000]).envelope(all_time) == Envelope { low: -1000, high: 1000 }
}

test "a sensor's range from outside is checked" {
  expect SensorRange.of(-40, 90) == probe
  expect SensorRange.of(5, 5) == SensorRange { lowest: 5, highest: 5 }
  expect SensorRange.of(-1000, 1000) == SensorRange { lowest: -1000, highest: 1000 }
  expect SensorRange.of(5.01, 5) is none
  expect SensorRange.of(0, 1000.01) is none and SensorRange.of(-1000.01, 0) is none
}

test "a merged span counts the log's base exactly, and any other as it would without one" {
  log = hourly(1, [30, -10, 30, -10], base: 10)
  expect log.degree_hours(all_time, 10) == exactly(40)
  expect log.has_reached(all_time, 10, 40) and not log.has_reached(all_time, 10, 40.01)
  expect log.degree_hours(all_time, 0) == Bounds { lower: 40, upper: 60 }
  expect hourly(1, [30, -10, 30, -10]).degree_hours(all_time, 10) == Bounds { lower: 0, upper: 40 }
}

test "in a year of weather that swings about the log's base, a target stays reached" {
  var log = CuringLog(48, 3600, base: 10), without_base = CuringLog(48, 3600)
  for hour in 1..=365 * 24 {
    temperature: Temperature = if (hour - 1) % 24 < 12 { 14 } else { 6 }
    log.record(hour * 3600, temperature)
    without_base.record(hour * 3600, temperature)
    expect log.has_reached(all_time, 10, 2000) == (hour >= 992)
  }

  expect log.degree_hours(all_time, 10) == exactly(17_520)
  expect without_base.degree_hours(all_time, 10) == Bounds { lower: 472, upper: 17_520 }
  expect log.hours() == without_base.hours()
}

test "a span that the period cuts is bounded by its earnings" {
  period = between_hours(1, 4)
  expect hourly(1, [30, -10, 30, 30], base: 10).degree_hours(period, 10)
    == Bounds { lower: 40, upper: 60 }
  expect hourly(1, [30, -10, 30, 30]).degree_hours(period, 10).lower == 20

  // Here it's the upper bound that gains.
  expect hourly(1, [30, -10, 10, 10], base: 10).degree_hours(period, 10).upper == 20
  expect hourly(1, [30, -10, 10, 10]).degree_hours(period, 10).upper == 40
}

test "a gap earns nothing above the log's base" {
  log = hourly(1, [30, 0, none, none, none, none, none, none, 30], base: 10)
  expect log.degree_hours(all_time, 10) == exactly(40)
  expect log.degree_hours(between_hours(3, 8), 10).lower == 0
}

test "earnings are rounded outward, and only once" {
  var log = CuringLog(each(1, 12), 600, base: 10)
  for step in 1..=12 {
    log.record(step * 600, if step % 2 == 1 { 10.01 } else { 5 })
    if step == 10 {
      expect log.degree_hours(all_time, 10) == Bounds { lower: 0, upper: 0.01 }
    }
  }

  expect log.degree_hours(all_time, 10) == exactly(0.01)
}

test "the base needn't lie in the sensor's range" {
  var log = CuringLog(1, 3600, range: SensorRange { lowest: 0, highest: 50 }, base: -10)
  log.record(1 * 3600, 0)
  expect log.record(2 * 3600, 60) fails OutOfRange { at: 7200, temperature: 60 }
  log.record(3 * 3600, 50)
  expect log.degree_hours(all_time, -10) == exactly(70)
}

test "the most extreme earnings, over all of time, don't overflow" {
  var log = CuringLog(each(1, 2), 1 << 40, base: -1000)
  log.record(0, 1000)
  log.record(1 << 40, 1000)
  expect log.degree_hours(all_time, -1000).lower == 1_221_679_586_417.77
  expect log.degree_hours(Period { from: 0, to: 3600 }, -1000) == exactly(2000)
}

// A log with a base of 10, that has read 30 at each of these times.
fn warm_at(interval: Interval, times: [Time], capacity: Capacity = 8) -> CuringLog {
  var log = CuringLog(capacity, interval, base: 10)
  for at in times { log.record(at, 30) }
  log
}

test "after the interval is lengthened, a reading stands for more" {
  var log = warm_at(600, [600, 1200, 1800]), unchanged = warm_at(600, [600, 1200, 1800])
  log.set_interval(3600)
  for at in [5400, 9000] {
    log.record(at, 20)
    unchanged.record(at, 20)
  }

  expect log.degree_hours(all_time, 10) == exactly(30)
  expect unchanged.degree_hours(all_time, 10) == Bounds { lower: 13.33, upper: 13.34 }
}

test "after the interval is shortened, a missed reading is a gap" {
  var log = warm_at(3600, [3600, 7200])
  log.set_interval(600)
  for at in [7800, 10_800] { log.record(at, 30) }
  expect log.degree_hours(all_time, 10) == Bounds { lower: 46.66, upper: 46.67 }
  expect log.degree_hours(Period { from: 7800, to: 10_200 }, 10) == exactly(0)
}

test "a change of interval neither fills an earlier gap nor cuts an earlier reading" {
  var log = warm_at(600, [600, 3600])
  log.set_interval(each(3600, 600, 1, 1 << 41))
  expect log.spans().list() == warm_at(600, [600, 3600]).spans().list()
  expect log.degree_hours(all_time, 10) == Bounds { lower: 6.66, upper: 6.67 }
  expect log.degree_hours(Period { from: 600, to: 3000 }, 10) == exactly(0)
}

test "of several changes of interval the last is in force, even for the first reading" {
  var log = warm_at(600, [])
  log.set_interval(60)
  log.set_interval(3600)
  expect log.interval == 3600
  log.record(3600, 30)
  expect log.degree_hours(all_time, 10) == exactly(20)
}

test "an outage after a change of interval earns only the new interval" {
  var log = warm_at(600, [600])
  log.set_interval(3600)
  log.record(36_000, 30)
  expect log.degree_hours(all_time, 10) == Bounds { lower: 23.33, upper: 23.34 }
  expect log.degree_hours(Period { from: 600, to: 32_400 }, 10) == exactly(0)
}

test "one span can hold readings from both sides of a change of interval" {
  var log = warm_at(600, [600], capacity: 1)
  log.set_interval(3600)
  log.record(4200, -10)
  expect log.record(4200, 30) fails OutOfOrder { at: 4200, latest: 4200 }
  log.record(7800, 30)
  expect log.spans().map(each => (each.start, each.end, each.readings, each.recorded))
    == [(0, 7800, 3, 7800)]
  expect log.degree_hours(all_time, 10) == Bounds { lower: 23.33, upper: 23.34 }
}

test "a new interval outlasts a refused reading, and the longest counts no second twice" {
  var log = CuringLog(4, 600, range: probe)
  log.record(600, 20)
  log.set_interval(1 << 41)
  expect log.record(1200, 999.9) fails OutOfRange { .. }
  log.record(all_time.to, 20)
  expect log.spans().map(each => (each.start, each.end)) == [(0, 600), (600, all_time.to)]
}

test "the first reading stands for no time before the pour" {
  var log = poured_at(0)
  log.record(60, 30)
  expect log.degree_hours(all_time, 10) == Bounds { lower: 0.33, upper: 0.34 }
  expect not log.has_reached(all_time, 10, 20)
  log.record(3660, 30)
  expect log.degree_hours(all_time, 10) == Bounds { lower: 20.33, upper: 20.34 }
}

test "with no pour, the first reading stands for a whole interval" {
  expect warm_at(3600, [60], capacity: 48).degree_hours(all_time, 10) == exactly(20)
  expect warm_at(3600, [60, 3660], capacity: 48).degree_hours(all_time, 10) == exactly(40)
}

test "a merger takes nothing back from the period that begins at the pour" {
  var log = poured_at(0, capacity: 2)
  log.record(60, 10)
  log.record(3660, 30)
  expect log.has_reached(Period { from: 0, to: 3660 }, 10, 20)
  log.record(7260, -20)
  expect log.degree_hours(Period { from: 0, to: 7260 }, 10) == exactly(20)
}

test "a reading at or before the pour is refused, and a late one stands for only an interval" {
  var log = poured_at(1000)
  expect log.record(each(all_time.from, 999, 1000), 30) fails OutOfOrder { latest: 1000, .. }
  log.record(10_000, 30)
  expect log.spans().map(each => (each.start, each.end)) == [(6400, 10_000)]
}
