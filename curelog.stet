// Keeps an open-ended temperature history in fixed memory, by merging old spans of readings.
//
// The public calls are here, each with its claims above its code. terms.stet defines the terms that
// the claims use, and the private helpers come last.

pub module

// A panic would lose a log that can't be taken again. This covers every module of the package.
must not panic

import ./account { accounts_for, true_warmth }
import ./merging { is_fitted, is_in_order }
import ./runs { divides }
import ./saves { Settings, SoundSave, State }
import ./span { all_fit_interval, max_excess }
import ./timeline { Timeline }
import ./totals {
  all_count_in_full, total_doubt, total_earned, total_least, total_most, total_recorded,
  total_surely_earned,
}
import ./units { Query, Reading, time_limit }

part terms, proofs/curelog

pub type Time = units.Time
pub type Seconds = units.Seconds
pub type Interval = units.Interval
pub type Capacity = units.Capacity
pub type Degrees = units.Degrees
pub type Temperature = units.Temperature
pub type SensorRange = units.SensorRange
pub type Period = units.Period
pub type Span = span.Span
pub type Spans = timeline.Spans

// Degrees above a base, times hours.
pub type DegreeHours = Decimal(2)

// The claims about warmth compare `units`, so they only mean what they say if both are hundredths.
claim Degrees.units(100) == 1 and DegreeHours.units(100) == 1

// The true amount is at least `lower` and at most `upper`.
pub data Bounds { lower: DegreeHours, upper: DegreeHours }

// No reading was colder than `low` or hotter than `high`.
pub data Envelope { low: Temperature, high: Temperature }

// The period that has every reading in it.
pub const all_time: Period = Period { from: -time_limit, to: time_limit }

// The range of a log that's given none.
const any_temperature: SensorRange = SensorRange { lowest: -1000, highest: 1000 }

claim every temperature: Temperature {
  any_temperature.lowest <= temperature <= any_temperature.highest
}

const seconds_per_hour = 3600

pub type CuringLog {
  pub readonly interval: Interval,
  pub readonly range: SensorRange,
  pub readonly base: Temperature?,  // Each span keeps exactly what it earned above this.
  latest: Time,  // When the last reading was taken. Until then, the pour or the start of time.
  timeline: Timeline,
}
  claim if @timeline.spans.last() is some(last) { @latest == last.end }
  claim every each in @timeline.spans { each.is_possible(@range, @base) }

// A reading wasn't later than the one before it, so taking it would count the same time twice. The
// pour counts as the one before the first.
pub data OutOfOrder { at: Time, latest: Time }

OutOfOrder is Shown {
  fn text(self) -> Text {
    "a reading at {@at} isn't later than the last one, at {@latest}"
  }
}

// A reading was outside the sensor's range, so the sensor can't have read it.
pub data OutOfRange { at: Time, temperature: Temperature }

OutOfRange is Shown {
  fn text(self) -> Text {
    "a reading of {@temperature} at {@at} is outside the sensor's range"
  }
}

// A buffer had no room for a save, which takes `needed` bytes.
pub data BufferTooSmall { needed: Size }

BufferTooSmall is Shown {
  fn text(self) -> Text { "the buffer is too small for a save of {@needed} bytes" }
}

// Why there's no log to restore. The bytes are blank if there are none, or all are 0, or all are
// 255, as on first use. Anything else that isn't a sound save is damaged.
pub type RestoreError = blank | damaged

RestoreError is Shown {
  fn text(self) -> Text {
    match self {
      :blank => "no log has been saved"
      :damaged => "the saved log is damaged"
    }
  }
}

// One of the two places that a logger saves to by turns.
pub type Place = first | second

pub fn Place.other(self) -> Place {
  claim result != self

  if self == :first { :second } else { :first }
}

// Allocates all the memory that the log will ever use. It will refuse a reading outside `range`,
// keep an exact count of the degree-hours above `base`, and credit no time before `pour`.
pub fn CuringLog.new(
  capacity: Capacity,
  interval: Interval,
  range: SensorRange = any_temperature,
  base: Temperature? = none,
  pour: Time? = none,
) -> CuringLog {
  claim result.is_log_of([]) and result.interval == interval
  claim result.range == range and result.base == base
  claim result.timeline.capacity() == capacity
  claim result.start() == (pour else -time_limit)
  claim terminates

  latest = pour else -time_limit
  CuringLog { interval, range, base, latest, timeline: Timeline.new(capacity) }
}

// The most spans that the log can hold.
pub fn CuringLog.capacity(self) -> Capacity { @timeline.capacity() }

// Changes the interval for the readings that are recorded from now on. Call it just after a
// reading, since the wait that's under way is judged by the new interval.
pub fn CuringLog.set_interval(edit self, interval: Interval) {
  claim identical(self, CuringLog { ..old self, interval })
  claim every readings: [Reading] { @is_log_of(readings) == (old self).is_log_of(readings) }
  claim never allocates
  claim terminates

  @interval = interval
}

// Adds a reading that was taken at `at`. It stands for the time since the last one, but for no more
// than the interval that's now in force, so the rest of a longer wait is a gap that earns nothing.
pub fn CuringLog.record(edit self, at: Time, temperature: Temperature)
    fails OutOfOrder | OutOfRange {
  claim fails == (at <= old @latest or temperature < @range.lowest or temperature > @range.highest)
  claim (fails OutOfOrder) == (at <= old @latest)
  claim if fails { identical(self, old self) }
  claim if fails OutOfOrder(problem) { problem.at == at and problem.latest == @latest }
  claim if fails OutOfRange(problem) { problem.at == at and problem.temperature == temperature }
  claim if succeeds {
    taken = Reading { start: max(old @latest, at - @interval), end: at, temperature }
    @latest == at and every readings: [Reading] {
      if (old self).is_log_of(readings) { @is_log_of(readings + [taken]) }
    }
  }

  // The reading gets a span of its own. If that's one too many, the pair that loses the least
  // merges.
  claim if succeeds {
    taken = Reading { start: max(old @latest, at - @interval), end: at, temperature }
    is_fitted(@timeline.spans, old @timeline.spans + [Span.of(taken, @base)], @timeline.capacity())
  }

  // However long the wait, the log gains no more time than the interval that's in force.
  claim total_recorded(@timeline.spans) <= total_recorded(old @timeline.spans) + old @interval

  // No reading or merger reaches back before the pour.
  claim @start() >= (old self).start()

  // Spans that fit the interval still do, so no reading turns a save into a version 2.
  claim if all_fit_interval(old @timeline.spans, @interval) {
    all_fit_interval(@timeline.spans, @interval)
  }

  // No earnings are ever lost.
  claim @timeline.spans.sum(each => each.earned) >= (old @timeline.spans).sum(each => each.earned)
  claim @interval == old @interval and @timeline.capacity() == (old @timeline).capacity()
  claim @range == old @range and @base == old @base
  claim never allocates
  claim terminates

  if at <= @latest { fail OutOfOrder { at, latest: @latest } }
  if not @range.lowest <= temperature <= @range.highest { fail OutOfRange { at, temperature } }
  reading = Reading { start: max(@latest, at - @interval), end: at, temperature }
  prove every each in @timeline.spans { each.end <= @latest }
  @timeline.add(Span.of(reading, @base))
  @latest = at
  proof taking_keeps_rules(old self, reading, @timeline.spans)
}

// The spans, from the oldest to the newest.
pub fn CuringLog.spans(self) -> Spans {
  // It gives each stored span once, and no two of them share a second.
  claim result.remaining() == @timeline.spans and is_in_order(result.remaining())

  // Each sums up its own run of the readings, and every reading's time is in exactly one.
  claim every readings: [Reading] {
    if @is_log_of(readings) { divides(result.remaining(), readings, @base) }
  }

  claim every readings: [Reading] {
    if @is_log_of(readings) {
      every reading in readings {
        result.remaining().count(each => each.start < reading.end and reading.start < each.end) == 1
      }
    }
  } by {
    runs.none_is_lost(@timeline.spans, readings, @base)
    runs.each_in_exactly_one(@timeline.spans, readings)
  }

  // None has a temperature that the sensor can't have read.
  claim every each in result.remaining() {
    @range.lowest <= each.low and each.high <= @range.highest
  }

  claim never allocates

  @timeline.in_order()
}

// Bounds the degree-hours above `base` during a period. Time below the base, and time without
// readings, count as nothing.
pub fn CuringLog.degree_hours(self, period: Period, base: Temperature) -> Bounds {
  spec query = Query { period, base }
  claim result.lower >= 0
  claim every readings: [Reading] {
    if @is_log_of(readings) {
      result.lower.units * 3600 <= true_warmth(readings, period, base) <= result.upper.units * 3600
    }
  }

  // Time without readings earns no credit.
  claim every readings: [Reading] {
    is_outage = readings.all(reading => reading.end <= period.from or period.to <= reading.start)
    if @is_log_of(readings) and is_outage { result.lower == 0 }
  }

  // Until memory has run out, only the rounding separates the bounds.
  claim every readings: [Reading] {
    if @is_log_of(readings) and readings.size <= @timeline.capacity() {
      result.upper.units - result.lower.units <= 1
    }
  } by {
    runs.none_is_lost(@timeline.spans, readings, @base)
  }

  // However much has merged, that's also so of the whole history, above the log's base or one that
  // it never fell below.
  claim every readings: [Reading] {
    if @is_log_of(readings) and all_count_in_full(readings, query, @base) {
      result.upper.units - result.lower.units <= 1
        and true_warmth(readings, period, base) < (result.lower.units + 1) * 3600
    }
  } by {
    totals.no_doubt_in_full(@timeline.spans, readings, query, @base)
  }

  // Otherwise each bound misses the truth only by what the spans have forgotten, and the rounding.
  spec doubt = total_doubt(@timeline.spans, query, @base)
  claim every readings: [Reading] {
    truth = true_warmth(readings, period, base)
    if @is_log_of(readings) {
      truth - doubt < (result.lower.units + 1) * 3600
        and (result.upper.units - 1) * 3600 < truth + doubt
    }
  }

  // Above the log's base, each span keeps to what it earned.
  claim if @base == base {
    result.lower.units >= total_surely_earned(@timeline.spans, query).floor_div(3600)
      and result.upper.units <= total_earned(@timeline.spans, period).ceil_div(3600)
  }

  claim if @base == base and period == all_time {
    result.lower.units == @timeline.spans.sum(each => each.earned).floor_div(3600)
  } by {
    totals.all_earnings_count(@timeline.spans, query)
  }

  // The spans' earnings never loosen a bound, and make no difference above any other base.
  spec usual_lower = total_least(@timeline.spans, query, none).floor_div(3600)
  spec usual_upper = total_most(@timeline.spans, query, none).ceil_div(3600)
  claim usual_lower <= result.lower.units and result.upper.units <= usual_upper
  claim if @base != base {
    result.lower.units == usual_lower and result.upper.units == usual_upper
  }

  // The bounds are those of the spans, added up and then rounded once.
  claim result.lower.units == total_least(@timeline.spans, query, @base).floor_div(3600)
  claim result.upper.units == total_most(@timeline.spans, query, @base).ceil_div(3600)
  claim never allocates
  claim terminates

  (least, most) = @warmth_bounds(Query { period, base })
  proof runs.one_each(@timeline.spans)
  proof totals.totals_are_within_doubt(@timeline.spans, query, @base)
  proof totals.earnings_tighten_totals(@timeline.spans, query, @base)

  // This is the only rounding, and it's outward.
  Bounds {
    lower: DegreeHours.units(least.floor_div(seconds_per_hour)),
    upper: DegreeHours.units(most.ceil_div(seconds_per_hour)),
  }
}

// Whether it's certain that the period earned `target` degree-hours above `base`. A later merger
// can turn a yes into a no, though the yes was right, so keep it if you'll need it. That never
// happens for `all_time` above the log's base.
pub fn CuringLog.has_reached(self, period: Period, base: Temperature, target: DegreeHours) -> Bool {
  claim result == (@degree_hours(period, base).lower >= target)

  // Nobody is told to strike the formwork of concrete that hasn't had its warmth.
  claim every readings: [Reading] {
    if @is_log_of(readings) and result {
      true_warmth(readings, period, base) >= target.units * 3600
    }
  }

  // Nor is anybody kept waiting once the warmth is past the target by what the spans have
  // forgotten.
  spec doubt = total_doubt(@timeline.spans, Query { period, base }, @base)
  claim every readings: [Reading] {
    certain = true_warmth(readings, period, base) - doubt
    if @is_log_of(readings) and certain >= target.units * 3600 { result }
  }

  // For all time, above the log's base, nobody is kept waiting at all.
  claim every readings: [Reading] {
    if @is_log_of(readings) and @base == base and period == all_time {
      result == (true_warmth(readings, period, base) >= target.units * 3600)
    }
  }

  claim never allocates
  claim terminates

  @degree_hours(period, base).lower >= target
}

// Bounds the readings that stand for some of a period's time, which leaves out one taken just as it
// begins. It's none if the period touches no span, and says nothing about the temperature in a gap.
pub fn CuringLog.envelope(self, period: Period) -> Envelope? {
  claim every readings: [Reading] {
    every reading in readings {
      if @is_log_of(readings) and max(reading.start, period.from) < min(reading.end, period.to) {
        result is some(found) and found.low <= reading.temperature <= found.high
      }
    }
  } by {
    runs.none_is_lost(@timeline.spans, readings, @base)
  }

  // It's exactly the lowest low and the highest high of the spans that the period touches.
  claim is_envelope_of(result, @timeline.spans, period)

  // So both were really read, and until memory has run out they stand for time in the period.
  claim every readings: [Reading] {
    if @is_log_of(readings) and result is some(found) {
      during = if readings.size <= @timeline.capacity() { period } else { all_time }
      was_read(found.low, readings, during) and was_read(found.high, readings, during)
    }
  } by {
    extremes_were_read(@timeline.spans, readings, period, @base)
  }

  claim never allocates
  claim terminates

  spans = @timeline.unordered()
  var envelope: Envelope? = none
  for at, each in spans {
    invariant is_envelope_of(envelope, spans[..at], period)

    if not period.touches(each.start, each.end) { continue }
    so_far = envelope else Envelope { low: each.low, high: each.high }
    envelope = Envelope { low: min(so_far.low, each.low), high: max(so_far.high, each.high) }
  }

  prove is_envelope_of(envelope, @timeline.spans, period)
  envelope
}

// The bytes that a save takes, for any log of this capacity.
pub fn save_size(capacity: Capacity) -> Size {
  claim result <= 64 * capacity + 128

  saves.size_for(capacity)
}

// Writes the log at the start of `buffer`, and leaves any spare bytes alone.
pub fn CuringLog.save(self, edit buffer: [u8]) fails BufferTooSmall {
  claim fails == (buffer.size < save_size(@capacity()))
  claim if fails BufferTooSmall(problem) {
    problem.needed == save_size(@capacity()) and buffer == old buffer
  }

  claim if succeeds { @is_saved_in(buffer) }
  claim every at in save_size(@capacity())..buffer.size { buffer[at] == (old buffer)[at] }
  claim never allocates
  claim terminates

  needed = save_size(@capacity())
  if buffer.size < needed { fail BufferTooSmall { needed } }
  saves.write(edit buffer, @settings(), @latest, @timeline)
}

// Sets up the log that was saved at the start of `bytes`, with the settings that it had.
pub fn CuringLog.restore(bytes: [u8]) -> CuringLog fails RestoreError {
  claim if succeeds { result.is_saved_in(bytes) }
  claim every log: CuringLog {
    if log.is_saved_in(bytes) { succeeds and result.is_like(log) }
  }

  claim (fails :blank) == is_blank(bytes)
  claim if fails { Timeline.new never called }
  claim terminates

  if SoundSave.of(bytes) is some(save) { return CuringLog.from_save(save) }
  fail if saves.is_blank(bytes) { RestoreError.blank } else { RestoreError.damaged }
}

// Sets up the log from whichever place has the sound save with the later last reading. On a tie it
// takes the one with the shorter interval, or the first if those tie too. It also returns that
// place, so that the next save can go to the other.
pub fn CuringLog.restore_latest(first: [u8], second: [u8]) -> (CuringLog, Place)
    fails RestoreError {
  claim if succeeds {
    result.0.is_saved_in(if result.1 == :first { first } else { second })
  }

  // No sound save is passed over for a worse one, or the first for one that's just as good.
  claim every log: CuringLog {
    if log.is_saved_in(first) {
      succeeds and if result.1 == :first { result.0.is_like(log) } else { result.0.outranks(log) }
    }
  }

  claim every log: CuringLog {
    if log.is_saved_in(second) {
      succeeds
        and if result.1 == :second { result.0.is_like(log) } else { not log.outranks(result.0) }
    }
  }

  // A restart never credits more of an outage than a save that's just as late would have.
  claim every log: CuringLog {
    if succeeds and (log.is_saved_in(first) or log.is_saved_in(second)) {
      result.0.latest != log.latest or result.0.interval <= log.interval
    }
  }

  claim (fails :blank) == (is_blank(first) and is_blank(second))
  claim if fails { Timeline.new never called }
  claim Timeline.new.calls.size <= 1
  claim terminates

  match (SoundSave.of(first), SoundSave.of(second)) {
    (some(a), some(b)) if is_preferred(b, a) => (CuringLog.from_save(b), :second)
    (some(a), _) => (CuringLog.from_save(a), :first)
    (none, some(b)) => (CuringLog.from_save(b), :second)
    (none, none) if saves.is_blank(first) and saves.is_blank(second) => fail RestoreError.blank
    (none, none) => fail RestoreError.damaged
  }
}

// Whether the bytes begin with a sound save that has time from before `pour`, or whose first
// reading could stand for some.
pub fn save_starts_before(bytes: [u8], pour: Time) -> Bool {
  claim every log: CuringLog {
    if log.is_saved_in(bytes) { result == (log.start() < pour) }
  }

  claim if result { CuringLog.restore(bytes) succeeds }
  claim never allocates
  claim terminates

  SoundSave.of(bytes) is some(save) and save.start() < pour
}

// The least and the most warmth that the readings can have had, before any rounding.
fn CuringLog.warmth_bounds(self, query: Query) -> (Int, Int) {
  claim result.0 == total_least(@timeline.spans, query, @base) and result.0 >= 0
  claim result.1 == total_most(@timeline.spans, query, @base) and result.1 >= 0
  claim if @timeline.spans.all(one => one.readings == 1) { result.0 == result.1 }

  spans = @timeline.unordered()

  // The totals can't overflow, since spans that don't overlap have only so much time between them.
  proof totals.recorded_is_limited(@timeline.spans)
  proof permutation_sum(spans, @timeline.spans, each => each.recorded)
  var least = 0, most = 0
  for at, each in spans {
    invariant least == total_least(spans[..at], query, @base) and least >= 0
    invariant most == total_most(spans[..at], query, @base)
    invariant if spans.all(one => one.readings == 1) { least == most }
    invariant max(least, most) <= max_excess * total_recorded(spans[..at]) and most >= 0

    prove total_recorded(spans[..at]) + each.recorded <= total_recorded(spans)
    proof span.warmth_is_in_range(each, query, @base)
    proof span.untouched_has_none(each, query, @base)
    proof span.one_reading_has_no_range(each, query, @base)
    if not query.period.touches(each.start, each.end) { continue }
    least += each.least_warmth(query, @base)
    most += each.most_warmth(query, @base)
  }

  proof permutation_sum(spans, @timeline.spans, each => each.least(query, @base))
  proof permutation_sum(spans, @timeline.spans, each => each.most(query, @base))
  (least, most)
}

// Saves with no reading between them can't show which came later. The shorter interval is the
// cautious one, since it credits less of an outage.
fn is_preferred(save: SoundSave, other: SoundSave) -> Bool {
  if save.latest != other.latest { return save.latest > other.latest }
  save.settings.interval < other.settings.interval
}

fn CuringLog.from_save(save: SoundSave) -> CuringLog {
  claim result.state() == save.state()

  Settings { interval, range, base, .. } = save.settings
  CuringLog { interval, range, base, latest: save.latest, timeline: save.timeline() }
}

fn CuringLog.settings(self) -> Settings {
  Settings { capacity: @capacity(), interval: @interval, range: @range, base: @base }
}
