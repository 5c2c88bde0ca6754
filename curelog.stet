// Keeps an open-ended temperature history in fixed memory, by merging old spans of readings.

pub module

// A panic would lose a log that can't be taken again. This covers every module of the package.
must not panic

import ./account {
  accounts_for, all_count_in_full, total_doubt, total_earned, total_least, total_most,
  total_recorded, total_surely_earned, true_warmth,
}
import ./merging { is_fitted, is_in_order }
import ./runs { divides }
import ./span
import ./timeline { Timeline }
import ./units { Reading, time_limit }

part proofs/curelog

pub type Time = units.Time
pub type Seconds = units.Seconds
pub type Degrees = units.Degrees
pub type Temperature = units.Temperature
pub type SensorRange = units.SensorRange
pub type Period = units.Period
pub type Span = span.Span
pub type Spans = timeline.Spans

// A number of spans. They're linked by 32-bit indexes.
pub type Capacity = Int where 1 <= it <= 1 << 32

// The seconds from one of the logger's readings to the next.
pub type Interval = Seconds where it >= 1

// Degrees above a base, times hours.
pub type DegreeHours = Decimal(2)

// The claims about warmth compare `units`, so they only mean what they say if both are hundredths.
claim Degrees.units(100) == 1 and DegreeHours.units(100) == 1

// The true amount is at least `lower` and at most `upper`.
pub data Bounds { lower: DegreeHours, upper: DegreeHours }

// No reading was colder than `low` or hotter than `high`.
pub data Envelope { low: Temperature, high: Temperature }

// The period that has every reading in it.
pub const all_time: Period = Period { from: -time_limit, to: time_limit }

// The range of a log that's given none.
const any_temperature: SensorRange = SensorRange { lowest: -1000, highest: 1000 }

claim every temperature: Temperature {
  any_temperature.lowest <= temperature <= any_temperature.highest
}

const seconds_per_hour = 3600

pub type CuringLog {
  pub readonly interval: Interval,
  pub readonly range: SensorRange,
  pub readonly base: Temperature?,  // Each span keeps exactly what it earned above this.
  latest: Time,  // When the last reading was taken, or the start of time if there's been none.
  timeline: Timeline,
  history: ProofOnly<List<Reading>>,  // Every reading so far. It takes no memory.
}
  claim accounts_for(@timeline.spans, @history, @base)
  claim @timeline.spans.size == min(@history.size, @timeline.capacity())
  claim @latest == (@timeline.spans.last()?.end else -time_limit)
  claim @latest == (@history.last()?.end else -time_limit)

  // No second is counted twice, and no reading stands for more than an interval.
  claim every i in 1..@history.size { @history[i - 1].end <= @history[i].start }
  claim every reading in @history { reading.end - reading.start <= @interval }

  // Nothing that the sensor can't have read is in the log.
  claim every reading in @history { @range.lowest <= reading.temperature <= @range.highest }

// A reading wasn't later than the one before it. Taking it would count the same time twice.
pub data OutOfOrder { at: Time, latest: Time }

OutOfOrder is Shown {
  fn text(self) -> Text {
    "a reading at {@at} isn't later than the last one, at {@latest}"
  }
}

// A reading was outside the sensor's range, so the sensor can't have read it.
pub data OutOfRange { at: Time, temperature: Temperature }

OutOfRange is Shown {
  fn text(self) -> Text {
    "a reading of {@temperature} at {@at} is outside the sensor's range"
  }
}

// Allocates all the memory that the log will ever use. It will refuse a reading outside `range`,
// and keep an exact count of the degree-hours above `base`.
pub fn CuringLog.new(
  capacity: Capacity,
  interval: Interval,
  range: SensorRange = any_temperature,
  base: Temperature? = none,
) -> CuringLog {
  claim result.history.size == 0 and result.interval == interval
  claim result.range == range and result.base == base
  claim result.timeline.capacity() == capacity
  claim terminates

  CuringLog {
    interval,
    range,
    base,
    latest: -time_limit,
    timeline: Timeline.new(capacity),
    history: proof_only([]),
  }
}

// Adds a reading that was taken at `at`. It stands for the time since the last one, but for no more
// than one interval, so the rest of a longer wait is a gap that earns nothing.
pub fn CuringLog.record(edit self, at: Time, temperature: Temperature)
    fails OutOfOrder | OutOfRange {
  claim fails == (at <= old @latest or temperature < @range.lowest or temperature > @range.highest)
  claim (fails OutOfOrder) == (at <= old @latest)
  claim if fails { identical(self, old self) }
  claim if fails OutOfOrder(problem) { problem.at == at and problem.latest == @latest }
  claim if fails OutOfRange(problem) { problem.at == at and problem.temperature == temperature }
  claim if succeeds {
    start = max(old @latest, at - @interval)
    @latest == at and @history == old @history + [Reading { start, end: at, temperature }]
  }

  // The reading gets a span of its own. If that's one too many, the pair that loses the least
  // merges.
  claim if succeeds {
    newest = Span.of(@history[@history.size - 1], @base)
    is_fitted(@timeline.spans, old @timeline.spans + [newest], @timeline.capacity())
  }

  claim @interval == old @interval and @timeline.capacity() == (old @timeline).capacity()
  claim @range == old @range and @base == old @base
  claim never allocates
  claim terminates

  if at <= @latest { fail OutOfOrder { at, latest: @latest } }
  if not @range.lowest <= temperature <= @range.highest { fail OutOfRange { at, temperature } }
  reading = Reading { start: max(@latest, at - @interval), end: at, temperature }
  newest = Span.of(reading, @base)
  spec unfitted = @timeline.spans + [newest]
  proof account.adding_keeps_account(@timeline.spans, @history, newest, reading, @base)
  prove every each in @timeline.spans { each.end <= @latest }
  @timeline.add(newest)
  @history = proof_only(@history + [reading])
  proof account.fitting_keeps_account(
    @timeline.spans,
    unfitted,
    @timeline.capacity(),
    @history,
    @base,
  )
  @latest = at
}

// The spans, from the oldest to the newest.
pub fn CuringLog.spans(self) -> Spans {
  // It gives each stored span once, and no two of them share a second.
  claim result.remaining() == @timeline.spans and is_in_order(result.remaining())

  // Each sums up its own run of the readings, and every reading's time is in exactly one.
  claim divides(result.remaining(), @history, @base)
  claim every reading in @history {
    result.remaining().count(each => each.start < reading.end and reading.start < each.end) == 1
  } by {
    account.in_exactly_one(@timeline.spans, reading)
  }

  // None has a temperature that the sensor can't have read.
  claim every each in result.remaining() {
    @range.lowest <= each.low and each.high <= @range.highest
  }

  claim never allocates

  proof runs.spans_are_drawn_from(@timeline.spans, @history, @base)
  @timeline.in_order()
}

// Bounds the degree-hours above `base` during a period. Time below the base, and time without
// readings, count as nothing.
pub fn CuringLog.degree_hours(self, period: Period, base: Temperature) -> Bounds {
  spec truth = true_warmth(@history, period, base)
  claim 0 <= result.lower.units * 3600 <= truth <= result.upper.units * 3600

  // Time without readings earns no credit.
  claim if @history.all(reading => reading.end <= period.from or period.to <= reading.start) {
    result.lower == 0
  }

  // Until memory has run out, only the rounding separates the bounds.
  claim if @history.size <= @timeline.capacity() { result.upper.units - result.lower.units <= 1 }

  // However much has merged, that's also so of the whole history, above the log's base or one that
  // it never fell below.
  claim if all_count_in_full(@history, period, base, @base) {
    result.upper.units - result.lower.units <= 1 and truth < (result.lower.units + 1) * 3600
  }

  // Otherwise each bound misses the truth only by what the spans have forgotten, and the rounding.
  spec doubt = total_doubt(@timeline.spans, period, base, @base)
  claim truth - doubt < (result.lower.units + 1) * 3600
  claim (result.upper.units - 1) * 3600 < truth + doubt

  // Above the log's base, each span keeps to what it earned.
  claim if @base == base {
    result.lower.units >= total_surely_earned(@timeline.spans, period, base).floor_div(3600)
      and result.upper.units <= total_earned(@timeline.spans, period).ceil_div(3600)
  }

  // The spans' earnings never loosen a bound, and make no difference above any other base.
  spec usual_lower = total_least(@timeline.spans, period, base, none).floor_div(3600)
  spec usual_upper = total_most(@timeline.spans, period, base, none).ceil_div(3600)
  claim usual_lower <= result.lower.units and result.upper.units <= usual_upper
  claim if @base != base {
    result.lower.units == usual_lower and result.upper.units == usual_upper
  }

  // The bounds are those of the spans, added up and then rounded once.
  claim result.lower.units == total_least(@timeline.spans, period, base, @base).floor_div(3600)
  claim result.upper.units == total_most(@timeline.spans, period, base, @base).ceil_div(3600)
  claim never allocates
  claim terminates

  spans = @timeline.unordered()

  // The totals can't overflow, since spans that don't overlap have only so much time between them.
  proof account.recorded_is_limited(@timeline.spans)
  proof permutation_sum(spans, @timeline.spans, each => each.recorded)
  var least = 0, most = 0
  for at, each in spans {
    invariant least == total_least(spans[..at], period, base, @base) and least >= 0
    invariant most == total_most(spans[..at], period, base, @base)
    invariant if spans.all(one => one.readings == 1) { least == most }
    invariant max(least, most) <= 2000_00 * total_recorded(spans[..at]) and most >= 0

    prove total_recorded(spans[..at]) + each.recorded <= total_recorded(spans)
    proof span.warmth_is_in_range(each, period, base, @base)
    proof span.untouched_has_none(each, period, base, @base)
    proof span.one_reading_has_no_range(each, period, base, @base)
    if not period.touches(each.start, each.end) { continue }
    least += each.least_warmth(period, base, @base)
    most += each.most_warmth(period, base, @base)
  }

  proof account.one_each(@timeline.spans)
  proof permutation_sum(spans, @timeline.spans, each => each.least(period, base, @base))
  proof permutation_sum(spans, @timeline.spans, each => each.most(period, base, @base))
  proof account.totals_are_within_doubt(@timeline.spans, period, base, @base)
  proof account.earnings_tighten_totals(@timeline.spans, period, base, @base)
  proof account.no_doubt_in_full(@timeline.spans, @history, period, base, @base)

  // This is the only rounding, and it's outward.
  Bounds {
    lower: DegreeHours.units(least.floor_div(seconds_per_hour)),
    upper: DegreeHours.units(most.ceil_div(seconds_per_hour)),
  }
}

// Whether it's certain that the period earned `target` degree-hours above `base`. A later merger
// can turn a yes into a no, though the yes was right, so keep it if you'll need it. That never
// happens for `all_time` above the log's base.
pub fn CuringLog.has_reached(self, period: Period, base: Temperature, target: DegreeHours) -> Bool {
  claim result == (@degree_hours(period, base).lower >= target)

  // Nobody is told to strike the formwork of concrete that hasn't had its warmth.
  claim if result { true_warmth(@history, period, base) >= target.units * 3600 }

  // Nor is anybody kept waiting once the warmth is past the target by what the spans have
  // forgotten.
  spec certain =
    true_warmth(@history, period, base) - total_doubt(@timeline.spans, period, base, @base)
  claim if certain >= target.units * 3600 { result }

  // For all time, above the log's base, nobody is kept waiting at all.
  claim if @base == base and period == all_time {
    result == (true_warmth(@history, period, base) >= target.units * 3600)
  }

  claim never allocates
  claim terminates

  @degree_hours(period, base).lower >= target
}

// Bounds the readings that stand for some of a period's time, which leaves out one taken just as it
// begins. It's none if the period touches no span, and says nothing about the temperature in a gap.
pub fn CuringLog.envelope(self, period: Period) -> Envelope? {
  claim every reading in @history {
    if max(reading.start, period.from) < min(reading.end, period.to) {
      result is some(found) and found.low <= reading.temperature <= found.high
    }
  }

  // It's exactly the lowest low and the highest high of the spans that the period touches.
  claim is_envelope_of(result, @timeline.spans, period)

  // So both were really read, and until memory has run out they stand for time in the period.
  claim if result is some(found) {
    during = if @history.size <= @timeline.capacity() { period } else { all_time }
    was_read(found.low, @history, during) and was_read(found.high, @history, during)
  }

  claim never allocates
  claim terminates

  spans = @timeline.unordered()
  var envelope: Envelope? = none
  for at, each in spans {
    invariant is_envelope_of(envelope, spans[..at], period)

    if not period.touches(each.start, each.end) { continue }
    so_far = envelope else Envelope { low: each.low, high: each.high }
    envelope = Envelope { low: min(so_far.low, each.low), high: max(so_far.high, each.high) }
  }

  prove is_envelope_of(envelope, @timeline.spans, period)
  proof extremes_were_read(@timeline.spans, @history, period, @base)
  envelope
}

spec fn is_envelope_of(envelope: Envelope?, spans: [Span], period: Period) -> Bool {
  found = envelope else return spans.all(each => not is_during(each, period))
  spans.all(
    each => not is_during(each, period) or (found.low <= each.low and each.high <= found.high)
  )
    and spans.any(each => is_during(each, period) and each.low == found.low)
    and spans.any(each => is_during(each, period) and each.high == found.high)
}

spec fn is_during(one: Span, period: Period) -> Bool {
  max(one.start, period.from) < min(one.end, period.to)
}

spec fn was_read(temperature: Temperature, readings: [Reading], period: Period) -> Bool {
  any each in readings {
    each.temperature == temperature and max(each.start, period.from) < min(each.end, period.to)
  }
}
