// What it means for some spans to be a true account of some readings, and why each of a log's
// changes keeps them so. Nothing here is compiled.

import ./merging { is_fitted, is_in_order, merges }
import ./runs { adding_divides, divides, holds, merging_divides, spans_are_drawn_from }
import ./span {
  Span, all_fit_interval, bounds_are_within_doubt, earnings_tighten, lone_is_exact, merger_agrees,
  merger_is_possible, merger_widens,
}
import ./units { Interval, Period, Query, Reading, SensorRange, Temperature, time_limit }

internal spec fn true_warmth(readings: [Reading], period: Period, base: Temperature) -> Int {
  readings.sum(reading => reading.warmth(period, base))
}

internal spec fn total_least(spans: [Span], query: Query, log_base: Temperature?) -> Int {
  spans.sum(span => span.least(query, log_base))
}

internal spec fn total_most(spans: [Span], query: Query, log_base: Temperature?) -> Int {
  spans.sum(span => span.most(query, log_base))
}

internal spec fn total_doubt(spans: [Span], query: Query, log_base: Temperature?) -> Int {
  spans.sum(span => span.doubt(query, log_base))
}

// What the spans that the period touches earned above the log's base.
internal spec fn total_earned(spans: [Span], period: Period) -> Int {
  spans.sum(span => span.earned_if_touched(period))
}

internal spec fn total_surely_earned(spans: [Span], query: Query) -> Int {
  spans.sum(span => span.surely_earned(query))
}

internal spec fn total_recorded(spans: [Span]) -> Int { spans.sum(span => span.recorded) }

internal spec fn bounds_warmth(spans: [Span], readings: [Reading], log_base: Temperature?) -> Bool {
  every query: Query {
    total_least(spans, query, log_base) <= true_warmth(readings, query.period, query.base)
      and true_warmth(readings, query.period, query.base) <= total_most(spans, query, log_base)
  }
}

internal spec fn holds_each(spans: [Span], readings: [Reading]) -> Bool {
  every reading in readings {
    any span in spans { holds(span, reading) }
  }
}

internal spec fn adds_up(spans: [Span], readings: [Reading]) -> Bool {
  spans.sum(span => span.readings) == readings.size
    and spans.sum(span => span.recorded) == readings.sum(each => each.end - each.start)
    and spans.sum(span => span.sum)
      == readings.sum(each => each.temperature.units * (each.end - each.start))
}

internal spec fn accounts_for(spans: [Span], readings: [Reading], log_base: Temperature?) -> Bool {
  bounds_warmth(spans, readings, log_base)
    and holds_each(spans, readings)
    and adds_up(spans, readings)
    and divides(spans, readings, log_base)
    and spans.all(span => span.agrees_with(log_base))
}

internal proof fn adding_keeps_account(
  spans: [Span],
  readings: [Reading],
  span: Span,
  reading: Reading,
  log_base: Temperature?,
) {
  require accounts_for(spans, readings, log_base), span.is_just(reading, log_base)
  claim accounts_for(spans + [span], readings + [reading], log_base)

  prove every query: Query {
    span.least(query, log_base) == reading.warmth(query.period, query.base)
      and span.most(query, log_base) == reading.warmth(query.period, query.base)
  } by {
    lone_is_exact(span, reading, query, log_base)
  }

  adding_divides(spans, readings, span, reading, log_base)
}

proof fn merging_widens(
  after: [Span],
  before: [Span],
  at: Int,
  query: Query,
  log_base: Temperature?,
) {
  require merges(after, before, at)
  claim total_least(after, query, log_base) <= total_least(before, query, log_base)
  claim total_most(after, query, log_base) >= total_most(before, query, log_base)

  merger_widens(after[at], before[at], before[at + 1], query, log_base)
}

proof fn merged_sum(after: [Span], before: [Span], at: Int, f: fn(Span) -> Int) {
  require merges(after, before, at)
  claim after.sum(f) == before.sum(f) - f(before[at]) - f(before[at + 1]) + f(after[at])
}

proof fn merging_keeps_account(
  after: [Span],
  before: [Span],
  at: Int,
  readings: [Reading],
  log_base: Temperature?,
) {
  require merges(after, before, at), accounts_for(before, readings, log_base)
  claim accounts_for(after, readings, log_base)

  prove every query: Query {
    total_least(after, query, log_base) <= total_least(before, query, log_base)
      and total_most(after, query, log_base) >= total_most(before, query, log_base)
  } by {
    merging_widens(after, before, at, query, log_base)
  }

  merger_agrees(after[at], before[at], before[at + 1], log_base)
  merged_sum(after, before, at, span => span.readings)
  merged_sum(after, before, at, span => span.recorded)
  merged_sum(after, before, at, span => span.sum)
  merging_divides(after, before, at, readings, log_base)
}

internal proof fn fitting_keeps_account(
  after: [Span],
  before: [Span],
  capacity: Int,
  readings: [Reading],
  log_base: Temperature?,
) {
  require is_fitted(after, before, capacity), accounts_for(before, readings, log_base)
  claim accounts_for(after, readings, log_base)

  if range_list(0, capacity).first_where(at => merges(after, before, at)) is some(at) {
    merging_keeps_account(after, before, at, readings, log_base)
  }
}

internal proof fn fitting_keeps_possible(
  after: [Span],
  before: [Span],
  capacity: Int,
  range: SensorRange,
  log_base: Temperature?,
) {
  require is_fitted(after, before, capacity)
  require every span in before { span.is_possible(range, log_base) }
  claim every span in after { span.is_possible(range, log_base) }

  if range_list(0, capacity).first_where(at => merges(after, before, at)) is some(at) {
    merger_is_possible(after[at], before[at], before[at + 1], range, log_base)
  }
}

internal proof fn fitting_keeps_interval(
  after: [Span],
  before: [Span],
  capacity: Int,
  interval: Interval,
) {
  require is_fitted(after, before, capacity)
  claim if all_fit_interval(before, interval) { all_fit_interval(after, interval) }
}

internal proof fn fitting_keeps_earnings(after: [Span], before: [Span], capacity: Int) {
  require is_fitted(after, before, capacity)
  claim after.sum(span => span.earned) == before.sum(span => span.earned)
}

// With as many spans as readings, nothing has been merged.
internal proof fn one_each(spans: [Span]) {
  claim spans.sum(span => span.readings) >= spans.size
  claim if spans.sum(span => span.readings) == spans.size { spans.all(span => span.readings == 1) }

  if spans.size > 0 { one_each(spans[..spans.size - 1]) }
}

internal proof fn recorded_is_limited(spans: [Span]) {
  require is_in_order(spans)
  claim total_recorded(spans) <= (spans.last()?.end else -time_limit) + time_limit

  if spans.size > 0 { recorded_is_limited(spans[..spans.size - 1]) }
}

internal proof fn each_in_exactly_one(spans: [Span], readings: [Reading]) {
  require is_in_order(spans), holds_each(spans, readings)
  claim every reading in readings {
    spans.count(span => span.start < reading.end and reading.start < span.end) == 1
  }
}

internal proof fn totals_are_within_doubt(spans: [Span], query: Query, log_base: Temperature?) {
  require spans.all(span => span.agrees_with(log_base))
  claim total_most(spans, query, log_base) - total_least(spans, query, log_base)
    <= total_doubt(spans, query, log_base)

  if spans.last() is some(last) {
    bounds_are_within_doubt(last, query, log_base)
    totals_are_within_doubt(spans[..spans.size - 1], query, log_base)
  }
}

internal proof fn earnings_tighten_totals(spans: [Span], query: Query, log_base: Temperature?) {
  require spans.all(span => span.agrees_with(log_base))

  spec least = total_least(spans, query, log_base)
  spec most = total_most(spans, query, log_base)
  claim total_least(spans, query, none) <= least
  claim most <= total_most(spans, query, none)
  claim if log_base == query.base {
    total_surely_earned(spans, query) <= least and most <= total_earned(spans, query.period)
  } else {
    least == total_least(spans, query, none) and most == total_most(spans, query, none)
  }

  if spans.last() is some(last) {
    earnings_tighten(last, query, log_base)
    earnings_tighten_totals(spans[..spans.size - 1], query, log_base)
  }
}

internal proof fn all_earnings_count(spans: [Span], query: Query) {
  require query.period.from == -time_limit, query.period.to == time_limit
  require spans.all(span => span.agrees_with(query.base))
  claim total_least(spans, query, query.base) == spans.sum(span => span.earned)

  if spans.last() is some(last) { all_earnings_count(spans[..spans.size - 1], query) }
}

// The totals depend on a period only by the time that it shares with each span.
internal proof fn only_shared_time_counts(
  spans: [Span],
  a: Query,
  b: Query,
  log_base: Temperature?,
) {
  require a.base == b.base
  require every span in spans {
    a.period.overlap(span.start, span.end) == b.period.overlap(span.start, span.end)
  }

  claim total_least(spans, a, log_base) == total_least(spans, b, log_base)
  claim total_most(spans, a, log_base) == total_most(spans, b, log_base)

  if spans.size > 0 {
    only_shared_time_counts(spans[..spans.size - 1], a, b, log_base)
  }
}

internal proof fn untouched_add_nothing(spans: [Span], query: Query, log_base: Temperature?) {
  require every span in spans { query.period.to <= span.start and span.agrees_with(log_base) }
  claim total_most(spans, query, log_base) == 0

  if spans.size > 0 {
    untouched_add_nothing(spans[..spans.size - 1], query, log_base)
  }
}

// Every reading is wholly in the period, and none is below the base unless it's the log's own.
internal spec fn all_count_in_full(
  readings: [Reading],
  query: Query,
  log_base: Temperature?,
) -> Bool {
  every each in readings {
    query.period.from <= each.start
      and each.end <= query.period.to
      and (query.base <= each.temperature or log_base == query.base)
  }
}

internal proof fn no_doubt_in_full(
  spans: [Span],
  readings: [Reading],
  query: Query,
  log_base: Temperature?,
) {
  require divides(spans, readings, log_base)
  claim if all_count_in_full(readings, query, log_base) { total_doubt(spans, query, log_base) == 0 }

  // Each span's ends and low are those of readings, so it's inside the period, and is below the
  // base only if a reading is.
  spans_are_drawn_from(spans, readings, log_base)
}
