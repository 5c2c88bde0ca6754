// How large the totals can be, how far apart, and when they're exact.

part of totals

internal proof fn recorded_is_limited(spans: [Span]) {
  require is_in_order(spans)
  claim total_recorded(spans) <= (spans.last()?.end else -time_limit) + time_limit

  if spans.size > 0 { recorded_is_limited(spans[..spans.size - 1]) }
}

internal proof fn totals_are_within_doubt(spans: [Span], query: Query, log_base: Temperature?) {
  require spans.all(span => span.agrees_with(log_base))
  claim total_most(spans, query, log_base) - total_least(spans, query, log_base)
    <= total_doubt(spans, query, log_base)

  if spans.last() is some(last) {
    bounds_are_within_doubt(last, query, log_base)
    totals_are_within_doubt(spans[..spans.size - 1], query, log_base)
  }
}

internal proof fn earnings_tighten_totals(spans: [Span], query: Query, log_base: Temperature?) {
  require spans.all(span => span.agrees_with(log_base))

  spec least = total_least(spans, query, log_base)
  spec most = total_most(spans, query, log_base)
  claim total_least(spans, query, none) <= least
  claim most <= total_most(spans, query, none)
  claim if log_base == query.base {
    total_surely_earned(spans, query) <= least and most <= total_earned(spans, query.period)
  } else {
    least == total_least(spans, query, none) and most == total_most(spans, query, none)
  }

  if spans.last() is some(last) {
    earnings_tighten(last, query, log_base)
    earnings_tighten_totals(spans[..spans.size - 1], query, log_base)
  }
}

internal proof fn all_earnings_count(spans: [Span], query: Query) {
  require query.period.from == -time_limit, query.period.to == time_limit
  require spans.all(span => span.agrees_with(query.base))
  claim total_least(spans, query, query.base) == spans.sum(span => span.earned)

  if spans.last() is some(last) { all_earnings_count(spans[..spans.size - 1], query) }
}

// The totals depend on a period only by the time that it shares with each span.
internal proof fn only_shared_time_counts(
  spans: [Span],
  a: Query,
  b: Query,
  log_base: Temperature?,
) {
  require a.base == b.base
  require every span in spans {
    a.period.overlap(span.start, span.end) == b.period.overlap(span.start, span.end)
  }

  claim total_least(spans, a, log_base) == total_least(spans, b, log_base)
  claim total_most(spans, a, log_base) == total_most(spans, b, log_base)

  if spans.size > 0 {
    only_shared_time_counts(spans[..spans.size - 1], a, b, log_base)
  }
}

// A period that ends before every span begins has no warmth.
internal proof fn nothing_before_spans(spans: [Span], query: Query, log_base: Temperature?) {
  require every span in spans { query.period.to <= span.start and span.agrees_with(log_base) }
  claim total_most(spans, query, log_base) == 0

  if spans.size > 0 {
    nothing_before_spans(spans[..spans.size - 1], query, log_base)
  }
}

internal proof fn no_doubt_in_full(
  spans: [Span],
  readings: [Reading],
  query: Query,
  log_base: Temperature?,
) {
  require divides(spans, readings, log_base)
  claim if all_count_in_full(readings, query, log_base) { total_doubt(spans, query, log_base) == 0 }

  // Each span's ends and low are those of readings, so it's inside the period, and is below the
  // base only if a reading is.
  spans_are_drawn_from(spans, readings, log_base)
}
