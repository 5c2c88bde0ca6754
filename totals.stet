// What a log's spans add up to, for one query. Nothing here is compiled.

import ./merging { is_in_order }
import ./runs { divides, spans_are_drawn_from }
import ./span { Span, bounds_are_within_doubt, earnings_tighten }
import ./units { Period, Query, Reading, Temperature, time_limit }

part proofs/totals

internal spec fn total_least(spans: [Span], query: Query, log_base: Temperature?) -> Int {
  spans.sum(span => span.least(query, log_base))
}

internal spec fn total_most(spans: [Span], query: Query, log_base: Temperature?) -> Int {
  spans.sum(span => span.most(query, log_base))
}

internal spec fn total_doubt(spans: [Span], query: Query, log_base: Temperature?) -> Int {
  spans.sum(span => span.doubt(query, log_base))
}

// What the spans that the period touches earned above the log's base.
internal spec fn total_earned(spans: [Span], period: Period) -> Int {
  spans.sum(span => span.earned_if_touched(period))
}

internal spec fn total_surely_earned(spans: [Span], query: Query) -> Int {
  spans.sum(span => span.surely_earned(query))
}

internal spec fn total_recorded(spans: [Span]) -> Int { spans.sum(span => span.recorded) }

// Every reading is wholly in the period, and none is below the base unless it's the log's own.
internal spec fn all_count_in_full(
  readings: [Reading],
  query: Query,
  log_base: Temperature?,
) -> Bool {
  every each in readings {
    query.period.from <= each.start
      and each.end <= query.period.to
      and (query.base <= each.temperature or log_base == query.base)
  }
}
