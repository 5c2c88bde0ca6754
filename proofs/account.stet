// Why adding a reading, and merging two spans, each keep a true account.

part of account

internal proof fn adding_keeps_account(
  spans: [Span],
  readings: [Reading],
  span: Span,
  reading: Reading,
  log_base: Temperature?,
) {
  require accounts_for(spans, readings, log_base), span.is_just(reading, log_base)
  claim accounts_for(spans + [span], readings + [reading], log_base)

  prove every query: Query {
    span.least(query, log_base) == reading.warmth(query.period, query.base)
      and span.most(query, log_base) == reading.warmth(query.period, query.base)
  } by {
    lone_is_exact(span, reading, query, log_base)
  }

  adding_divides(spans, readings, span, reading, log_base)
}

proof fn merging_widens(
  after: [Span],
  before: [Span],
  at: Int,
  query: Query,
  log_base: Temperature?,
) {
  require merges(after, before, at)
  claim total_least(after, query, log_base) <= total_least(before, query, log_base)
  claim total_most(after, query, log_base) >= total_most(before, query, log_base)

  merger_widens(after[at], before[at], before[at + 1], query, log_base)
}

proof fn merging_keeps_account(
  after: [Span],
  before: [Span],
  at: Int,
  readings: [Reading],
  log_base: Temperature?,
) {
  require merges(after, before, at), accounts_for(before, readings, log_base)
  claim accounts_for(after, readings, log_base)

  prove every query: Query {
    total_least(after, query, log_base) <= total_least(before, query, log_base)
      and total_most(after, query, log_base) >= total_most(before, query, log_base)
  } by {
    merging_widens(after, before, at, query, log_base)
  }

  merger_agrees(after[at], before[at], before[at + 1], log_base)
  merging_divides(after, before, at, readings, log_base)
}

internal proof fn fitting_keeps_account(
  after: [Span],
  before: [Span],
  capacity: Int,
  readings: [Reading],
  log_base: Temperature?,
) {
  require is_fitted(after, before, capacity), accounts_for(before, readings, log_base)
  claim accounts_for(after, readings, log_base)

  if range_list(0, capacity).first_where(at => merges(after, before, at)) is some(at) {
    merging_keeps_account(after, before, at, readings, log_base)
  }
}
