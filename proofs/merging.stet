// What stays true of the spans when they're fitted into a log's capacity.

part of merging

internal proof fn fitting_keeps_possible(
  after: [Span],
  before: [Span],
  capacity: Int,
  range: SensorRange,
  log_base: Temperature?,
) {
  require is_fitted(after, before, capacity)
  require every span in before { span.is_possible(range, log_base) }
  claim every span in after { span.is_possible(range, log_base) }

  if range_list(0, capacity).first_where(at => merges(after, before, at)) is some(at) {
    merger_is_possible(after[at], before[at], before[at + 1], range, log_base)
  }
}

internal proof fn fitting_keeps_interval(
  after: [Span],
  before: [Span],
  capacity: Int,
  interval: Interval,
) {
  require is_fitted(after, before, capacity)
  claim if all_fit_interval(before, interval) { all_fit_interval(after, interval) }
}

internal proof fn fitting_keeps_totals(after: [Span], before: [Span], capacity: Int) {
  require is_fitted(after, before, capacity)
  claim after.sum(span => span.earned) == before.sum(span => span.earned)
  claim after.sum(span => span.recorded) == before.sum(span => span.recorded)
}
