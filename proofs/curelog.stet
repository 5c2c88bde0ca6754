// Why an envelope's low and high are temperatures that were really read.

part of curelog

proof fn extremes_were_read(
  spans: [Span],
  readings: [Reading],
  period: Period,
  log_base: Temperature?,
) {
  require accounts_for(spans, readings, log_base)
  claim every one in spans {
    was_read(one.low, readings, all_time) and was_read(one.high, readings, all_time)
  }

  claim every one in spans {
    if spans.size == readings.size and is_during(one, period) {
      was_read(one.low, readings, period) and was_read(one.high, readings, period)
    }
  }

  runs.spans_are_drawn_from(spans, readings, log_base)
  runs.none_is_lost(spans, readings, log_base)
  runs.one_each(spans)
}
