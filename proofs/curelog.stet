// Why taking a reading keeps a log's rules, and why an envelope's low and high were really read.

part of curelog

// `after` is the log's spans once it has taken the reading.
proof fn taking_keeps_rules(log: CuringLog, reading: Reading, after: [Span]) {
  spec before = log.timeline.spans
  spec newest = Span.of(reading, log.base)
  spec added = before + [newest]

  require is_fitted(after, added, log.capacity())
  require log.range.lowest <= reading.temperature <= log.range.highest

  claim every each in after { each.is_possible(log.range, log.base) }
  claim if all_fit_interval(added, log.interval) { all_fit_interval(after, log.interval) }
  claim after.sum(each => each.earned) == added.sum(each => each.earned)
  claim total_recorded(after) == total_recorded(before) + newest.recorded
  claim every readings: [Reading] {
    if accounts_for(before, readings, log.base) {
      accounts_for(after, readings + [reading], log.base)
    }
  } by {
    account.adding_keeps_account(before, readings, newest, reading, log.base)
    account.fitting_keeps_account(after, added, log.capacity(), readings + [reading], log.base)
  }

  merging.fitting_keeps_possible(after, added, log.capacity(), log.range, log.base)
  merging.fitting_keeps_interval(after, added, log.capacity(), log.interval)
  merging.fitting_keeps_totals(after, added, log.capacity())
}

proof fn extremes_were_read(
  spans: [Span],
  readings: [Reading],
  period: Period,
  log_base: Temperature?,
) {
  require accounts_for(spans, readings, log_base)
  claim every one in spans {
    was_read(one.low, readings, all_time) and was_read(one.high, readings, all_time)
  }

  claim every one in spans {
    if spans.size == readings.size and is_during(one, period) {
      was_read(one.low, readings, period) and was_read(one.high, readings, period)
    }
  }

  runs.spans_are_drawn_from(spans, readings, log_base)
  runs.none_is_lost(spans, readings, log_base)
  runs.one_each(spans)
}
