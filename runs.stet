// What it means for spans to divide up the readings, each being the exact summary of its own run of
// them. Nothing here is compiled.

import ./merging { is_in_order, merges }
import ./span { Span }
import ./units { Reading, Temperature }

internal spec fn holds(span: Span, reading: Reading) -> Bool {
  span.start <= reading.start
    and reading.end <= span.end
    and span.low <= reading.temperature <= span.high
}

// Every field of the span is what these readings make it.
internal spec fn sums_up(span: Span, run: [Reading], log_base: Temperature?) -> Bool {
  span.readings == run.size
    and span.start == run[0].start
    and span.end == run[run.size - 1].end
    and span.recorded == run.sum(each => each.end - each.start)
    and span.sum == run.sum(each => each.temperature.units * (each.end - each.start))
    and span.earned == run.sum(each => each.earnings(log_base))
    and run.all(each => holds(span, each))
    and run.any(each => each.temperature == span.low)
    and run.any(each => each.temperature == span.high)
}

// The last span sums up the last few readings, and so on back, with no reading left over.
internal spec fn divides(spans: [Span], readings: [Reading], log_base: Temperature?) -> Bool {
  last = spans.last() else return readings.size == 0
  cut = readings.size - last.readings
  cut >= 0
    and sums_up(last, readings[cut..], log_base)
    and divides(spans[..spans.size - 1], readings[..cut], log_base)
}

internal spec fn holds_each(spans: [Span], readings: [Reading]) -> Bool {
  every reading in readings {
    any span in spans { holds(span, reading) }
  }
}

internal spec fn adds_up(spans: [Span], readings: [Reading]) -> Bool {
  spans.sum(span => span.readings) == readings.size
    and spans.sum(span => span.recorded) == readings.sum(each => each.end - each.start)
    and spans.sum(span => span.sum)
      == readings.sum(each => each.temperature.units * (each.end - each.start))
}

// Dividing the readings loses none of them, and counts none twice.
internal proof fn none_is_lost(spans: [Span], readings: [Reading], log_base: Temperature?) {
  require divides(spans, readings, log_base)
  claim holds_each(spans, readings) and adds_up(spans, readings)

  if spans.last() is some(last) {
    cut = readings.size - last.readings
    none_is_lost(spans[..spans.size - 1], readings[..cut], log_base)
  }
}

internal proof fn each_in_exactly_one(spans: [Span], readings: [Reading]) {
  require is_in_order(spans), holds_each(spans, readings)
  claim every reading in readings {
    spans.count(span => span.start < reading.end and reading.start < span.end) == 1
  }
}

// With as many spans as readings, nothing has been merged.
internal proof fn one_each(spans: [Span]) {
  claim spans.sum(span => span.readings) >= spans.size
  claim if spans.sum(span => span.readings) == spans.size { spans.all(span => span.readings == 1) }

  if spans.size > 0 { one_each(spans[..spans.size - 1]) }
}

// The span's ends, its low and its high are all those of real readings.
spec fn is_drawn_from(span: Span, readings: [Reading], log_base: Temperature?) -> Bool {
  readings.any(each => each.start == span.start)
    and readings.any(each => each.end == span.end)
    and readings.any(each => holds(span, each) and each.temperature == span.low)
    and readings.any(each => holds(span, each) and each.temperature == span.high)
    and (span.readings > 1 or readings.any(each => span.is_just(each, log_base)))
}

internal proof fn spans_are_drawn_from(spans: [Span], readings: [Reading], log_base: Temperature?) {
  require divides(spans, readings, log_base)
  claim every span in spans { is_drawn_from(span, readings, log_base) }

  if spans.last() is some(last) {
    cut = readings.size - last.readings
    spans_are_drawn_from(spans[..spans.size - 1], readings[..cut], log_base)
  }
}

internal proof fn adding_divides(
  spans: [Span],
  readings: [Reading],
  span: Span,
  reading: Reading,
  log_base: Temperature?,
) {
  require divides(spans, readings, log_base), span.is_just(reading, log_base)
  claim divides(spans + [span], readings + [reading], log_base)
}

internal proof fn merging_divides(
  after: [Span],
  before: [Span],
  at: Int,
  readings: [Reading],
  log_base: Temperature?,
) {
  require merges(after, before, at), divides(before, readings, log_base)
  claim divides(after, readings, log_base)

  last = before[before.size - 1]
  cut = readings.size - last.readings
  prove cut >= 0 and divides(before[..before.size - 1], readings[..cut], log_base)

  // Either the merger is further back, or the last two runs of readings become one.
  if at < after.size - 1 {
    merging_divides(
      after[..after.size - 1],
      before[..before.size - 1],
      at,
      readings[..cut],
      log_base,
    )
  } else {
    first = cut - before[at].readings
    prove divides(before[..before.size - 1][..at], readings[..cut][..first], log_base)
    prove after[..at] == before[..before.size - 1][..at]
      and readings[..first] == readings[..cut][..first]
    prove readings[first..] == readings[..cut][first..] + readings[cut..]
  }
}
