// What it means for spans to divide up the readings, each being the exact summary of its own run of
// them. Nothing here is compiled.

import ./merging { merges }
import ./span { Span }
import ./units { Reading }

internal spec fn holds(span: Span, reading: Reading) -> Bool {
  span.start <= reading.start
    and reading.end <= span.end
    and span.low <= reading.temperature <= span.high
}

// Every field of the span is what these readings make it.
internal spec fn sums_up(span: Span, run: [Reading]) -> Bool {
  span.readings == run.size
    and span.start == run[0].start
    and span.end == run[run.size - 1].end
    and span.recorded == run.sum(each => each.end - each.start)
    and span.sum == run.sum(each => each.temperature.units * (each.end - each.start))
    and run.all(each => holds(span, each))
    and run.any(each => each.temperature == span.low)
    and run.any(each => each.temperature == span.high)
}

// The last span sums up the last few readings, and so on back, with no reading left over.
internal spec fn divides(spans: [Span], readings: [Reading]) -> Bool {
  last = spans.last() else return readings.size == 0
  cut = readings.size - last.readings
  cut >= 0 and sums_up(last, readings[cut..]) and divides(spans[..spans.size - 1], readings[..cut])
}

// The span's ends, its low and its high are all those of real readings.
spec fn is_drawn_from(span: Span, readings: [Reading]) -> Bool {
  readings.any(each => each.start == span.start)
    and readings.any(each => each.end == span.end)
    and readings.any(each => holds(span, each) and each.temperature == span.low)
    and readings.any(each => holds(span, each) and each.temperature == span.high)
    and (span.readings > 1 or readings.any(each => span.is_just(each)))
}

internal proof fn spans_are_drawn_from(spans: [Span], readings: [Reading]) {
  require divides(spans, readings)
  claim every span in spans { is_drawn_from(span, readings) }

  if spans.last() is some(last) {
    cut = readings.size - last.readings
    spans_are_drawn_from(spans[..spans.size - 1], readings[..cut])
  }
}

internal proof fn adding_divides(spans: [Span], readings: [Reading], span: Span, reading: Reading) {
  require divides(spans, readings), span.is_just(reading)
  claim divides(spans + [span], readings + [reading])
}

internal proof fn merging_divides(after: [Span], before: [Span], at: Int, readings: [Reading]) {
  require merges(after, before, at), divides(before, readings)
  claim divides(after, readings)

  last = before[before.size - 1]
  cut = readings.size - last.readings
  prove cut >= 0 and divides(before[..before.size - 1], readings[..cut])

  // Either the merger is further back, or the last two runs of readings become one.
  if at < after.size - 1 {
    merging_divides(after[..after.size - 1], before[..before.size - 1], at, readings[..cut])
  } else {
    first = cut - before[at].readings
    prove divides(before[..before.size - 1][..at], readings[..cut][..first])
    prove after[..at] == before[..before.size - 1][..at]
      and readings[..first] == readings[..cut][..first]
    prove readings[first..] == readings[..cut][first..] + readings[cut..]
  }
}
