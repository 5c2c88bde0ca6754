// The terms that curelog.stet's claims are written in. Nothing here is compiled.

part of curelog

// A log and its readings.

// The log is a true account of these readings. A new log is one of none, and `record` adds each
// that it takes. The claims about answers hold for any such readings, so they depend only on what
// the log stores, and not on how it came by it.
internal spec fn CuringLog.is_log_of(self, readings: [Reading]) -> Bool {
  accounts_for(@timeline.spans, readings, @base)
    and @timeline.spans.size == min(readings.size, @timeline.capacity())
    and (if readings.last() is some(last) { @latest == last.end })
    and are_believable(readings, @range)
}

// No second is counted twice, and no reading is one that the sensor can't have read.
spec fn are_believable(readings: [Reading], range: SensorRange) -> Bool {
  (every i in 1..readings.size { readings[i - 1].end <= readings[i].start })
    and (every reading in readings { range.lowest <= reading.temperature <= range.highest })
}

// The log credits no time before this, and never will.
internal spec fn CuringLog.start(self) -> Time {
  claim result <= @latest
  claim every each in @timeline.spans { result <= each.start and each.end <= @latest }

  @timeline.spans.first()?.start else @latest
}

// The period begins no later than the log does, and goes on at least to its last reading.
internal spec fn CuringLog.is_within(self, period: Period) -> Bool {
  period.from <= @start() and @latest <= period.to
}

// Envelopes.

// It's the lowest low and the highest high of the spans that are during the period, or none if no
// span is.
spec fn is_envelope_of(envelope: Envelope?, spans: [Span], period: Period) -> Bool {
  found = envelope else return spans.all(each => not is_during(each, period))
  spans.all(
    each => not is_during(each, period) or (found.low <= each.low and each.high <= found.high)
  )
    and spans.any(each => is_during(each, period) and each.low == found.low)
    and spans.any(each => is_during(each, period) and each.high == found.high)
}

// The span shares at least a second with the period.
spec fn is_during(one: Span, period: Period) -> Bool {
  max(one.start, period.from) < min(one.end, period.to)
}

// Some reading of this temperature stands for time in the period.
spec fn was_read(temperature: Temperature, readings: [Reading], period: Period) -> Bool {
  any each in readings {
    each.temperature == temperature and max(each.start, period.from) < min(each.end, period.to)
  }
}

// Saves.

// All of the log but where it stores its spans.
internal spec fn CuringLog.state(self) -> State {
  State { settings: @settings(), latest: @latest, spans: @timeline.spans }
}

// The bytes begin with this log's save.
internal spec fn CuringLog.is_saved_in(self, bytes: [u8]) -> Bool {
  saves.is_save_of(bytes, @state())
}

// The logs differ at most in where they store their spans. proved.stet shows that no call can tell.
internal spec fn CuringLog.is_like(self, other: CuringLog) -> Bool { @state() == other.state() }

// This log is the one to restore, whichever place each is saved in. Its last reading is later, or
// they tie and its interval is shorter.
spec fn CuringLog.outranks(self, other: CuringLog) -> Bool {
  @latest > other.latest or (@latest == other.latest and @interval < other.interval)
}

// The bytes are as new or erased memory is, or there are none.
spec fn is_blank(bytes: [u8]) -> Bool {
  (every byte in bytes { byte == 0 }) or (every byte in bytes { byte == 255 })
}
