// Keeps an open-ended temperature history in fixed memory, by merging old spans of readings.

pub module

import ./span
import ./timeline { Timeline }
import ./units { Reading, time_limit }

pub type Seconds = units.Seconds

pub type Time = units.Time
pub type Degrees = units.Degrees
pub type Temperature = units.Temperature
pub type Span = span.Span
pub type Spans = timeline.Spans

// A number of spans. They're linked by 32-bit indexes.
pub type Capacity = Int where 1 <= it <= 1 << 32

// The seconds from one of the logger's readings to the next.
pub type Interval = units.Seconds where it >= 1

pub type CuringLog {
  pub readonly interval: Interval,
  latest: Time,  // When the last reading was taken, or the start of time if there's been none.
  timeline: Timeline,
}

// A reading wasn't later than the one before it. Taking it would count the same time twice.
pub data OutOfOrder { at: Time, latest: Time }

OutOfOrder is Shown {
  fn text(self) -> Text {
    "a reading at {@at} isn't later than the last one, at {@latest}"
  }
}

// Allocates all the memory that the log will ever use.
pub fn CuringLog.new(capacity: Capacity, interval: Interval) -> CuringLog {
  CuringLog { interval, latest: -time_limit, timeline: Timeline.new(capacity) }
}

// Adds a reading that was taken at `at`. It stands for the time since the last one, but for no more
// than one interval, so the rest of a longer wait is a gap that earns nothing.
pub fn CuringLog.record(edit self, at: Time, temperature: Temperature) fails OutOfOrder {
  if at <= @latest { fail OutOfOrder { at, latest: @latest } }
  @timeline.add(Span.of(Reading { start: max(@latest, at - @interval), end: at, temperature }))
  @latest = at
}

// The spans, from the oldest to the newest.
pub fn CuringLog.spans(self) -> Spans { @timeline.in_order() }
