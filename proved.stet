// Rules about several calls, each as a function that makes them. This file is only here for its
// proofs, and the package's users can't import it.

import ./curelog {
  CuringLog, DegreeHours, Interval, OutOfOrder, OutOfRange, Period, Span, Temperature, Time,
  all_time, save_size,
}
import ./merging { is_in_order }
import ./saves
import ./totals { nothing_before_spans, only_shared_time_counts }
import ./units { Query, Reading }

// A loop over `spans()` meets every span once, in order of time.
pub fn list_spans(log: CuringLog) -> List<Span> {
  claim result == log.spans().remaining() and is_in_order(result)
  claim terminates

  var seen = List<Span>()
  for span in log.spans() { seen.push(span) }
  seen
}

// Above the log's base, no reading takes back a target that's been reached for all time, whether
// it's taken or refused.
pub fn is_still_reached(
  edit log: CuringLog,
  base: Temperature,
  target: DegreeHours,
  at: Time,
  temperature: Temperature,
) -> Bool {
  claim if (old log).base == base and (old log).has_reached(all_time, base, target) { result }

  log.record(at, temperature) catch _ {}
  log.has_reached(all_time, base, target)
}

// A log starts at its pour, and no call makes it start earlier. So no time before the pour is in a
// span, or adds to either bound.
pub proof fn nothing_counts_before_pour(
  log: CuringLog,
  pour: Time,
  period: Period,
  base: Temperature,
) {
  require pour <= log.start()
  claim every span in log.spans().remaining() { pour <= span.start }
  claim if period.to <= pour { log.degree_hours(period, base).upper == 0 }
  claim if period.from <= pour <= period.to {
    log.degree_hours(period, base) == log.degree_hours(Period { from: pour, to: period.to }, base)
  }

  spans = log.spans().remaining()
  query = Query { period, base }
  if period.to <= pour { nothing_before_spans(spans, query, log.base) }
  if period.from <= pour <= period.to {
    from_pour = Query { period: Period { from: pour, to: period.to }, base }
    only_shared_time_counts(spans, query, from_pour, log.base)
  }
}

// The period from the pour to the last reading gets the same answers as all time.
pub proof fn from_pour_is_all_time(
  log: CuringLog,
  so_far: Period,
  base: Temperature,
  target: DegreeHours,
) {
  require log.is_within(so_far)
  claim log.degree_hours(so_far, base) == log.degree_hours(all_time, base)
  claim log.has_reached(so_far, base, target) == log.has_reached(all_time, base, target)

  (from_pour, whole) = (Query { period: so_far, base }, Query { period: all_time, base })
  only_shared_time_counts(log.spans().remaining(), from_pour, whole, log.base)
}

// So above the log's base, no reading takes back a target that's been reached since the pour.
pub fn is_still_reached_from_pour(
  edit log: CuringLog,
  so_far: Period,
  base: Temperature,
  target: DegreeHours,
  at: Time,
  temperature: Temperature,
) -> Bool {
  proved require log.is_within(so_far)
  claim if (old log).base == base and (old log).has_reached(so_far, base, target) { result }
  claim never panics

  proof from_pour_is_all_time(log, so_far, base, target)
  log.record(at, temperature) catch _ { return log.has_reached(so_far, base, target) }
  longer = Period { from: so_far.from, to: at }
  proof from_pour_is_all_time(log, longer, base, target)
  log.has_reached(longer, base, target)
}

// A change of interval changes no span, and no answer about the readings that have been taken.
pub fn change_and_ask(
  edit log: CuringLog,
  interval: Interval,
  period: Period,
  base: Temperature,
  target: DegreeHours,
) {
  claim log.spans().remaining() == (old log).spans().remaining()
  claim log.start() == (old log).start()
  claim log.degree_hours(period, base) == (old log).degree_hours(period, base)
  claim log.has_reached(period, base, target) == (old log).has_reached(period, base, target)
  claim log.envelope(period) == (old log).envelope(period)

  log.set_interval(interval)
}

// A restored log is like the one that was saved, and is a log of the same readings. So whatever is
// claimed of a log and its readings holds of it too.
pub fn save_and_restore(log: CuringLog, edit buffer: [u8]) -> CuringLog {
  require buffer.size >= save_size(log.capacity())
  claim succeeds and result.is_like(log) and result.start() == log.start()
  claim succeeds
    and every readings: [Reading] { result.is_log_of(readings) == log.is_log_of(readings) }

  log.save(edit buffer)
  CuringLog.restore(buffer)
}

pub proof fn like_logs_answer_alike(
  a: CuringLog,
  b: CuringLog,
  period: Period,
  base: Temperature,
  target: DegreeHours,
) {
  require a.is_like(b)
  claim a.spans().remaining() == b.spans().remaining()
  claim a.degree_hours(period, base) == b.degree_hours(period, base)
  claim a.has_reached(period, base, target) == b.has_reached(period, base, target)
  claim a.envelope(period) == b.envelope(period)
}

type Outcome = taken | out_of_order(OutOfOrder) | out_of_range(OutOfRange)

// Like logs take or refuse a reading alike, and are still alike afterward.
pub fn record_in_both(
  edit a: CuringLog,
  edit b: CuringLog,
  at: Time,
  temperature: Temperature,
) -> Bool {
  claim if (old a).is_like(old b) { result and a.is_like(b) }

  var outcome_a: Outcome = :taken, outcome_b: Outcome = :taken
  a.record(at, temperature) catch problem {
    outcome_a = match problem {
      OutOfOrder(it) => :out_of_order(it)
      OutOfRange(it) => :out_of_range(it)
    }
  }

  b.record(at, temperature) catch problem {
    outcome_b = match problem {
      OutOfOrder(it) => :out_of_order(it)
      OutOfRange(it) => :out_of_range(it)
    }
  }

  outcome_a == outcome_b
}

// They're still alike after the same change of interval.
pub fn change_both(edit a: CuringLog, edit b: CuringLog, interval: Interval) {
  claim if (old a).is_like(old b) { a.is_like(b) }

  a.set_interval(interval)
  b.set_interval(interval)
}

// So the same settings, readings and changes give the same bytes, whether or not a log was ever
// restored.
pub proof fn like_logs_save_alike(a: CuringLog, b: CuringLog, save_a: [u8], save_b: [u8]) {
  require a.is_like(b), a.is_saved_in(save_a), b.is_saved_in(save_b)
  claim save_a[..save_size(a.capacity())] == save_b[..save_size(a.capacity())]

  saves.layout_fixes_bytes(save_a, save_b, a.state())
}

pub proof fn cut_save_is_damaged(log: CuringLog, bytes: [u8], size: Int) {
  require log.is_saved_in(bytes), 0 < size < save_size(log.capacity())
  claim CuringLog.restore(bytes[..size]) fails :damaged
}

pub proof fn changed_save_is_damaged(
  log: CuringLog,
  bytes: [u8],
  changed: [u8],
  at: Int,
  byte: u8,
) {
  require log.is_saved_in(bytes), 0 <= at < save_size(log.capacity()), byte != bytes[at]
  require changed == bytes.with_item_at(at, byte)
  claim CuringLog.restore(changed) fails :damaged

  prove every other: CuringLog { not other.is_saved_in(changed) } by {
    saves.change_shows(bytes, log.state(), at, byte, other.state())
  }
}
