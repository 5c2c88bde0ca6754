// Rules about several calls, each as a function that makes them. This file is only here for its
// proofs, and the package's users can't import it.

import ./curelog { CuringLog, DegreeHours, Span, Temperature, Time, all_time }
import ./merging { is_in_order }

// A loop over `spans()` meets every span once, in order of time.
pub fn list_spans(log: CuringLog) -> List<Span> {
  claim result == log.spans().remaining() and is_in_order(result)
  claim terminates

  var seen = List<Span>()
  for span in log.spans() { seen.push(span) }
  seen
}

// Above the log's base, no reading takes back a target that's been reached for all time, whether
// it's taken or refused.
pub fn is_still_reached(
  edit log: CuringLog,
  base: Temperature,
  target: DegreeHours,
  at: Time,
  temperature: Temperature,
) -> Bool {
  claim if (old log).base == base and (old log).has_reached(all_time, base, target) { result }

  log.record(at, temperature) catch _ {}
  log.has_reached(all_time, base, target)
}
