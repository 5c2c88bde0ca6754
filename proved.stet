// Rules about several calls, each as a function that makes them. This file is only here for its
// proofs, and the package's users can't import it.

import ./curelog { CuringLog, Span }
import ./merging { is_in_order }

// A loop over `spans()` meets every span once, in order of time.
pub fn list_spans(log: CuringLog) -> List<Span> {
  claim result == log.spans().remaining() and is_in_order(result)
  claim terminates

  var seen = List<Span>()
  for span in log.spans() { seen.push(span) }
  seen
}
