// Which spans merge when memory is full, said of a plain list. Nothing here is compiled.

import ./span { Span, all_fit_interval, merger_is_possible }
import ./units { Interval, SensorRange, Temperature }

part proofs/merging

// Each span ends before any later one starts, so no second is in two of them.
internal spec fn is_in_order(spans: [Span]) -> Bool {
  every j in 0..spans.size {
    every i in 0..j { spans[i].end <= spans[j].start }
  }
}

// What it loses to merge two neighbors, as NOTES.md defines it.
internal spec fn loss(a: Span, b: Span) -> Int {
  range = max(a.high.units, b.high.units) - min(a.low.units, b.low.units)
  recorded = a.recorded + b.recorded
  range * recorded + 30_00 * min(b.end - a.start - recorded, recorded)
}

// No neighboring pair loses less than the one at `at`, and no older one loses the same.
internal spec fn loses_least(spans: [Span], at: Int) -> Bool {
  0 <= at < spans.size - 1
    and (every i in 0..at {
      loss(spans[at], spans[at + 1]) < loss(spans[i], spans[i + 1])
    })
    and (every i in at..spans.size - 1 {
      loss(spans[at], spans[at + 1]) <= loss(spans[i], spans[i + 1])
    })
}

// The spans are `before`, with the one at `at` and the next one merged.
internal spec fn merges(after: [Span], before: [Span], at: Int) -> Bool {
  0 <= at < after.size
    and after.size == before.size - 1
    and after[at].is_merger_of(before[at], before[at + 1])
    and after == before.with_item_at(at, after[at]).without(at + 1)
}

// The spans are `before` if those fit, and otherwise the pair that loses the least has merged.
internal spec fn is_fitted(after: [Span], before: [Span], capacity: Int) -> Bool {
  if before.size <= capacity { return after == before }
  any at in 0..capacity { loses_least(before, at) and merges(after, before, at) }
}
