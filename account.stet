// What it means for some spans to be a true account of some readings. Nothing here is compiled.

import ./merging { is_fitted, merges }
import ./runs { adding_divides, divides, merging_divides }
import ./span { Span, lone_is_exact, merger_agrees, merger_widens }
import ./totals { total_least, total_most }
import ./units { Period, Query, Reading, Temperature }

part proofs/account

// Each span sums up its own run of the readings, and the bounds that they give are right.
internal spec fn accounts_for(spans: [Span], readings: [Reading], log_base: Temperature?) -> Bool {
  divides(spans, readings, log_base)
    and spans.all(span => span.agrees_with(log_base))
    and bounds_warmth(spans, readings, log_base)
}

spec fn bounds_warmth(spans: [Span], readings: [Reading], log_base: Temperature?) -> Bool {
  every query: Query {
    total_least(spans, query, log_base) <= true_warmth(readings, query.period, query.base)
      and true_warmth(readings, query.period, query.base) <= total_most(spans, query, log_base)
  }
}

// What keeping every reading would give.
internal spec fn true_warmth(readings: [Reading], period: Period, base: Temperature) -> Int {
  readings.sum(reading => reading.warmth(period, base))
}
