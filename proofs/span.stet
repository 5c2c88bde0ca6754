// Why a span's bounds are right: a lone reading's are exact, and a merger can only widen them.
// And how far apart they can be.

part of span

// The bounds that the code works out, in exact arithmetic and without its shortcuts.

internal spec fn Span.least(self, query: Query, log_base: Temperature?) -> Int {
  inside = @least_inside(query.period)
  in_all = if log_base == query.base { @earned } else { @sum - query.base.units * @recorded }
  max(inside * excess(@low, query.base), in_all - (@recorded - inside) * excess(@high, query.base))
}

internal spec fn Span.most(self, query: Query, log_base: Temperature?) -> Int {
  inside = @most_inside(query.period)
  in_all = if log_base == query.base { @earned } else { @ceiling(query.base) }
  min(inside * excess(@high, query.base), in_all - (@recorded - inside) * excess(@low, query.base))
}

// The span's earnings are within the bounds that its other fields give for the log's base.
internal spec fn Span.agrees_with(self, log_base: Temperature?) -> Bool {
  base = log_base else return true
  @sum - base.units * @recorded <= @earned <= @ceiling(base)
}

// What the spans of a log with these settings always meet. A span's low and high were each read for
// at least a second, so its earnings have to leave room for both.
internal spec fn Span.is_possible(self, range: SensorRange, log_base: Temperature?) -> Bool {
  range.lowest <= @low
    and @high <= range.highest
    and @agrees_with(log_base)
    and if log_base is some(base) {
      excess(@high, base) <= @earned
        and @sum - base.units * @recorded + excess(base, @low) <= @earned
    } else {
      @earned == 0
    }
}

// No span has more recorded time than an interval for each reading.
internal spec fn all_fit_interval(spans: [Span], interval: Interval) -> Bool {
  every span in spans { span.recorded <= span.readings * interval }
}

spec fn Span.ceiling(self, base: Temperature) -> Int {
  if base <= @low { return @sum - base.units * @recorded }
  if base >= @high { return 0 }
  (@sum - @low.units * @recorded) * (@high.units - base.units) / (@high.units - @low.units)
}

spec fn Span.least_inside(self, period: Period) -> Int {
  max(0, min(@end, period.to) - max(@start, period.from) - (@end - @start - @recorded))
}

spec fn Span.most_inside(self, period: Period) -> Int {
  min(max(0, min(@end, period.to) - max(@start, period.from)), @recorded)
}

spec fn excess(temperature: Temperature, base: Temperature) -> Int {
  max(0, temperature.units - base.units)
}

// How far apart a span's bounds may be. This is worked out from what the span has forgotten, and
// not from the bounds, so it would catch bounds that were needlessly wide.
internal spec fn Span.doubt(self, query: Query, log_base: Temperature?) -> Int {
  seconds = min(@end, query.period.to) - max(@start, query.period.from)
  range = @high.units - @low.units
  if seconds <= 0 or query.base >= @high { return 0 }

  // Of a whole span, all that's unknown is how much of its time was below the base. That
  // doesn't matter for the log's own.
  if seconds == @end - @start {
    return if query.base <= @low or log_base == query.base { 0 } else { range * @recorded / 4 }
  }

  // Of a part, it's also unknown which readings and which gaps were in that part.
  misplaced = min(@end - @start - @recorded, @recorded)
  range * min(seconds, @recorded) + misplaced * max(0, @low.units - query.base.units)
}

// The limits that README.md puts on a span's bounds above the log's base. Both are its earnings if
// it's wholly inside the period.

internal spec fn Span.surely_earned(self, query: Query) -> Int {
  outside = @end - @start - max(0, min(@end, query.period.to) - max(@start, query.period.from))
  max(0, @earned - max(0, @high.units - query.base.units) * outside)
}

internal spec fn Span.earned_if_touched(self, period: Period) -> Int {
  if max(@start, period.from) < min(@end, period.to) { @earned } else { 0 }
}

internal spec fn Span.is_just(self, reading: Reading, log_base: Temperature?) -> Bool {
  @start == reading.start
    and @end == reading.end
    and @readings == 1
    and @recorded == reading.end - reading.start
    and @low == reading.temperature
    and @high == reading.temperature
    and @sum == reading.temperature.units * @recorded
    and @earned == reading.earnings(log_base)
}

internal spec fn Span.is_merger_of(self, a: Span, b: Span) -> Bool {
  a.end <= b.start
    and @start == a.start
    and @end == b.end
    and @readings == a.readings + b.readings
    and @recorded == a.recorded + b.recorded
    and @low == min(a.low, b.low)
    and @high == max(a.high, b.high)
    and @sum == a.sum + b.sum
    and @earned == a.earned + b.earned
}

internal proof fn lone_is_exact(
  span: Span,
  reading: Reading,
  query: Query,
  log_base: Temperature?,
) {
  require span.is_just(reading, log_base)
  claim span.least(query, log_base) == reading.warmth(query.period, query.base)
  claim span.most(query, log_base) == reading.warmth(query.period, query.base)

  prove reading.warmth(query.period, query.base)
    == span.most_inside(query.period) * excess(span.low, query.base)
}

internal proof fn one_reading_has_no_range(span: Span, query: Query, log_base: Temperature?) {
  require span.agrees_with(log_base)
  claim if span.readings == 1 { span.least(query, log_base) == span.most(query, log_base) }
}

internal proof fn untouched_has_none(span: Span, query: Query, log_base: Temperature?) {
  require span.agrees_with(log_base)
  claim if min(span.end, query.period.to) <= max(span.start, query.period.from) {
    span.least(query, log_base) == 0 and span.most(query, log_base) == 0
  }

  ceiling_is_in_range(span, query.base)
}

internal proof fn warmth_is_in_range(span: Span, query: Query, log_base: Temperature?) {
  require span.agrees_with(log_base)
  claim 0 <= span.least(query, log_base) <= max_excess * span.recorded
  claim 0 <= span.most(query, log_base) <= max_excess * span.recorded
}

internal proof fn bounds_are_within_doubt(span: Span, query: Query, log_base: Temperature?) {
  require span.agrees_with(log_base)
  claim span.most(query, log_base) - span.least(query, log_base) <= span.doubt(query, log_base)

  seconds = min(span.end, query.period.to) - max(span.start, query.period.from)
  if seconds == span.end - span.start {
    if span.low < query.base < span.high { ceiling_is_near_the_mean(span, query.base) }
  } else {
    (least, most) = (span.least_inside(query.period), span.most_inside(query.period))
    low = excess(span.low, query.base)
    prove (most - least) * low <= min(span.end - span.start - span.recorded, span.recorded) * low
  }
}

internal proof fn earnings_tighten(span: Span, query: Query, log_base: Temperature?) {
  require span.agrees_with(log_base)

  spec least = span.least(query, log_base)
  spec most = span.most(query, log_base)
  claim span.least(query, none) <= least and most <= span.most(query, none)
  claim if log_base == query.base {
    span.surely_earned(query) <= least and most <= span.earned_if_touched(query.period)
  } else {
    least == span.least(query, none) and most == span.most(query, none)
  }

  // Without this step, the search takes several seconds.
  period = query.period
  outside = span.end - span.start - max(0, min(span.end, period.to) - max(span.start, period.from))
  high = excess(span.high, query.base)
  prove (span.recorded - span.least_inside(period)) * high <= outside * high
}

// With the base inside its range, a span can't have been much warmer than a steady one of its mean.
proof fn ceiling_is_near_the_mean(span: Span, base: Temperature) {
  require span.low < base < span.high
  claim 4 * (span.ceiling(base) - max(0, span.sum - base.units * span.recorded))
    <= (span.high.units - span.low.units) * span.recorded

  (below, above) = (base.units - span.low.units, span.high.units - base.units)
  over_low = span.sum - span.low.units * span.recorded
  steady = max(0, over_low - below * span.recorded)
  extra = span.ceiling(base) - steady
  prove extra * (below + above) <= span.recorded * below * above

  // A square is never negative, so the product is largest with the base in the middle.
  prove (below - above) * (below - above) >= 0
  prove span.recorded * (4 * below * above) <= span.recorded * ((below + above) * (below + above))
}

proof fn ceiling_is_in_range(span: Span, base: Temperature) {
  claim span.recorded * excess(span.low, base) <= span.ceiling(base)
  claim span.ceiling(base) <= span.recorded * excess(span.high, base)

  // Without these steps, the search takes several seconds.
  if span.low < base < span.high {
    spread = span.high.units - span.low.units
    heat = span.high.units - base.units
    over_low = span.sum - span.low.units * span.recorded
    prove 0 <= over_low * heat <= span.recorded * spread * heat
    prove span.ceiling(base) * spread <= span.recorded * heat * spread
  }
}

internal proof fn merger_widens(
  both: Span,
  a: Span,
  b: Span,
  query: Query,
  log_base: Temperature?,
) {
  require both.is_merger_of(a, b)
  claim both.least(query, log_base) <= a.least(query, log_base) + b.least(query, log_base)
  claim both.most(query, log_base) >= a.most(query, log_base) + b.most(query, log_base)

  lows = (excess(both.low, query.base), excess(a.low, query.base), excess(b.low, query.base))
  highs = (excess(both.high, query.base), excess(a.high, query.base), excess(b.high, query.base))
  period = query.period
  least = (both.least_inside(period), a.least_inside(period), b.least_inside(period))
  most = (both.most_inside(period), a.most_inside(period), b.most_inside(period))

  less_time_and_colder(least, lows)
  more_time_and_hotter((both.recorded - least.0, a.recorded - least.1, b.recorded - least.2), highs)
  more_time_and_hotter(most, highs)
  less_time_and_colder((both.recorded - most.0, a.recorded - most.1, b.recorded - most.2), lows)
  ceiling_grows(both, a, b, query.base)
}

internal proof fn merger_agrees(both: Span, a: Span, b: Span, log_base: Temperature?) {
  require both.is_merger_of(a, b), a.agrees_with(log_base), b.agrees_with(log_base)
  claim both.agrees_with(log_base)

  if log_base is some(base) { ceiling_grows(both, a, b, base) }
}

internal proof fn merger_is_possible(
  both: Span,
  a: Span,
  b: Span,
  range: SensorRange,
  log_base: Temperature?,
) {
  require both.is_merger_of(a, b)
  require a.is_possible(range, log_base), b.is_possible(range, log_base)
  claim both.is_possible(range, log_base)

  merger_agrees(both, a, b, log_base)
}

// In these two, each triple is for a merged span and then for its two parts.

proof fn less_time_and_colder(time: (Int, Int, Int), heat: (Int, Int, Int)) {
  require 0 <= time.1, 0 <= time.2, time.0 <= time.1 + time.2, 0 <= heat.0 <= min(heat.1, heat.2)
  claim time.0 * heat.0 <= time.1 * heat.1 + time.2 * heat.2
}

proof fn more_time_and_hotter(time: (Int, Int, Int), heat: (Int, Int, Int)) {
  require 0 <= time.1, 0 <= time.2, time.0 >= time.1 + time.2, heat.0 >= max(heat.1, heat.2) >= 0
  claim time.0 * heat.0 >= time.1 * heat.1 + time.2 * heat.2
}

proof fn ceiling_grows(both: Span, a: Span, b: Span, base: Temperature) {
  require both.is_merger_of(a, b)
  claim both.ceiling(base) >= a.ceiling(base) + b.ceiling(base)

  if both.low < base < both.high {
    under_wider_chord(a, both.low.units, both.high.units, base)
    under_wider_chord(b, both.low.units, both.high.units, base)
  }
}

// A span's ceiling is no higher than it would be with a lower low and a higher high.
proof fn under_wider_chord(span: Span, low: Int, high: Int, base: Temperature) {
  require low <= span.low.units, span.high.units <= high, low < base.units < high
  claim span.ceiling(base) * (high - low) <= (span.sum - low * span.recorded) * (high - base.units)

  if span.low < base < span.high {
    (l, h, b) = (span.low.units, span.high.units, base.units)
    over_low = span.sum - l * span.recorded
    prove (h - b) * (high - low) <= (h - low) * (high - b)
    prove over_low * (h - low) <= (span.sum - low * span.recorded) * (h - l)
    prove span.ceiling(base) * (h - l) * (high - low) <= over_low * (h - b) * (high - low)
    prove over_low * (h - b) * (high - low) <= over_low * (h - low) * (high - b)
    prove over_low * (h - low) * (high - b)
      <= (span.sum - low * span.recorded) * (h - l) * (high - b)
  }
}
