// A span sums up a run of consecutive readings in a fixed amount of memory.

import ./merging { loss }
import ./units { Interval, Period, Query, Reading, Seconds, SensorRange, Temperature, Time }

part proofs/span

// No temperature is further than this above any base, since both are within 1000 degrees of zero.
// It's in hundredths of a degree, and keeps every total of warmth within an Int.
internal const max_excess = 2000_00

pub type Span {
  pub readonly start: Time,
  pub readonly end: Time,
  pub readonly readings: Seconds,  // How many there are. Each lasts at least a second.
  pub readonly recorded: Seconds,  // The time that they stand for. The rest of the span is gaps.
  pub readonly low: Temperature,
  pub readonly high: Temperature,
  pub readonly sum: Int,  // Each one's temperature, in hundredths of a degree, times its seconds.
  pub readonly earned: Int,  // Their warmth above the log's base, or 0 if the log has no base.
}
  claim 1 <= @readings <= @recorded <= @end - @start
  claim @low <= @high
  claim if @readings == 1 { @low == @high and @recorded == @end - @start }
  claim 0 <= @earned <= max_excess * @recorded

  // The low and the high were each read for at least a second, so the sum has room for both.
  claim @low.units * (@recorded - 1) + @high.units <= @sum
  claim @sum <= @high.units * (@recorded - 1) + @low.units

internal fn Span.of(reading: Reading, log_base: Temperature?) -> Span {
  claim result.is_just(reading, log_base)

  recorded = reading.end - reading.start
  Span {
    start: reading.start,
    end: reading.end,
    readings: 1,
    recorded,
    low: reading.temperature,
    high: reading.temperature,
    sum: reading.temperature.units * recorded,
    earned: if log_base is some(base) { above(reading.temperature, base) * recorded } else { 0 },
  }
}

// For a span from outside. It's none unless the fields meet the type's claims, which hold in any
// log. What depends on one log's settings is left to `suits`.
internal fn Span.checked(
  start: Time,
  end: Time,
  readings: Seconds,
  recorded: Seconds,
  low: Temperature,
  high: Temperature,
  sum: Int,
  earned: Int,
) -> Span? {
  if not 1 <= readings <= recorded <= end - start or high < low { return none }
  if readings == 1 and (low != high or recorded != end - start) { return none }
  if not 0 <= earned <= max_excess * recorded { return none }
  spread = high.units - low.units
  if not low.units * recorded + spread <= sum <= high.units * recorded - spread { return none }
  Span { start, end, readings, recorded, low, high, sum, earned }
}

// Whether a log with these settings could have this span. Only its base says what the earnings can
// be, so `checked` can do no more than keep them from overflowing.
internal fn Span.suits(self, range: SensorRange, log_base: Temperature?) -> Bool {
  claim result == @is_possible(range, log_base)

  if @low < range.lowest or @high > range.highest { return false }
  base = log_base else return @earned == 0

  // The high was read for at least a second, and earned this in that second.
  from_high = above(@high, base)

  // The sum takes away time below the base, and the earnings don't. So they're ahead of it by at
  // least what a second at the low took away.
  from_sum = @sum - base.units * @recorded + above(base, @low)
  max(from_high, from_sum) <= @earned <= @most_in_all(base)
}

// Whether its readings could all have been taken at this interval. If not, the log's interval has
// been shortened since.
internal fn Span.fits_interval(self, interval: Interval) -> Bool {
  claim result == all_fit_interval([self], interval)

  @recorded <= i128(@readings) * interval
}

internal fn Span.merged(self, later: Span) -> Span {
  require @end <= later.start
  claim result.is_merger_of(self, later)

  Span {
    start: @start,
    end: later.end,
    readings: @readings + later.readings,
    recorded: @recorded + later.recorded,
    low: min(@low, later.low),
    high: max(@high, later.high),
    sum: @sum + later.sum,
    earned: @earned + later.earned,
  }
}

// The seconds inside the span that no reading stands for.
pub fn Span.unrecorded(self) -> Int { @end - @start - @recorded }

// A span forgets where its gaps are, and misplacing a second of gap costs a query the whole
// distance from the base to the temperature. The base isn't known until then, so this is a typical
// distance, in hundredths of a degree.
const gap_weight = 30_00

// How much of their readings two spans would have forgotten once merged, in hundredths of a degree
// times seconds.
//
// This includes what they've forgotten already. If it counted only the increase, a span that was
// once as wide as the daily swing would be the cheapest home for every later reading, and would
// swallow weeks of them while older spans kept their detail.
internal fn Span.merge_loss(self, later: Span) -> Int {
  require @end <= later.start
  claim result == loss(self, later)

  both = @merged(later)
  spread = both.high.units - both.low.units
  spread * both.recorded + gap_weight * min(both.unrecorded(), both.recorded)
}

// "Warmth" is the degrees above the base, added up over time. It's counted exactly, in hundredths
// of a degree times seconds. A span knows its whole warmth above the log's base, and can only bound
// it above any other.

// The least warmth that this span's readings can have had during the period.
internal fn Span.least_warmth(self, query: Query, log_base: Temperature?) -> Int {
  proved require @agrees_with(log_base)
  claim result == @least(query, log_base)
  claim never panics

  in_all = if log_base == query.base { @earned } else { @sum - query.base.units * @recorded }
  if query.period.covers(@start, @end) { return max(0, in_all) }

  // At worst, all of the gaps fall inside the period.
  inside = max(0, query.period.overlap(@start, @end) - @unrecorded())

  // The time inside was no colder than the low, and the time outside no hotter than the high.
  max(inside * above(@low, query.base), in_all - (@recorded - inside) * above(@high, query.base))
}

// The most warmth that this span's readings can have had during the period.
internal fn Span.most_warmth(self, query: Query, log_base: Temperature?) -> Int {
  proved require @agrees_with(log_base)
  claim result == @most(query, log_base)
  claim never panics

  proof ceiling_is_in_range(self, query.base)
  in_all = if log_base == query.base { @earned } else { @most_in_all(query.base) }
  if query.period.covers(@start, @end) { return in_all }

  // At best, all of the gaps fall outside the period.
  inside = min(query.period.overlap(@start, @end), @recorded)

  // The time inside was no hotter than the high, and the time outside no colder than the low.
  min(inside * above(@high, query.base), in_all - (@recorded - inside) * above(@low, query.base))
}

// The most warmth that the whole span can have had, going by its low, its high and its sum.
fn Span.most_in_all(self, base: Temperature) -> Int {
  claim result == @ceiling(base)
  claim never panics

  if base <= @low { return @sum - base.units * @recorded }
  if base >= @high { return 0 }

  // With the base in between, the warmest history that has this sum spends all of its time at the
  // low or at the high. Warmth is a whole number, so rounding down can't cut any off.
  over_low = @sum - @low.units * @recorded
  Int(i128(over_low) * (@high.units - base.units) / (@high.units - @low.units))
}

fn above(temperature: Temperature, base: Temperature) -> Int {
  max(0, temperature.units - base.units)
}
