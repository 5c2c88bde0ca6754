// The quantities that the package works in. All are exact, so no rounding can creep into a bound.

// Every `Moment.seconds()` is in this range, and any length of time in it, times any difference of
// temperatures, fits an Int.
pub const time_limit = 1 << 40

// Whole seconds since any fixed origin, such as 1970 or the moment that the logger was switched on.
pub type Time = Int where -time_limit <= it <= time_limit

// A length of time in seconds, up to the whole range of Time.
pub type Seconds = Int where 0 <= it <= 2 * time_limit

// The seconds from one of the logger's readings to the next.
pub type Interval = Seconds where it >= 1

// A number of spans. They're linked by 32-bit indexes.
pub type Capacity = Int where 1 <= it <= 1 << 32

pub type Degrees = Decimal(2)

// Celsius or Fahrenheit, so long as a log's readings and bases all use the same one.
pub type Temperature = Degrees where -1000 <= it <= 1000

// The temperatures that a sensor can have read, including both ends.
pub data SensorRange { lowest: Temperature, highest: Temperature } where lowest <= highest

// For temperatures from outside. It's none if either is out of range, or if `lowest` is above
// `highest`.
pub fn SensorRange.of(lowest: Degrees, highest: Degrees) -> SensorRange? {
  claim (result is not none) == (-1000 <= lowest <= highest <= 1000)
  claim if result is some(range) { range.lowest == lowest and range.highest == highest }

  if highest < lowest { return none }
  SensorRange { lowest: try Temperature.of(lowest), highest: try Temperature.of(highest) }
}

// A temperature that held from `start` up to `end`.
pub data Reading { start: Time, end: Time, temperature: Temperature } where start < end

// The time from `from` up to `to`, which includes the first and not the second.
pub data Period { from: Time, to: Time } where from <= to

// For times from outside. It's none if either is out of range, or if `to` is before `from`.
pub fn Period.of(from: Int, to: Int) -> Period? {
  claim (result is not none) == (-time_limit <= from <= to <= time_limit)
  claim if result is some(period) { period.from == from and period.to == to }

  if to < from { return none }
  Period { from: try Time.of(from), to: try Time.of(to) }
}

// The seconds that this period shares with the time from `start` up to `end`.
internal fn Period.overlap(self, start: Time, end: Time) -> Seconds {
  max(0, min(@to, end) - max(@from, start))
}

internal fn Period.touches(self, start: Time, end: Time) -> Bool { @overlap(start, end) > 0 }

internal fn Period.covers(self, start: Time, end: Time) -> Bool { @from <= start and end <= @to }

// What a caller asks about: the warmth above `base` during `period`. That may be any base, and
// needn't be the one that the log was given at setup, which is always called `log_base`.
internal data Query { period: Period, base: Temperature }

// The true warmth of a reading during a period, which all of the claims about bounds are judged by.
// It's in hundredths of a degree times seconds.
internal spec fn Reading.warmth(self, period: Period, base: Temperature) -> Int {
  seconds = min(@end, period.to) - max(@start, period.from)
  if seconds > 0 and @temperature > base { seconds * (@temperature.units - base.units) } else { 0 }
}

// What a log with this base counts for the whole of a reading. One with no base counts nothing.
internal spec fn Reading.earnings(self, log_base: Temperature?) -> Int {
  base = log_base else return 0
  @warmth(Period { from: @start, to: @end }, base)
}
