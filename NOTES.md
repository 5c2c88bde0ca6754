# Notes

## Open questions about the spec
- **Should the base be given at setup?** Here each query chooses its own, and is answered from the
  spans alone. When the weather swings about the base, a long run's lower bound stalls or falls. A
  wall like the demo's, but in weather of 6 to 14 degrees, reaches 1,800 degree-hours above 10 on
  day 20, and from day 29 on its 48 spans no longer show that. By day 90 its bounds are 1,669 to
  5,506, for a true 3,984. A base that's known at setup would let each span keep its exact
  degree-hours too, in 8 more bytes.
- **What time does one reading stand for?** The spec doesn't say. Here the log is told the logger's
  interval at setup, and a reading stands for the time since the reading before it, but never for
  more than one interval. The first reading stands for one interval. The "true" degree-hours are
  those of these readings, so a sensor's own error isn't in the bounds. This credits a rise early,
  and gives a full interval to the first reading after a start or an outage. It would be more
  cautious to credit only the time between two readings, at the colder of them.
- **Should the log refuse a reading that can't be right?** Here it takes any time that's later than
  the last, and any temperature within ±1000. So one time far in the future makes it refuse all the
  good readings after it, and one hourly reading of 999.9 earns about 1,000 degree-hours. A number
  beyond those ranges panics in the caller. Setup could take a longest outage and a sensor's range,
  and `record` could fail outside them, but a real outage that's longer would then stop the log.
- **What does a merger "lose"?** Here it's all that the merged span would have forgotten: its
  temperature range times its recorded time, plus 30 degrees times its unrecorded time (or its
  recorded time, if that's less). The 30 is a guess at how far curing concrete is above its base.
  It decides which pair merges, and can't make a bound wrong.
- **Does time below the base count against the total?** Here it earns nothing and takes nothing
  away.

## Rules that must always hold
1. The true degree-hours, for any period and any base, lie within the bounds that I'm given.
2. I'm told that a target is reached only when the lower bound reaches it.
3. Every reading is in exactly one span: none is lost, and none is counted twice. The spans don't
   overlap, and I'm shown each one once, oldest first.
4. Time without readings earns no credit.
5. No reading that stands for time in a period is colder or hotter than that period's envelope says.
6. After setup the log never allocates, however long the logger runs.
7. When memory is full, the neighboring pair that merges is the one that loses the least.
8. No call panics, whatever readings I give it, so long as each number is in its type's range.
9. An answer is no vaguer than the spans make it: the bounds miss the truth only by what the spans
   have forgotten, and the envelope is that of the spans that the period touches.

## Other rules
- The incoming reading and the newest span count as a neighboring pair.
- Of pairs that lose equally, the oldest merges.
- A new log counts its last reading as taken at -2^40, so a reading at that very second is refused.
- A period that lies in a gap inside a merged span gets that span's envelope, and may get an upper
  bound above zero, since the span has forgotten where its gaps were.
- A target of zero or less is always reached, even with no readings.
