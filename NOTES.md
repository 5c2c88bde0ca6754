# Notes

## Open questions about the spec
None.

## Rules that must always hold
These hold with or without a base, a sensor's range or a pour at setup, and however the interval
changes. They hold for a restored log too, counting the readings from before its save. Those taken
after the save are lost, like any in an outage, so a restored log that's short of a target that was
reported since hasn't taken it back.

1. The true degree-hours, for any period and any base, lie within the bounds that I'm given.
2. I'm told that a target is reached only when the lower bound reaches it.
3. Every reading that's taken is in exactly one span: none is lost, and none is counted twice. The
   spans don't overlap, and I'm shown each one once, oldest first.
4. Time without readings earns no credit.
5. No reading that stands for time in a period is colder or hotter than that period's envelope says.
6. After setup the log never allocates, however long the logger runs. Restoring is a way to set up.
   It allocates for one log, and for nothing if it fails.
7. When memory is full, the neighboring pair that merges is the one that loses the least.
8. No call panics, whatever readings I give it, so long as each number is in its type's range.
9. An answer is no vaguer than the spans make it: the bounds miss the truth only by what the spans
   have forgotten, and the envelope is that of the spans that the period touches.
10. Above the base given at setup, the bounds for a period that has the whole time of every reading
    are at most 0.01 apart, however long the logger runs. A target that's been reached for all time,
    above that base, is never taken back.
11. A refused reading changes nothing, and no reading outside the sensor's range is ever in the log.
12. A restored log is the log that was saved, with the interval that was in force then. It gives the
    same spans and answers, and goes on to take, refuse and merge every later reading as that one
    would have.
13. No bytes make restoring panic, or give a log on which a later call panics.
14. A save that's cut short, or has any one byte changed, is always refused.
15. The same settings, readings and changes of interval give the same bytes on every machine, whether
    or not the log was restored along the way.
16. Changing the interval changes no span, and no answer about the readings already taken.
17. No reading stands for more than the interval that was in force when it was recorded.
18. A log that's given the pour never credits time before it. Above its base, the period from the pour
    to its latest reading is as exact as all time, and never takes a target back.
19. README.md's logger never counts an earlier pour, and never hides a failed read or write.
20. Of two sound saves whose last readings tie, I never get the longer interval.

## Other rules
- A reading stands for the time since the last one that was taken, up to the interval that's in force
  when it's recorded. With no pour, the first stands for the whole of that interval.
- An interval that's replaced before any reading is taken leaves no trace, even in a save.
- Time below the base earns nothing and takes nothing away.
- A time far in the future is taken as the end of an outage, since the log can't tell the two apart.
- A merger's loss is all that the merged span would have forgotten: its temperature range times its
  recorded time, plus 30 degrees times its unrecorded time (or its recorded time, if that's less).
  A base at setup doesn't change which pair merges.
- The incoming reading and the newest span count as a neighboring pair.
- Of pairs that lose equally, the oldest merges.
- A new log with no pour counts its last reading as taken at -2^40, so a reading at that very second
  is refused. A pour at -2^40 is the same as none, even in a save.
- A reading at or before the pour fails with an `OutOfOrder` whose `latest` is the pour, if no reading
  has been taken yet.
- A period that lies in a gap inside a merged span gets that span's envelope, and may get an upper
  bound above zero, since the span has forgotten where its gaps were.
- A target of zero or less is always reached, even with no readings.
- Above the base given at setup, a span that's wholly inside the period counts exactly what its
  readings earned. One that the period cuts adds no more than those earnings to the upper bound. To
  the lower bound it adds at least those earnings, less its high's height above the base (if any)
  times its time outside the period.
- A base at setup never loosens a bound, and doesn't change the answer for any other base. The
  bounds are rounded outward, once.
- Both ends of a sensor's range are believed, and they may be equal. A lowest above the highest is
  turned away, as a backward period is. The base needn't lie in the range.
- A reading outside the range is refused with its time and temperature, and a good one at the same
  time is then taken. One that's also out of order fails with `OutOfOrder`.
- Bytes are blank only if every one that's given is 0, or every one is 255. A blank start with
  anything else after it is damaged, and so is a mix of 0 and 255.
- A span's low and high were each read for at least a second, so a saved sum or earnings that leaves
  no room for one of them is damaged. So are any earnings in a save with no base.
- A save is also damaged if a setting is one that setup wouldn't take, or if a byte that a save
  leaves as zero isn't.
- Of two places, only the time of the last reading and then the interval decide between two sound
  saves, even if their other settings differ.
- A log doesn't remember its earlier intervals, so a version 2 save has no limit on the time that one
  reading stood for, beyond its span's length.
- README.md's logger judges each place by itself. It reports an earlier pour's save at every start that
  finds one, even if it goes on from this pour's save in the other place.
