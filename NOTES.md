# Notes

## Open questions about the spec
None.

## Rules that must always hold
These hold with or without a base, a sensor's range or a pour at setup, and however the interval
changes. They hold for a restored log too, counting the readings from before its save.

1. The true degree-hours, for any period and any base, lie within the bounds that I'm given.
2. I'm told that a target is reached only when the lower bound reaches it.
3. Every reading that's taken is in exactly one span: none is lost, and none is counted twice. The
   spans don't overlap, and I'm shown each one once, oldest first.
4. Time without readings earns no credit. No reading stands for more than the interval that was in
   force when it was recorded, or for time before the pour that the log was given.
5. No reading that stands for time in a period is colder or hotter than that period's envelope says.
6. After setup the log never allocates, however long the logger runs. Restoring is a way to set up.
   It allocates for one log, and for nothing if it fails.
7. When memory is full, the neighboring pair that merges is the one that loses the least.
8. No call panics, whatever readings I give it and whatever bytes I restore from, so long as each
   number is in its type's range.
9. An answer is no vaguer than the spans make it: the bounds miss the truth only by what the spans
   have forgotten, and the envelope is that of the spans that the period touches.
10. Above the base given at setup, the bounds for a period that has the whole time of every reading
    are at most 0.01 apart, however long the logger runs. All time is such a period, and so is the one
    from the log's pour to its latest reading. Neither ever takes back a target above that base.
11. A refused reading changes nothing, and no reading outside the sensor's range is ever in the log.
12. A restored log is the log that was saved, with the interval that was in force then. It gives the
    same spans and answers, and goes on to take, refuse and merge every later reading as that one
    would have. Restored or not, the same settings, readings and changes of interval give the same
    bytes on every machine.
13. A save that's cut short, or has any one byte changed, is always refused.
14. Changing the interval changes no span, and no answer about the readings already taken.
15. README.md's logger never counts an earlier pour, and never hides a failed read or write.
16. Of two sound saves whose last readings tie, I never get the longer interval.

## Other rules
- A merger's loss is all that the merged span would have forgotten: its temperature range times its
  recorded time, plus 30 degrees times its unrecorded time (or its recorded time, if that's less).
- The incoming reading and the newest span count as a neighboring pair.
- A new log with no pour counts its last reading as taken at -2^40, so a reading at that very second
  is refused. A pour at -2^40 is the same as none, even in a save.
- A target of zero or less is always reached, even with no readings.
- The two ends of a sensor's range may be equal.
- A log doesn't remember its earlier intervals. One that's replaced before any reading is taken leaves
  no trace, even in a save. A version 2 save has no limit on the time that one reading stood for,
  beyond its span's length.
- A save is damaged if it has earnings but no base, or a setting that setup wouldn't take.
- README.md's logger judges each place by itself. It reports an earlier pour's save at every start that
  finds one, even if it goes on from this pour's save in the other place.
