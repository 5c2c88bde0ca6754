# Reviews

## 2027-01-07, of 53990e8
**No bug found.** I tried these from a separate program that adds the package with `stet add`:
- About a million readings against a model in Python, with many ties, the ends of every range, refused
  readings, changes of interval and restores. Every save matched byte for byte, and every answer was
  right and within the doubt. With one interval, the package from before `set_interval` agreed too.
- 108,000 saves that were cut, changed, shifted, followed by another, or torn over an older save or
  blank memory. Only whole ones restored. 60,000 forgeries with right checks caused no panic.
- README.md's four examples, the demo, the benchmark and the ten-year run.
- Up to 50 million spans. Restoring those from two places took 5 s, and memory for just one log. I
  didn't try the largest capacity, 2^32, which doesn't fit in memory here, or a JavaScript build.

### For the owner to decide
Each of these follows from what README.md or NOTES.md says, but could hurt a user. Times are in
seconds. Unless it says otherwise, a log is hourly with a base of 10, and bounds are above 10 for all
time. The first four can report warmth that the concrete never had.

1. **A saved change of interval can be lost.** Read 30 at 3,600 and save to the first place. Change to
   600 and save to the second. The saves tie, so `restore_latest` gives the old interval. After an
   outage, 30 at 7,200 then gives 40, where the second save gives 23.33. Going from 600 to 3,600 the
   same way, a day of hourly readings gives 83.33 for 483.33.
2. **`all_time` counts time before the pour, and a period from the pour isn't exact.** With the pour
   at 0, one reading of 30 at 60 reaches a target of 20 for all time, where the concrete has had 0.33.
   A period from the pour avoids that, but can take a target back. Two spans that read 10 at 60 and 30
   at 3,660 have reached 20. After -20 at 7,260, the lower bound is 0.33.
3. **A rise, or a fault inside the sensor's range, is credited in full.** A steady rise from 10 to 50
   in ten hours gives 220 for 200. One false 85, with a range of -40 to 90, earns 75.
4. **A longer interval credits an outage that's under way.** At 600, read 30 at 600. Change to 3,600
   during an outage, and read 30 at 4,200. That gives 23.33, and 6.66 without the change.
5. **README.md's logger stops saving, and says nothing, if one place wears out.** It retries that place
   forever. With writes to the second failing from hour 10, ten days at 30 restore as 180 of 4,800.
6. **One time far in the future stops the log, and a restart doesn't help once it's saved.** After a
   reading at 4,294,967,295, the restored log refuses one at 7,200.
7. **A reading beyond ±1000 panics, even with a sensor's range,** unless the caller checks it first. With
   -40 to 90, a reading of 999.9 is refused, but 2,047.75 ends the program.
8. **A base that wasn't given at setup can stall.** A year of twelve hours at 14 and twelve at 6, in 48
   spans with no base, gives 472 to 17,520. The truth is 17,520.
9. **Going back to an older program can lose the log.** Once the interval has been shortened and both
   places are version 2, it finds them damaged. If just one is, it takes the other without a word.
