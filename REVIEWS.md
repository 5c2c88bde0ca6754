# Reviews

## 2027-01-07, of 53990e8
**No bug found.** I tried these from a separate program that adds the package with `stet add`:
- About a million readings against a model in Python, with many ties, the ends of every range, refused
  readings, changes of interval and restores. Every save matched byte for byte, and every answer was
  right and within the doubt. With one interval, the package from before `set_interval` agreed too.
- 108,000 saves that were cut, changed, shifted, followed by another, or torn over an older save or
  blank memory. Only whole ones restored. 60,000 forgeries with right checks caused no panic.
- README.md's four examples, the demo, the benchmark and the ten-year run.
- Up to 50 million spans. Restoring those from two places took 5 s, and memory for just one log. I
  didn't try the largest capacity, 2^32, which doesn't fit in memory here, or a JavaScript build.

### For the owner to decide
Each of these follows from what README.md or NOTES.md says, but could hurt a user. Times are in
seconds. Unless it says otherwise, a log is hourly with a base of 10, and bounds are above 10 for all
time. The first four can report warmth that the concrete never had.

1. **A saved change of interval can be lost.** Read 30 at 3,600 and save to the first place. Change to
   600 and save to the second. The saves tie, so `restore_latest` gives the old interval. After an
   outage, 30 at 7,200 then gives 40, where the second save gives 23.33. Going from 600 to 3,600 the
   same way, a day of hourly readings gives 83.33 for 483.33.
2. **`all_time` counts time before the pour, and a period from the pour isn't exact.** With the pour
   at 0, one reading of 30 at 60 reaches a target of 20 for all time, where the concrete has had 0.33.
   A period from the pour avoids that, but can take a target back. Two spans that read 10 at 60 and 30
   at 3,660 have reached 20. After -20 at 7,260, the lower bound is 0.33.
3. **A rise, or a fault inside the sensor's range, is credited in full.** A steady rise from 10 to 50
   in ten hours gives 220 for 200. One false 85, with a range of -40 to 90, earns 75.
4. **A longer interval credits an outage that's under way.** At 600, read 30 at 600. Change to 3,600
   during an outage, and read 30 at 4,200. That gives 23.33, and 6.66 without the change.
5. **README.md's logger stops saving, and says nothing, if one place wears out.** It retries that place
   forever. With writes to the second failing from hour 10, ten days at 30 restore as 180 of 4,800.
6. **One time far in the future stops the log, and a restart doesn't help once it's saved.** After a
   reading at 4,294,967,295, the restored log refuses one at 7,200.
7. **A reading beyond ±1000 panics, even with a sensor's range,** unless the caller checks it first. With
   -40 to 90, a reading of 999.9 is refused, but 2,047.75 ends the program.
8. **A base that wasn't given at setup can stall.** A year of twelve hours at 14 and twelve at 6, in 48
   spans with no base, gives 472 to 17,520. The truth is 17,520.
9. **Going back to an older program can lose the log.** Once the interval has been shortened and both
   places are version 2, it finds them damaged. If just one is, it takes the other without a word.

## 2027-01-07, of 3f1ef8c
**No bug found.** I looked where the review above didn't, mostly from programs that add the package:
- JavaScript and Wasm. The tests pass as both. Against a new model in Python, 308,000 steps matched as
  native code and as JavaScript, and 89,000 as Wasm. They had times around 2^31, 2^32 and ±2^40, the
  largest and smallest targets, and saves at unaligned offsets.
- A save of over 4 GiB, from 70 million readings in 68 million spans. Its spans' check is zlib's, it
  restores to the right total, and a bit that's changed past 2 GiB or 4 GiB is caught.
- README.md's logger, with writes torn at every byte on storage that overwrites, erases first,
  truncates first or writes backward, and with pages left out. None of 94,590 runs lost a stored reading.
- `stet release`, `stet publish` and `stet prove deps`, and `claim never allocates` in a caller, as
  README.md advises. That caller's memory didn't grow in three million readings and saves.
- A clock that jitters, a night's outage in a long run, and a second pour on the same log.

I didn't try a capacity of 2^32, another processor, or a build for another language to call.

### For the owner to decide
These add to the nine above, and use the same defaults. None breaks a rule in README.md or NOTES.md.

10. **Blanking that's cut short gives a new pour the old one's warmth.** README.md's logger reads 30 for
    ten days. The first place is blanked, and the power fails before the second is. A month later, one
    reading of 30 from the new pour gives 4,820 for 20, with no warning.
11. **README.md's logger can overwrite a sound log that it couldn't read.** Its `Device.read` can't
    report a failure, and no bytes count as blank. After ten days at 30, have both reads return nothing
    at one start. It logs nothing, and two readings later both saves are gone: 40 in place of 4,840.
12. **After a merger, an outage gets an envelope, which could be taken to rule out frost.** With one
    span, read 20 at 3,600 and 50,400. The envelope from 3,600 to 46,800 goes from none to 20 to 20,
    though nothing was read then. It happens with 48 spans too: for a logger that was off from day 28
    to day 88 and then ran for a week, days 30 to 80 gave 11.00 to 18.04.
13. **A clock that restarts from zero costs as long as the log had run.** After ten days at 30 and such
    a restart, README.md's logger refuses 240 readings. Twenty days on, it gives 9,600 for 14,400.
14. **A program that says `must not panic` can't be released with the added package,** though README.md
    says that no call panics. Its `main` need only set up a log, record once and call `has_reached`.
    `stet release` says that both calls "may panic", even after `stet prove deps` passes. I saw no
    panic. The same program is proved inside this package's folder, and is released with `must only
    panic explicitly`. Two small packages of my own didn't have the trouble, but it may be Stet's.
