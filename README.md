# curelog
Keeps the whole history of a concrete temperature logger in fixed memory, however long it runs, and
gives a cautious range for the degree-hours of any period.

The log holds a fixed number of *spans*, each with the low, the high and the sum of some consecutive
readings. When it's full, a heap picks the neighboring pair whose merger loses the least. Merging
can widen an answer, but never makes it wrong.

Add it to your program with `stet add PATH/TO/curelog site/curelog`, and then:

```stet
import site/curelog { CuringLog, Period }

const hour = 3600

fn main() {
  // Room for three spans, and a logger that reads once an hour.
  var log = CuringLog(capacity: 3, interval: hour)
  log.record(1 * hour, 18.5)
  log.record(2 * hour, 24)
  log.record(3 * hour, 31)
  log.record(4 * hour, 32)
  log.record(9 * hour, 27)  // Four readings were missed, and those hours earn nothing.

  so_far = Period { from: 0, to: 9 * hour }
  bounds = log.degree_hours(so_far, base: 20)
  Console.print("{bounds.lower} to {bounds.upper}")  // 32.50 to 34.00
  Console.print("{log.has_reached(so_far, base: 20, target: 33)}")  // false, as it isn't certain
}
```

Setup has three optional settings, and each can be given without the others. `range` is the
temperatures to believe, `base` is one base to count exactly, however often the spans merge, and
`pour` is when the concrete was poured. No time before then is credited.

```stet
import site/curelog { CuringLog, OutOfRange, SensorRange, all_time }

const hour = 3600

fn main() {
  range = SensorRange { lowest: -40, highest: 90 }
  var log = CuringLog(capacity: 1, interval: hour, range, base: 10, pour: 0)
  log.record(1 * hour, 30)
  log.record(2 * hour, -10)
  log.record(3 * hour, 999.9) catch OutOfRange(problem) { Log.line("{problem}") }
  log.record(4 * hour, 30)

  bounds = log.degree_hours(all_time, base: 10)
  Console.print("{bounds.lower} to {bounds.upper}")  // 40.00 to 40.00
}
```

demo/main.stet is a longer example, of a wall that cures for two weeks.

| Call | What it does |
|-|-|
| `CuringLog(capacity, interval, range, base, pour)` | Allocates room for `capacity` spans, at 100 bytes each. `interval` is the logger's, in seconds. `range`, `base` and `pour` may be left out. |
| `capacity()` | Returns the capacity. `interval`, `range` and `base` are fields. |
| `set_interval(interval)` | Changes the interval for the readings that are recorded from now on. It takes any that setup would, from 1 to 2^41, and can't fail. |
| `record(at, temperature)` | Adds a reading. It fails with `OutOfOrder` unless `at` is later than the last one and the pour, and otherwise with `OutOfRange` if the temperature is outside the sensor's range. A refused reading changes nothing. |
| `degree_hours(period, base)` | Returns a `lower` and an `upper` bound on the degree-hours above `base`. Time below the base counts as nothing. |
| `has_reached(period, base, target)` | Says whether that lower bound is at least `target`. |
| `envelope(period)` | Returns a `low` and a `high` for the period's readings, or none if it touches no span. |
| `spans()` | Goes through the spans, oldest first. Each has `start`, `end`, `readings`, `recorded` (seconds), `low`, `high`, `sum` and `earned` (above the log's base, or 0 without one). The last two are in hundredths of a degree times seconds. |
| `save_size(capacity)` | Returns the bytes that a save takes, which is 80, plus 64 for each span of the capacity. |
| `save(edit buffer)` | Writes the log at the start of `buffer`, and leaves any spare bytes alone. It fails with `BufferTooSmall { needed }`, and then changes nothing. |
| `CuringLog.restore(bytes)` | Sets up the log that was saved at the start of `bytes`, with the settings and the interval that it had then. It fails with a `RestoreError`, which is `:blank` for no bytes, all 0 or all 255, and `:damaged` for anything else that isn't a sound save. |
| `CuringLog.restore_latest(first, second)` | Restores the sound save whose last reading is later, and returns the log and its `Place`. A save with no readings counts its pour as its last. On a tie it takes the shorter interval, or the first place if those tie too. If neither is sound, it fails as `:blank` when both are blank, and otherwise as `:damaged`. |
| `save_starts_before(bytes, pour)` | Says whether `bytes` begin with a sound save that has time from before `pour`. If it has no readings, that's whether its own pour is earlier, or it has none. |

- **A reading stands for the time since the one before it, up to one interval.** The rest of a longer
  wait is a gap. `all_time` is the period that has everything.
- **Give the pour at setup if you know it.** The log then behaves as though its last reading had been
  taken at the pour, so the first real one stands only for time since then. Without it, the first
  reading stands for the whole interval before it.
- **A period's readings are those that stand for some of its time.** With a reading on each hour,
  the period from 1:00 to 2:00 has the one taken at 2:00, and not the one taken at 1:00.
- **Times** are whole seconds from any origin, within ±2^40, such as `Clock.now().seconds()`.
- **Temperatures** are exact hundredths of a degree within ±1000, all in one scale. A number beyond
  these limits panics, so check one from outside with `Time.of(n)`, `Interval.of(n)`,
  `Temperature.of(degrees)`, `Period.of(from, to)` or `SensorRange.of(lowest, highest)`, which
  return none.
- **Both ends of a sensor's range are believed,** and the base needn't lie in it. A wrong reading
  inside the range still counts.
- **Give the base at setup if you know it.** A span that's wholly inside a period then counts
  exactly what it earned above that base. You can still ask about other bases, but their lower
  bounds can still stall or fall when the weather swings about them.
- **The bounds are about the readings,** and not the concrete itself (see "Where the proofs stop").
- **More spans give tighter bounds.** They're widest where the period cuts through a span, or a
  base other than the log's is between a span's low and high. The demo's 1,944 readings in 48 spans,
  with no base at setup, give 2279 to 2333.
- **A merger can lower the lower bound,** so `has_reached` can say yes today and no next week. The
  yes was right, so keep it, as the demo does. Above the log's base, that never happens for
  `all_time`, or for the period from the pour that it was given to its latest reading.

## Changing the pace
When the logger speeds up or slows down, tell the log. You can do that as often as you like, and it
changes nothing about the readings that have been taken.

```stet
import site/curelog { CuringLog, all_time }

fn main() {
  var log = CuringLog(capacity: 8, interval: 600, base: 10)
  for at in [600, 1200, 1800] { log.record(at, 30) }

  // From here on, the logger reads once an hour.
  log.set_interval(3600)
  for at in [5400, 9000] { log.record(at, 20) }

  bounds = log.degree_hours(all_time, base: 10)
  Console.print("{bounds.lower} to {bounds.upper}")  // 30.00 to 30.00
}
```

- **Make the change just after a reading,** since the wait that's under way is judged by the new
  interval. A longer one can credit an outage as if it had been read, and a shorter one can leave
  most of an ordinary wait as a gap.
- **Make it before that reading's save.** A change has no time of its own, so two saves with no
  reading between them tie, and `restore_latest` takes the one with the shorter interval. A change to
  a longer interval can therefore still be lost. After a restart, read at the pace of `log.interval`,
  or set it again.

## Saving and restoring
Your program stores the bytes. Power can fail during a save, so keep two places, and save to them by
turns. Here `Device` stands for your own storage and sensor.

```stet
import site/curelog { CuringLog, Place, Temperature, Time, save_size, save_starts_before }

port Device {
  pour() -> Time
  read(place: Place) -> List<u8>?           // It's none if the read failed.
  write(place: Place, bytes: [u8]) -> Bool  // Whether all of them were stored.
  next_reading() -> (Time, Temperature)?
}

// Returns what's in a place, or none if it can't be read. An earlier pour's save counts as blank.
fn load(place: Place, pour: Time) -> List<u8>? {
  bytes = Device.read(place) else {
    Log.line("couldn't read the {place} place")
    return none
  }

  if save_starts_before(bytes, pour) {
    Log.line("the {place} place has an earlier pour, which isn't counted")
    return []
  }

  bytes
}

// Returns the log and the place for its next save, or none if it isn't safe to go on.
fn start_up() -> (CuringLog, Place)? {
  pour = Device.pour()
  (first, second) = (load(:first, pour), load(:second, pour))
  (log, place) = CuringLog.restore_latest(first else [], second else []) catch problem {
    if first is none or second is none {
      Log.line("the log may be in a place that wasn't read, so the logger stops")
      return none
    }

    if problem == :damaged { Log.line("{problem}, so a new one begins") }
    return (CuringLog(capacity: 48, interval: 3600, base: 10, pour: pour), :first)
  }

  (log, place.other())
}

fn run_logger() {
  var (log, place) = start_up() else return
  var buffer = List.filled(save_size(log.capacity()), u8(0))
  while Device.next_reading() is some((at, temperature)) {
    log.record(at, temperature) catch problem {
      Log.line("{problem}")
      continue
    }

    // After a write that failed, the other place has the only sound save, so it's left alone.
    log.save(edit buffer)
    if Device.write(place, buffer) {
      place = place.other()
    } else {
      Log.line("couldn't write the {place} place")
    }
  }
}
```

- **The clock must carry on across a restart, and from one pour to the next.** If it starts again from
  zero, every reading is refused as out of order until it passes the last one that was saved, and an
  old pour's save can't be told from the new one's.
- **For a new pour, give the device its time and restart the logger.** Nothing needs blanking. A save
  that has any time from before the pour is reported and isn't carried on, even if it's of the same
  concrete, as when the pour's time is corrected or the log was set up without it.
- **Have your device say when a read fails,** since no bytes count as blank. The logger then goes on
  if the other place has a sound save of this pour. Its next save replaces whatever it couldn't read,
  which may have been later. Otherwise it stops without writing, until a start that can read more.
- **After a failed write, nothing more is saved until that place works again.** The logger tries it
  after each reading, and reports each failure. Until then, a restart loses every reading since the
  last good save.
- **A careful forgery can't be detected.** The checks are for accidents, and anyone can make them
  come out right. A forged log can't cause a panic, but its answers mean nothing.
- **Readings after the last save are lost,** and their time is like any other outage. So a restored
  log may be short of a target that was reported after its save.

### The bytes
A save is a row of 8-byte words. Each number is little-endian two's complement, and each temperature
is in hundredths of a degree. The checks are the CRC-32 of zlib and PNG, from 0 to 2^32 - 1.

| Offset | Word |
|-:|-|
| 0 | The seven ASCII letters `CURELOG`, and then one byte for the version, which is 1, 2 or 3 |
| 8 | The capacity |
| 16 | The interval that was in force |
| 24, 32 | The lowest and the highest of the sensor's range, which are -100000 and 100000 if it was left out |
| 40, 48 | 1 and the base, or 0 and 0 if there's none |
| 56 | The number of spans, or in version 3 the pour |
| 64 | The check of the bytes from 80 to the save's end |
| 72 | The check of the 72 bytes before it |
| 80 + 64 × i | Span i, counting from 0 for the oldest: `start`, `end`, `readings`, `recorded`, `low`, `high`, `sum` and `earned` |

After the last span there are zeros, up to the save's end at 80 + 64 × the capacity.

The version is 3 if the log has a pour after -2^40 and no readings, and so no spans. The pour isn't
kept after the first reading, since it has no bearing on later ones. The version is 2 if some span has
more recorded time than an interval for each reading, so only a log whose interval has been shortened
is ever saved that way. Otherwise it's 1. A program from before `pour` takes version 3 for damaged,
and one from before `set_interval` does so with version 2 as well. All of their own saves still
restore.

Even if both checks are right, a save is damaged when:
- It departs from this layout, has the wrong version for its spans, or has a number that's beyond its
  type's range.
- Its spans overlap, are out of order, outnumber the capacity or leave the sensor's range.
- A span has more recorded time than its length. It needs at least one reading and a second for each,
  and a lone reading has no gap and one temperature.
- A span has a sum or earnings that its low and high rule out, given that each was read for at least
  a second.

## Speed
`record` takes time in the logarithm of the capacity, and a query looks at each span once. On ten
years of readings at one a minute (`stet build bench/main.stet`), one core took:

| Spans | A reading | `degree_hours` |
|-:|-:|-:|
| 64 | 16 to 60 ns | 0.2 to 0.4 µs |
| 1,024 | 16 to 90 ns | 3 to 7 µs |
| 65,536 | 50 to 150 ns | 0.2 to 0.8 ms |

With 1,024 spans, a save took about 10 µs, and restoring from two places about 0.1 ms.

## What's proved
These hold for every capacity and every sequence of readings and changes of interval, with or without
each setting. The *true* degree-hours are what you'd get by keeping every reading that was taken,
and holding each one's temperature for the time that it stands for. *The log's base* is the one given
at setup, and a span's *earnings* are its true degree-hours above that base.

The rules also hold for a log that's restored from a real save, counting the readings from before
that save.

**The spans**
- They never overlap, and `spans()` gives each of them once, oldest first.
- Every reading that's taken is in exactly one span. Each span's start, end, count, recorded time,
  sum, earnings, low and high are exactly those of its own run of readings.
- Nothing merges while there's room. After that, each reading merges one neighboring pair, which is
  the one that loses the least (NOTES.md), or the oldest of those that tie. The other spans stay as
  they were.
- A reading is refused exactly when it isn't later than the last (or the pour, if there's been none),
  or is outside the sensor's range. Then nothing changes. If it isn't later, the failure is an
  `OutOfOrder` with both times, and otherwise it's an `OutOfRange` with the reading's time and
  temperature.
- No reading in the log, and no span's low or high, is outside the sensor's range.
- No reading stands for more than the interval that was in force when it was recorded, or for a
  second that another one does.
- `set_interval` sets the interval and nothing else. It changes no span, and no answer about the
  readings that have been taken.

**The answers**
- The true degree-hours, for any period and any base, lie within the bounds.
- A period that no reading stands for has a lower bound of zero. After a merger, its upper bound may
  be more.
- The bounds are at most 0.01 apart until the first merger. They stay that close for `all_time`, or
  any period that has the whole time of every reading, if you ask about the log's base or one that no
  reading is below.
- Otherwise each bound misses the truth by less than 0.01 plus the *doubt*, which is what the spans
  have forgotten (see the table below).
- Above the log's base, a span that's wholly inside the period counts exactly its earnings. One that
  the period cuts counts at most those. It counts at least what would be left of them if all of its
  time outside the period had been at its high. The totals are rounded outward, once.
- Keeping the spans' earnings never loosens a bound, and changes no answer about another base.
- A target is reported as reached exactly when the lower bound reaches it. That's never before the
  true degree-hours have reached it, and always once they've passed it by the doubt.
- For `all_time`, above the log's base, a target is reached exactly when the true degree-hours reach
  it, and no later reading takes it back.
- If the log was given the pour, no span starts before it, and no time before it adds to either bound.
  The period from the pour to the latest reading gets the same bounds and targets as `all_time`, so
  above the log's base it's as exact, and no later reading takes a target back.
- The envelope is exactly the lowest low and the highest high of the spans that the period touches,
  so none of the period's readings is outside it. Both were really read, and until the first merger
  they're among the period's own readings.

**Saves**
- Saving fails exactly when the buffer is too small, and then gives the size needed and changes
  nothing. Otherwise it writes the layout above, and leaves the spare bytes alone.
- Every save restores, whatever bytes come after it, to a log with the same settings, interval and
  spans. That log gives the same answers, and takes, refuses and merges every later reading in the
  same way.
- The same settings, readings and changes of interval give the same bytes, whether or not the log was
  ever restored. A log that has had only one interval since it was new is never saved as version 2.
- A save that's cut short (but not to nothing), or has any one byte changed, fails as damaged.
- Restoring takes only bytes that have the layout, with spans that pass the checks above. It fails
  as blank exactly when there are no bytes, or all are 0, or all are 255.
- Given two places, it succeeds if either is sound, and names the place that it took. Of two sound
  saves it takes the one with the later last reading. On a tie it takes the shorter interval, even if
  the other was saved later, or the first place if those tie too. It fails as blank exactly when both
  are blank.
- `save_starts_before` is true exactly of a sound save whose log starts before the pour. If it's false
  of one, the restored log credits no time before the pour, as if it had been given it.

**The calls**
- None of them panics or runs forever, whatever bytes a log is restored from.
- Recording, changing the interval, querying, saving and going through the spans never allocate.
- Checking a save never allocates, and a restore that fails sets up no log. Given two places, it sets
  up only one.

**The doubt** is added up over the spans. Here a span's range is its high less its low.

| The span | Its doubt |
|-|-|
| Is outside the period, or its high is at or below the base | None |
| Is wholly inside, and the base is the log's, or is at or below its low | None |
| Is wholly inside, and another base is between its low and its high | A quarter of its range, times its recorded time |
| Is cut by an end of the period | Its range times its time in the period, plus its low's height above the base times its unrecorded time. Neither time counts for more than its recorded time. |

## Where the proofs stop
- **The concrete may have had less warmth than the lower bound.** A rise is credited from the
  reading before, so hourly readings of a steady rise from 10 to 50 degrees in ten hours give 220
  degree-hours above 10, where the concrete had 200. A shorter interval shrinks that. A faulty
  sensor's reading counts like any other if it's inside the range, or if the log was given none.
- **It may also have had more than the upper bound,** which allows nothing for the time in a gap.
- **A log that isn't given the pour can count time before it.** Its first reading stands for a whole
  interval, even if it's taken sooner than that after the pour. `all_time` counts all of that. A period
  from the pour cuts the first span, so its bounds can widen, and a target can be taken back.
- **The doubt can be large.** Nothing promises that it's small for a given capacity. Once each span
  holds whole days, a base inside the daily swing that wasn't given at setup can get a lower bound
  that stops rising, or is zero, so a target may never be reported. In test/long_run.stet, 64 spans
  give 0 to 69,635 where the truth is 20,805. Give the base at setup, or allow several spans for
  each day that you expect.
- **What a reading stands for, and what a merger loses (NOTES.md), are choices.** The proofs show
  that the code follows them, and not that they're the best ones.
- **A number beyond its type's range, or a backward period or sensor's range, panics** in your code,
  before the call begins. That includes a reading beyond ±1000, whatever the sensor's range. So
  check what comes from outside with `Time.of`, `Interval.of`, `Temperature.of`, `Period.of` and
  `SensorRange.of`.
- **One time that's far in the future stops the log.** It's taken as the end of a long outage, and
  then every reading with the right time is refused. If your clock can leap, check it first.
- **Other damage to a save can slip through,** such as a write that stopped part-way over an older
  one. That it's about once in four billion at most rests on CRC-32, and isn't proved.
- **Setup can run out of memory,** and so can restoring a sound save, which takes 100 bytes for each
  64 that it's given. The proofs assume that it doesn't, and they assume that Stet's standard library
  keeps its own claims.
- **That nothing allocates is checked on this package's own build,** and not for JavaScript. To have
  it checked in your program, write `claim never allocates` in the function that calls the log.

## What's only tested
- That a merger's loss keeps useful detail: a daily swing doesn't let one span swallow later days.
- That two logs with the same readings, of which only one has a base, end up with the same spans
  apart from their earnings. Each is proved to merge by the same rule, which doesn't use the base.
- That a setting which is left out means no base, no pour, or any temperature.
- That the logger above loses only the readings whose saves were torn or couldn't be read, never
  counts an earlier pour, and reports every failed read and write (tests/logger.tests).
- The failures' messages.

The proofs' own definitions could be wrong, so the tests also compare the package with a plain
version that keeps every reading (tests/model.tests), with up to 152 spans. test/long_run.stet runs
ten years of readings through up to 65,536 spans, and then checks 300 mergers against a full search.
It runs the ten years again with a range, a base and a faulty sensor. Both also run logs whose
interval changes, logs that are given the pour, and logs that are saved and restored along the way.
tests/saving.tests has a save of each version, as Python made it from the layout.
