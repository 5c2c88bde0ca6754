# curelog
This package helps a formwork carpenter to judge how far concrete has cured. It's for the program in a
temperature logger that's buried in the concrete, where memory is small and nobody knows how long the
logger will run.

Concrete cures faster when it's warm, so its progress is counted in *degree-hours*. One degree-hour is
an hour spent one degree above a chosen *base* temperature. With a base of 10, three hours at 30 earn
60, and time below 10 earns nothing. You choose the base, and the *target* that the concrete should
reach before its formwork is struck.

The log keeps a fixed number of *spans*, each with the low, the high and the sum of some consecutive
readings. When it's full, it merges the two neighbors that lose the least by it. That forgets some
detail, so the log answers with a lower and an upper bound, and only says that a target is reached when
the lower bound reaches it. It also gives a period's *envelope*, which is a low and a high for its
readings.

## Finding out whether a target is reached
Add the package to your program with `stet add PATH/TO/curelog site/curelog`. Then set up a log, record
each reading, and ask.

```stet
import site/curelog { CuringLog, all_time }

const hour = 3600

fn main() {
  // The logger reads once an hour, and the concrete was poured at time 0. Times are in seconds.
  var log = CuringLog(capacity: 48, interval: hour, base: 10, pour: 0)
  log.record(1 * hour, 18.5)
  log.record(2 * hour, 24)
  log.record(3 * hour, 31)
  Console.print("{log.has_reached(all_time, base: 10, target: 60)}")  // false

  log.record(8 * hour, 27)  // Four readings were missed, and those hours earn nothing.
  Console.print("{log.has_reached(all_time, base: 10, target: 60)}")  // true

  bounds = log.degree_hours(all_time, base: 10)
  Console.print("{bounds.lower} to {bounds.upper}")  // 60.50 to 60.50
}
```

Give the base and the pour at setup, as this example does. The log then credits no time before the
pour, and its total above that base stays exact however often its spans merge. `record` fails if a
reading isn't later than the last one, so a real logger catches that, as the one under "Saving and
restoring" does. demo/main.stet is a longer example, of a wall that cures for two weeks.

The answers are about the readings, and the concrete itself may have had less warmth. Read "Limits"
before anyone strikes formwork on them.

## What's proved
Stet's compiler proves these rules for every capacity, every choice of settings, and every sequence of
readings and changes of interval. They also hold for a log that's restored from a real save, counting
the readings from before that save. The *true* degree-hours are what you'd get by keeping every reading
that was taken, and holding each one's temperature for the time that it stands for.

- The true degree-hours, for any period and any base, lie within the bounds.
- A target is reported as reached exactly when the lower bound reaches it, and so never before the true
  degree-hours have.
- For all time, above the base given at setup, a target is reached exactly when the true degree-hours
  reach it, and no later reading takes it back.
- A period that no reading stands for has a lower bound of zero. If the log was given the pour, no time
  before it adds to either bound.
- Every reading that's taken is in exactly one span, and a refused reading changes nothing.
- None of a period's readings is colder or hotter than the period's envelope says.
- A restored log gives the same answers as the one that was saved, and goes on in the same way. A save
  that's cut short, or has any one byte changed, is refused.
- No call panics or runs forever, so long as each number that it's given is in its type's range.
  Recording, changing the interval, querying, saving and going through the spans never allocate.

"The proofs in detail", at the end of the reference, has the rest.

## What's only tested
- The choice of which spans to merge keeps useful detail, so a daily swing doesn't let one span swallow
  later days.
- Giving a base at setup doesn't change which spans merge. Logs with and without one are each proved
  to merge by the same rule, which doesn't use the base.
- A setting that's left out means no base, no pour, or any temperature.
- The logger under "Saving and restoring" loses only the readings whose saves were torn or couldn't be
  read. It never counts an earlier pour, and it reports every failed read and write.
- The failures have the right messages, and the example above prints what its comments say.

The proofs' own definitions could be wrong, so tests/model.tests also compares the package with a plain
version that keeps every reading, with up to 152 spans. test/long_run.stet runs ten years of readings
through up to 65,536 spans, and checks 300 mergers against a full search. Both try a sensor's range, a
base, a pour, changes of interval and restores. tests/saving.tests has a save of each version, as
Python made it from the layout.

# Reference

## The calls
| Call | What it does |
|-|-|
| `CuringLog(capacity, interval, range, base, pour)` | Allocates room for `capacity` spans, at 100 bytes each. `interval` is the logger's, in seconds. Any of `range`, `base` and `pour` may be left out. |
| `capacity()` | Returns the capacity. `interval`, `range` and `base` are fields. |
| `set_interval(interval)` | Changes the interval for the readings that are recorded from now on. It takes any that setup would, from 1 to 2^41, and can't fail. |
| `record(at, temperature)` | Adds a reading. It fails with `OutOfOrder` unless `at` is later than the last one and the pour, and otherwise with `OutOfRange` if the temperature is outside the sensor's range. A refused reading changes nothing. |
| `degree_hours(period, base)` | Returns a `lower` and an `upper` bound on the degree-hours above `base`. Time below the base counts as nothing. |
| `has_reached(period, base, target)` | Says whether that lower bound is at least `target`. |
| `envelope(period)` | Returns a `low` and a `high` for the period's readings, or none if it touches no span. |
| `spans()` | Goes through the spans, oldest first. Each has `start`, `end`, `readings`, `recorded` (seconds), `low`, `high`, `sum` and `earned` (above the log's base, or 0 without one). The last two are in hundredths of a degree times seconds. |
| `save_size(capacity)` | Returns the bytes that a save takes, which is 80, plus 64 for each span of the capacity. |
| `save(edit buffer)` | Writes the log at the start of `buffer`, and leaves any spare bytes alone. It fails with `BufferTooSmall { needed }`, and then changes nothing. |
| `CuringLog.restore(bytes)` | Sets up the log that was saved at the start of `bytes`, with the settings and the interval that it had then. It fails with a `RestoreError`, which is `:blank` for no bytes, all 0 or all 255, and `:damaged` for anything else that isn't a sound save. |
| `CuringLog.restore_latest(first, second)` | Restores the sound save whose last reading is later, and returns the log and its `Place`. A save with no readings counts its pour as its last. On a tie it takes the shorter interval, or the first place if those tie too. If neither is sound, it fails as `:blank` when both are blank, and otherwise as `:damaged`. |
| `save_starts_before(bytes, pour)` | Says whether `bytes` begin with a sound save that has time from before `pour`. If it has no readings, that's whether its own pour is earlier, or it has none. |

- **A reading stands for the time since the one before it, up to one interval.** The rest of a longer
  wait is a gap, which earns nothing. The pour counts as the reading before the first. With no pour, the
  first reading stands for the whole interval before it.
- **A period's readings are those that stand for some of its time.** With a reading on each hour, the
  period from 1:00 to 2:00 has the one taken at 2:00, and not the one taken at 1:00. Write a period as
  `Period { from: 3600, to: 7200 }`, or use `all_time`, which has everything.
- **Times** are whole seconds from any origin, within ±2^40, such as `Clock.now().seconds()`.
- **Temperatures** are exact hundredths of a degree within ±1000, all in one scale.
- **A sensor's range is the temperatures to believe,** as in `SensorRange { lowest: -40, highest: 90 }`.
  Both of its ends are believed, and the base needn't lie in it.
- **More spans give tighter bounds.** They're widest where the period cuts through a span, or where a
  base that wasn't given at setup is between a span's low and high. The demo's 1,944 readings in 48
  spans, with no base at setup, give 2279 to 2333.

## Limits
- **The concrete may have had less warmth than the lower bound.** A rise is credited from the
  reading before, so hourly readings of a steady rise from 10 to 50 degrees in ten hours give 220
  degree-hours above 10, where the concrete had 200. A shorter interval shrinks that. A faulty
  sensor's reading counts like any other if it's inside the range, or if the log was given none.
- **It may also have had more than the upper bound,** which allows nothing for the time in a gap.
- **An envelope can't rule out frost during an outage.** A merged span forgets where its gaps were, so
  a period in one of them gets that span's envelope, and may get an upper bound above zero. With one
  span and hourly readings of 20 at 3,600 and 50,400, the envelope from 3,600 to 46,800 is 20 to 20,
  though nothing was read then. That can happen with any number of spans.
- **A merger can lower the lower bound,** so `has_reached` can say yes today and no next week. The
  yes was right, so keep it, as the demo does. Above the base given at setup, that never happens for
  `all_time`, or for the period from the log's pour to its latest reading.
- **A log that isn't given the pour can count time before it.** Its first reading stands for a whole
  interval, even if it's taken sooner than that after the pour. `all_time` counts all of that. A period
  from the pour cuts the first span, so its bounds can widen, and a target can be taken back.
- **The bounds can be far apart.** Nothing promises that they're close for a given capacity. Once each
  span holds whole days, a base inside the daily swing that wasn't given at setup can get a lower bound
  that stops rising, or falls to zero, so a target may never be reported. In test/long_run.stet, 64
  spans give 0 to 69,635 where the truth is 20,805. Give the base at setup, or allow several spans
  for each day that you expect.
- **What a reading stands for, and what a merger loses (NOTES.md), are choices.** The proofs show
  that the code follows them, and not that they're the best ones.
- **A number beyond its type's range, or a backward period or sensor's range, panics** in your code,
  before the call begins. That includes a reading beyond ±1000, whatever the sensor's range. So
  check what comes from outside with `Time.of(n)`, `Interval.of(n)`, `Temperature.of(degrees)`,
  `Period.of(from, to)` or `SensorRange.of(lowest, highest)`, which return none for such a value.
- **One time that's far in the future stops the log.** It's taken as the end of a long outage, and
  then every reading with the right time is refused. If your clock can leap, check it first.
- **Damage to more than one byte of a save can slip through,** such as a write that stopped part-way
  over an older one. That it's about once in four billion at most rests on CRC-32, and isn't
  proved.
- **Setup can run out of memory,** and so can restoring a sound save, which takes 100 bytes for each
  64 that it's given. The proofs assume that it doesn't, and they assume that Stet's standard library
  keeps its own claims.
- **That nothing allocates is checked on this package's own build,** and not for JavaScript. To have
  it checked in your program, write `claim never allocates` in the function that calls the log.
- **A program that says `must not panic` can't be released with the added package.** `stet release`
  reports that the package's calls may panic, although they're proved here not to. A program that says
  `must only panic explicitly` can be released.

"Changing the pace" and "Saving and restoring" give their own limits.

## Changing the pace
When the logger speeds up or slows down, tell the log, as in `log.set_interval(3600)`. You can do that
as often as you like, and it changes nothing about the readings that have been taken.

- **Make the change just after a reading,** since the wait that's under way is judged by the new
  interval. A longer one can credit an outage as if it had been read, and a shorter one can leave
  most of an ordinary wait as a gap.
- **Make it before that reading's save.** A change has no time of its own, so two saves with no
  reading between them tie, and `restore_latest` takes the one with the shorter interval. A change to
  a longer interval can therefore still be lost. After a restart, read at the pace of `log.interval`,
  or set it again.

## Saving and restoring
Your program stores the bytes. Power can fail during a save, so keep two places, and save to them by
turns. Here `Device` stands for your own storage and sensor.

```stet
import site/curelog { CuringLog, Place, Temperature, Time, save_size, save_starts_before }

port Device {
  pour() -> Time
  read(place: Place) -> List<u8>?           // It's none if the read failed.
  write(place: Place, bytes: [u8]) -> Bool  // Whether all of them were stored.
  next_reading() -> (Time, Temperature)?
}

// Returns what's in a place, or none if it can't be read. An earlier pour's save counts as blank.
fn load(place: Place, pour: Time) -> List<u8>? {
  bytes = Device.read(place) else {
    Log.line("couldn't read the {place} place")
    return none
  }

  if save_starts_before(bytes, pour) {
    Log.line("the {place} place has an earlier pour, which isn't counted")
    return []
  }

  bytes
}

// Returns the log and the place for its next save, or none if it isn't safe to go on.
fn start_up() -> (CuringLog, Place)? {
  pour = Device.pour()
  (first, second) = (load(:first, pour), load(:second, pour))
  (log, place) = CuringLog.restore_latest(first else [], second else []) catch problem {
    if first is none or second is none {
      Log.line("the log may be in a place that wasn't read, so the logger stops")
      return none
    }

    if problem == :damaged { Log.line("{problem}, so a new one begins") }
    return (CuringLog(capacity: 48, interval: 3600, base: 10, pour: pour), :first)
  }

  (log, place.other())
}

fn run_logger() {
  var (log, place) = start_up() else return
  var buffer = List.filled(save_size(log.capacity()), u8(0))
  while Device.next_reading() is some((at, temperature)) {
    log.record(at, temperature) catch problem {
      Log.line("{problem}")
      continue
    }

    // After a write that failed, the other place has the only sound save, so it's left alone.
    log.save(edit buffer)
    if Device.write(place, buffer) {
      place = place.other()
    } else {
      Log.line("couldn't write the {place} place")
    }
  }
}
```

- **The clock must carry on across a restart, and from one pour to the next.** If it starts again from
  zero, every reading is refused as out of order until it passes the last one that was saved, and an
  old pour's save can't be told from the new one's.
- **For a new pour, give the device its time and restart the logger.** Nothing needs blanking. A save
  that has any time from before the pour is reported and isn't carried on, even if it's of the same
  concrete, as when the pour's time is corrected or the log was set up without it.
- **Have your device say when a read fails,** since no bytes count as blank. The logger then goes on
  if the other place has a sound save of this pour. Its next save replaces whatever it couldn't read,
  which may have been later. Otherwise it stops without writing, until a start that can read more.
- **After a failed write, nothing more is saved until that place works again.** The logger tries it
  after each reading, and reports each failure. Until then, a restart loses every reading since the
  last good save.
- **A careful forgery can't be detected.** The checks are for accidents, and anyone can make them
  come out right. A forged log can't cause a panic, but its answers mean nothing.
- **Readings after the last save are lost,** and their time is like any other outage. So a restored
  log may be short of a target that was reported after its save.

### The bytes
A save is a row of 8-byte words. Each number is little-endian two's complement, and each temperature
is in hundredths of a degree. The checks are the CRC-32 of zlib and PNG, from 0 to 2^32 - 1.

| Offset | Word |
|-:|-|
| 0 | The seven ASCII letters `CURELOG`, and then one byte for the version, which is 1, 2 or 3 |
| 8 | The capacity |
| 16 | The interval that was in force |
| 24, 32 | The lowest and the highest of the sensor's range, which are -100000 and 100000 if it was left out |
| 40, 48 | 1 and the base, or 0 and 0 if there's none |
| 56 | The number of spans, or in version 3 the pour |
| 64 | The check of the bytes from 80 to the save's end |
| 72 | The check of the 72 bytes before it |
| 80 + 64 × i | Span i, counting from 0 for the oldest: `start`, `end`, `readings`, `recorded`, `low`, `high`, `sum` and `earned` |

After the last span there are zeros, up to the save's end at 80 + 64 × the capacity.

The version is 3 if the log has a pour after -2^40 and no readings, and so no spans. The pour isn't
kept after the first reading, since it has no bearing on later ones. The version is 2 if some span has
more recorded time than an interval for each reading, so only a log whose interval has been shortened
is ever saved that way. Otherwise it's 1. A program from before `pour` takes version 3 for damaged,
and one from before `set_interval` does so with version 2 as well. All of their own saves still
restore.

Even if both checks are right, a save is damaged when:
- It departs from this layout, has the wrong version for its spans, or has a number that's beyond its
  type's range.
- Its spans overlap, are out of order, outnumber the capacity or leave the sensor's range.
- A span has more recorded time than its length. It needs at least one reading and a second for each,
  and a lone reading has no gap and one temperature.
- A span has a sum or earnings that its low and high rule out, given that each was read for at least
  a second.

## Speed
`record` takes time in the logarithm of the capacity, and a query looks at each span once. On ten
years of readings at one a minute (`stet build bench/main.stet`), one core took:

| Spans | A reading | `degree_hours` |
|-:|-:|-:|
| 64 | 16 to 60 ns | 0.2 to 0.4 µs |
| 1,024 | 16 to 90 ns | 3 to 7 µs |
| 65,536 | 50 to 150 ns | 0.2 to 0.8 ms |

With 1,024 spans, a save took about 10 µs, and restoring from two places about 0.1 ms.

## The proofs in detail
These add to "What's proved". *The log's base* is the one given at setup, and a span's *earnings* are
its true degree-hours above that base.

**The spans**
- They never overlap, and `spans()` gives each of them once, oldest first. Each of a span's fields is
  exactly that of its own run of readings.
- Nothing merges while there's room. After that, each reading merges one neighboring pair, which is
  the one that loses the least (NOTES.md), or the oldest of those that tie. The other spans stay as
  they were.
- `record` refuses a reading exactly when "The calls" says. An `OutOfOrder` has the reading's time and
  the last one's (or the pour), and an `OutOfRange` has the reading's time and temperature.
- No reading in the log, and no span's low or high, is outside the sensor's range.
- No reading stands for more than the interval that was in force when it was recorded, or for a
  second that another one does. No span starts before the log's pour.
- `set_interval` changes no span, and no answer about the readings that have been taken.

**The answers**
- The bounds are at most 0.01 apart until the first merger. They stay that close for any period that
  has the whole time of every reading, if you ask about the log's base or one that no reading is below.
- Otherwise each bound misses the truth by less than 0.01 plus the *doubt*, which the table below
  defines. A target is always reported once the true degree-hours have passed it by the doubt.
- Above the log's base, a span that's wholly inside the period counts exactly its earnings. One that
  the period cuts counts at most those. It counts at least what would be left of them if all of its
  time outside the period had been at its high. The totals are rounded outward, once.
- Keeping the spans' earnings never loosens a bound, and changes no answer about another base.
- The period from the log's pour to its latest reading gets the same bounds and targets as `all_time`.
- The envelope is exactly the lowest low and the highest high of the spans that the period touches.
  Both were really read, and until the first merger they're among the period's own readings.

**Saves**
- `save`, `restore`, `restore_latest` and `save_starts_before` succeed, fail and choose exactly as "The
  calls" says. A save has the layout above, and restores whatever bytes come after it.
- Restoring takes only bytes that have the layout, with spans that pass the checks under "The bytes".
  No bytes make it panic, or give a log on which a later call panics.
- The same settings, readings and changes of interval give the same bytes, whether or not the log was
  ever restored. A log that has had only one interval since it was new is never saved as version 2.
- A save that's cut short (but not to nothing), or has any one byte changed, fails as damaged.
- If `save_starts_before` is false of a sound save, the restored log credits no time before that pour.
- Checking a save never allocates, and a restore that fails sets up no log. Given two places, it sets
  up only one.

**The doubt** is what the spans have forgotten, added up. Here a span's range is its high less its low.

| The span | Its doubt |
|-|-|
| Is outside the period, or its high is at or below the base | None |
| Is wholly inside, and the base is the log's, or is at or below its low | None |
| Is wholly inside, and another base is between its low and its high | A quarter of its range, times its recorded time |
| Is cut by an end of the period | Its range times its time in the period, plus its low's height above the base times its unrecorded time. Neither time counts for more than its recorded time. |
