# curelog
Keeps the whole history of a concrete temperature logger in fixed memory, however long it runs, and
gives a cautious range for the degree-hours of any period.

The log holds a fixed number of *spans*, each with the low, the high and the sum of some consecutive
readings. When it's full, a heap picks the neighboring pair whose merger loses the least. Merging
can widen an answer, but never makes it wrong.

Add it to your program with `stet add PATH/TO/curelog site/curelog`, and then:

```stet
import site/curelog { CuringLog, Period }

const hour = 3600

fn main() {
  // Room for three spans, and a logger that reads once an hour.
  var log = CuringLog(capacity: 3, interval: hour)
  log.record(1 * hour, 18.5)
  log.record(2 * hour, 24)
  log.record(3 * hour, 31)
  log.record(4 * hour, 32)
  log.record(9 * hour, 27)  // Four readings were missed, and those hours earn nothing.

  so_far = Period { from: 0, to: 9 * hour }
  bounds = log.degree_hours(so_far, base: 20)
  Console.print("{bounds.lower} to {bounds.upper}")  // 32.50 to 34.00
  Console.print("{log.has_reached(so_far, base: 20, target: 33)}")  // false, as it isn't certain
}
```

demo/main.stet is a longer example, of a wall that cures for two weeks.

| Call | What it does |
|-|-|
| `CuringLog(capacity, interval)` | Allocates room for `capacity` spans, at 92 bytes each. `interval` is the logger's, in seconds. |
| `record(at, temperature)` | Adds a reading. It fails with `OutOfOrder`, and changes nothing, unless `at` is later than the last one. |
| `degree_hours(period, base)` | Returns a `lower` and an `upper` bound on the degree-hours above `base`. Time below the base counts as nothing. |
| `has_reached(period, base, target)` | Says whether that lower bound is at least `target`. |
| `envelope(period)` | Returns a `low` and a `high` for the period's readings, or none if it touches no span. |
| `spans()` | Goes through the spans, oldest first. Each has `start`, `end`, `readings`, `recorded` (seconds), `low`, `high` and `sum` (hundredths of a degree times seconds). |

- **A reading stands for the time since the one before it, up to one interval.** The rest of a longer
  wait is a gap. The first reading stands for the interval before it, so begin your periods at the
  pour. `all_time` is the period that has everything.
- **Times** are whole seconds from any origin, within ±2^40, such as `Clock.now().seconds()`.
- **Temperatures** are exact hundredths of a degree within ±1000, all in one scale. A number out of
  range panics, so check one from outside with `Time.of(n)`, `Temperature.of(degrees)` or
  `Period.of(from, to)`, which return none.
- **The bounds are about the readings.** They don't allow for a sensor that's wrong or badly placed.
- **More spans give tighter bounds.** They're widest where the period cuts through a span, or the
  base is between a span's low and high. The demo's 1,944 readings in 48 spans give 2279 to 2333.

## Speed
`record` takes time in the logarithm of the capacity, and a query looks at each span once. On ten
years of readings at one a minute (`stet build bench/main.stet`), one core took:

| Spans | A reading | `degree_hours` |
|-:|-:|-:|
| 64 | 16 to 60 ns | 0.2 to 0.4 µs |
| 1,024 | 16 to 90 ns | 3 to 7 µs |
| 65,536 | 50 to 150 ns | 0.2 to 0.8 ms |

## What's proved
These hold for every capacity and every sequence of readings, whenever a call returns.
- The true degree-hours, for any period and any base, lie within the bounds. Until the first merger,
  the bounds are at most 0.01 apart.
- A target is reported as reached exactly when the lower bound reaches it, and so never before the
  true degree-hours have.
- A period that no reading stands for has a lower bound of zero. No reading stands for more than an
  interval, or for a second that another one does.
- A reading is refused only if it isn't later than the last, and then nothing changes.
- Every reading lies within some span, and the spans' counts, recorded times and sums add up to
  exactly those of the readings.
- No reading in a period is outside that period's envelope.
- Recording, querying and going through the spans never allocate.

## What's only tested
The heap and the links between spans aren't proved. A plain version that keeps every reading
(tests/model.tests) checks that the pair that merges is the neighboring one that loses the least,
that `spans()` gives each span once, in order and without overlap, and that the envelope is no wider
than the spans make it. How tight the bounds are after a merger is also only tested.
test/long_run.stet checks a run of ten years.

Indexes, some sums and the order of two spans that merge are checked at run time, and would panic
rather than give a wrong answer.
