import ./units { Degrees }

fn lone(start: Time, end: Time, temperature: Temperature, base: Temperature? = none) -> Span {
  Span.of(Reading { start, end, temperature }, base)
}

test "a merged span has the low, the high and the sum of its readings" {
  span = lone(0, 60, 20.5).merged(lone(60, 90, -3)).merged(lone(100, 110, 31))
  expect span.start == 0 and span.end == 110 and span.readings == 3
  expect span.recorded == 100 and span.unrecorded() == 10
  expect span.low == -3 and span.high == 31
  expect span.sum == 2050 * 60 - 300 * 30 + 3100 * 10
}

test "a merged span has what its readings earned above the log's base" {
  expect lone(0, 60, 20.5, 10).merged(lone(60, 90, -3, 10)).merged(lone(100, 110, 31, 10)).earned
    == 1050 * 60 + 2100 * 10
  expect lone(0, 60, 20.5).merged(lone(60, 90, -3)).earned == 0
}

test "merging equal temperatures loses nothing" {
  expect lone(0, 60, 20).merge_loss(lone(60, 600, 20)) == 0
}

test "a merger loses the area between its low and its high" {
  expect lone(0, 60, 20).merge_loss(lone(60, 100, 21)) == 100 * 100
  wide = lone(0, 60, 20).merged(lone(60, 100, 22))
  expect wide.merge_loss(lone(100, 110, 21)) == 200 * 110
}

test "merging across a gap loses where the gap was" {
  expect lone(0, 60, 20).merge_loss(lone(61, 121, 20)) == 3000

  // No more time can be misplaced than was recorded.
  expect lone(0, 60, 20).merge_loss(lone(9000, 9060, 20)) == 3000 * 120
}

test "the longest and widest merger doesn't overflow" {
  limit = 1 << 40
  expect lone(-limit, 0, -1000).merge_loss(lone(0, limit, 1000)) == 200_000 * 2 * limit
}

fn Span.warmth(
  self,
  from: Time,
  to: Time,
  base: Temperature,
  log_base: Temperature? = none,
) -> (Int, Int) {
  query = Query { period: Period { from, to }, base }
  (@least_warmth(query, log_base), @most_warmth(query, log_base))
}

test "a lone reading's warmth is exact for any period" {
  span = lone(100, 200, 25)
  expect span.warmth(0, 300, 10) == (1500 * 100, 1500 * 100)
  expect span.warmth(130, 150, 10) == (1500 * 20, 1500 * 20)
  expect span.warmth(200, 300, 10) == (0, 0)
  expect span.warmth(0, 300, 26) == (0, 0)
}

test "a whole span's warmth is exact unless the base is between its low and its high" {
  span = lone(0, 10, 10).merged(lone(10, 20, 20)).merged(lone(50, 60, 30))
  expect span.warmth(0, 60, 10) == (1000 * 30, 1000 * 30)
  expect span.warmth(0, 60, 30) == (0, 0)
  expect span.warmth(0, 60, 20) == (0, 1000 * 15)
}

test "a period that could be all gap is sure of no warmth" {
  span = lone(0, 10, 20).merged(lone(50, 60, 20))
  expect span.warmth(10, 50, 0) == (0, 2000 * 20)
  expect span.warmth(5, 50, 0) == (2000 * 5, 2000 * 20)
}

test "the longest and widest span's warmth doesn't overflow" {
  limit = 1 << 40
  span = lone(-limit, 0, -1000).merged(lone(0, limit, 1000))
  expect span.warmth(-limit, limit, -999.99) == (99_999 * 2 * limit, 199_999 * limit)
}

// Five seconds, of which each has no reading or one of 0.00 to 0.03 degrees.
type History = List<Int?>

fn every_history() -> List<History> {
  List.filled_by(5.pow(5), code => List.filled_by(5, second => {
    digit = code / 5.pow(second) % 5
    if digit == 4 { none } else { some(digit) }
  }))
}

fn span_of(history: History, base: Temperature? = none) -> Span? {
  var span: Span? = none
  for second, hundredths in history {
    reading = lone(second, second + 1, Degrees.units(hundredths else continue), base)
    span = if span is some(earlier) { earlier.merged(reading) } else { reading }
  }

  span
}

test "a span's bounds hold for every short history" {
  (from, to) = each((0, 5), (0, 2), (1, 4), (2, 3), (3, 5))
  base = each(-1..=3)
  for history in every_history() {
    span = span_of(history) else continue
    warmth = history[from..to].sum(hundredths => max(0, (hundredths else base) - base))
    (least, most) = span.warmth(from, to, Degrees.units(base))
    expect least <= warmth <= most
  }
}

test "above the log's base, a span's bounds hold, are no looser, and are exact for all of it" {
  (from, to) = each((0, 5), (0, 2), (1, 4), (2, 3), (3, 5))
  base = Degrees.units(each(-1..=3))
  for history in every_history() {
    span = span_of(history, base) else continue
    warmth = history[from..to].sum(hundredths => max(0, (hundredths else base.units) - base.units))
    (least, most) = span.warmth(from, to, base, log_base: base)
    (plain_least, plain_most) = span.warmth(from, to, base)
    expect plain_least <= least <= warmth <= most <= plain_most
    if from <= span.start and span.end <= to { expect least == most }
  }
}
