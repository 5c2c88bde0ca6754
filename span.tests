fn lone(start: Time, end: Time, temperature: Temperature) -> Span {
  Span.of(Reading { start, end, temperature })
}

test "a merged span has the low, the high and the sum of its readings" {
  span = lone(0, 60, 20.5).merged(lone(60, 90, -3)).merged(lone(100, 110, 31))
  expect span.start == 0 and span.end == 110 and span.readings == 3
  expect span.recorded == 100 and span.unrecorded() == 10
  expect span.low == -3 and span.high == 31
  expect span.sum == 2050 * 60 - 300 * 30 + 3100 * 10
}

test "merging equal temperatures loses nothing" {
  expect lone(0, 60, 20).merge_loss(lone(60, 600, 20)) == 0
}

test "a merger loses the area that it adds to the envelope" {
  expect lone(0, 60, 20).merge_loss(lone(60, 100, 21)) == 100 * 100
  wide = lone(0, 60, 20).merged(lone(60, 100, 22))
  expect wide.merge_loss(lone(100, 110, 21)) == 200 * 10
}

test "merging across a gap loses where the gap was" {
  expect lone(0, 60, 20).merge_loss(lone(61, 121, 20)) == 3000

  // No more time can be misplaced than was recorded.
  expect lone(0, 60, 20).merge_loss(lone(9000, 9060, 20)) == 3000 * 120
}

test "the longest and widest merger doesn't overflow" {
  limit = 1 << 40
  expect lone(-limit, 0, -1000).merge_loss(lone(0, limit, 1000)) == 200_000 * 2 * limit
}
