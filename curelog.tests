// A log with an interval of an hour, and a reading at the end of each hour that has one.
fn hourly(capacity: Capacity, temperatures: [Temperature?]) -> CuringLog {
  var log = CuringLog(capacity, 3600)
  for hour, temperature in temperatures { log.record((hour + 1) * 3600, temperature else continue) }
  log
}

fn CuringLog.hours(self) -> List<(Int, Int)> {
  @spans().map(each => (each.start / 3600, each.end / 3600))
}

test "each reading has its own span while there's room" {
  expect hourly(3, []).hours() == []
  expect hourly(3, [20, 20, 20]).hours() == [(0, 1), (1, 2), (2, 3)]
}

test "the pair that loses the least is merged, wherever it is" {
  expect hourly(3, [10, 11, 20, 30]).hours() == [(0, 2), (2, 3), (3, 4)]
  expect hourly(3, [10, 20, 21, 30]).hours() == [(0, 1), (1, 3), (3, 4)]
  expect hourly(3, [10, 20, 30, 31]).hours() == [(0, 1), (1, 2), (2, 4)]
}

test "of pairs that lose equally, the oldest is merged" {
  expect hourly(3, [20, 20, 20, 20, 20]).hours() == [(0, 3), (3, 4), (4, 5)]
}

test "a gap is kept in preference to a small change of temperature" {
  expect hourly(2, [20, none, 20, 22]).hours() == [(0, 1), (2, 4)]
}

test "one span can hold everything" { expect hourly(1, [5, none, 40, -3]).hours() == [(0, 4)] }

test "a reading stands for the time since the last one, up to an interval" {
  var log = CuringLog(9, 600)
  for at in [1000, 1590, 2195, 9000] { log.record(at, 20) }
  times = log.spans().map(each => (each.start, each.end))
  expect times == [(400, 1000), (1000, 1590), (1595, 2195), (8400, 9000)]
}

test "a repeated or earlier reading is refused, and changes nothing" {
  var log = hourly(2, [10, 20])
  at = each(7200, 7199, -5)
  expect log.record(at, 90) fails OutOfOrder { at: _, latest: 7200 }
  expect log == hourly(2, [10, 20])
  expect "{OutOfOrder { at: 1, latest: 2 }}" == "a reading at 1 isn't later than the last one, at 2"
}
