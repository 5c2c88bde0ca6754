// What the tests share. It isn't a .tests file, since test/long_run.stet couldn't import one.

import curelog {
  Bounds, Capacity, CuringLog, DegreeHours, SensorRange, Temperature, Time, save_size,
}

pub const hour = 3600
pub const probe = SensorRange { lowest: -40, highest: 90 }

// A log with an interval of an hour, and a reading at the end of each hour that has one.
pub fn hourly(
  capacity: Capacity,
  temperatures: [Temperature?],
  base: Temperature? = none,
) -> CuringLog {
  var log = CuringLog(capacity, hour, base: base)
  for i, temperature in temperatures { log.record((i + 1) * hour, temperature else continue) }
  log
}

// An hourly log with a base of 10, for concrete that was poured at this time.
pub fn poured_at(pour: Time, capacity: Capacity = 48) -> CuringLog {
  CuringLog(capacity, hour, base: 10, pour: pour)
}

pub fn saved(log: CuringLog) -> List<u8> {
  var bytes = List.filled(save_size(log.capacity()), u8(0))
  log.save(edit bytes)
  bytes
}

pub fn restored(log: CuringLog) -> CuringLog { CuringLog.restore(saved(log)) }

pub fn exactly(amount: DegreeHours) -> Bounds { Bounds { lower: amount, upper: amount } }
