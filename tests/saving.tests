// Saves and restores logs as a user would. The offsets here are from README.md's layout.

import codec
import curelog {
  Bounds, BufferTooSmall, Capacity, CuringLog, DegreeHours, OutOfOrder, OutOfRange, Period,
  RestoreError, SensorRange, Temperature, all_time, save_size,
}

const hour = 3600
const probe = SensorRange { lowest: -40, highest: 90 }

// A log with a reading at the end of each hour, from hour 1.
fn hourly(capacity: Capacity, temperatures: [Temperature], base: Temperature? = none) -> CuringLog {
  var log = CuringLog(capacity, hour, base: base)
  for i, temperature in temperatures { log.record((i + 1) * hour, temperature) }
  log
}

fn saved(log: CuringLog) -> List<u8> {
  var bytes = List.filled(save_size(log.capacity()), u8(0))
  log.save(edit bytes)
  bytes
}

fn with_both_settings() -> CuringLog {
  var log = CuringLog(1, hour, probe, base: 10)
  log.record(1 * hour, 30)
  log.record(2 * hour, -10)
  log
}

// These were made from the layout by Python's struct and zlib. Loggers have such bytes stored, so
// they mustn't change.
const version_1 = "435552454c4f4701 0100000000000000 100e000000000000 60f0ffffffffffff "
  + "2823000000000000 0100000000000000 e803000000000000 0100000000000000 "
  + "89b9247b00000000 bf3fa8b900000000 0000000000000000 201c000000000000 "
  + "0200000000000000 201c000000000000 18fcffffffffffff b80b000000000000 "
  + "00dd6d0000000000 00dd6d0000000000"

test "a save has exactly the bytes of the layout" {
  bytes = saved(with_both_settings())
  expect bytes.starts_with("CURELOG") and bytes[7] == 1
  expect codec.hex(bytes) == version_1.replace(" ", "")
}

test "a save's size depends only on the capacity" {
  expect save_size(1) == 144 and save_size(48) == 3152
  expect save_size(1 << 32) == 80 + (1 << 38)
}

test "a buffer that's too small is refused, and is left as it was" {
  size = each(0, 1, 80, save_size(2) - 1)
  var buffer = List.filled(size, u8(7))
  expect CuringLog(2, 600).save(edit buffer) fails BufferTooSmall { needed: 208 }
  expect buffer == List.filled(size, u8(7))
  expect "{BufferTooSmall { needed: 208 }}" == "the buffer is too small for a save of 208 bytes"
}

test "a save keeps nothing that the buffer held, and leaves the spare bytes alone" {
  log = hourly(2, List.filled(each(0..=3), Temperature(20)))
  var buffer = List.filled(save_size(2) + 100, u8(7))
  log.save(edit buffer)
  expect buffer == saved(log) + List.filled(100, u8(7))
}

test "the spans are saved oldest first, wherever they're stored" {
  bytes = saved(hourly(3, [10, 11, 20, 30]))
  expect [0, 1, 2].map(i => bytes.le_i64(80 + 64 * i) else -1) == [0, 2 * hour, 3 * hour]
}

fn restored(log: CuringLog) -> CuringLog { CuringLog.restore(saved(log)) }

fn exactly(amount: DegreeHours) -> Bounds { Bounds { lower: amount, upper: amount } }

test "a restored log goes on as one that was never saved" {
  var never_saved = hourly(3, [18.5, 24, 31, 32])
  var log = restored(never_saved)
  log.record(9 * hour, 27)
  never_saved.record(9 * hour, 27)
  expect log.degree_hours(all_time, 20) == Bounds { lower: 32.5, upper: 34 }
  expect log.spans().list() == never_saved.spans().list()
}

test "a restored log has its settings, and the time of its last reading" {
  var log = CuringLog.restore(codec.from_hex(version_1.replace(" ", "")) else panic("it's hex"))
  expect log.capacity() == 1 and log.interval == hour and log.range == probe and log.base == 10
  expect log.record(2 * hour, 30) fails OutOfOrder { at: 7200, latest: 7200 }
  expect log.record(3 * hour, 999.9) fails OutOfRange { at: 10_800, temperature: 999.9 }
  log.record(3 * hour, 30)
  log.record(4 * hour, -10)
  expect log.degree_hours(all_time, 10) == exactly(40)
  expect log.degree_hours(all_time, 0) == Bounds { lower: 40, upper: 60 }
}

test "a base of zero isn't restored as no base" {
  expect restored(hourly(1, [5], base: 0)).base == 0
  expect restored(hourly(1, [5])).base is none
}

test "a log that's restored after every reading for a year loses nothing" {
  var log = CuringLog(48, hour, base: 10), never_saved = CuringLog(48, hour, base: 10)
  for reading in 1..=365 * 24 {
    temperature: Temperature = if (reading - 1) % 24 < 12 { 14 } else { 6 }
    log.record(reading * hour, temperature)
    never_saved.record(reading * hour, temperature)
    bytes = saved(log)
    expect bytes.size <= 3200
    log = CuringLog.restore(bytes)
    expect log.has_reached(all_time, 10, 2000) == (reading >= 992)
  }

  expect log.degree_hours(all_time, 10) == exactly(17_520)
  expect saved(log) == saved(never_saved)
}

test "readings after the save are lost, and their time is an outage" {
  var before = hourly(4, [30, 30, 30], base: 10)
  bytes = saved(before)
  before.record(4 * hour, 30)
  before.record(5 * hour, 30)
  expect before.has_reached(all_time, 10, 100)

  var log = CuringLog.restore(bytes)
  log.record(8 * hour, 30)
  expect log.degree_hours(all_time, 10) == exactly(80)
  expect log.degree_hours(Period { from: 3 * hour, to: 7 * hour }, 10) == exactly(0)
}

test "a log with no readings is restored, whatever comes after its save" {
  var buffer = List.filled(save_size(2) + 100, u8(7))
  CuringLog(2, 600).save(edit buffer)
  var log = CuringLog.restore(buffer)
  expect log.spans().list() == []
  log.record(600, 20)
  expect log.degree_hours(all_time, 0) == Bounds { lower: 3.33, upper: 3.34 }
}

test "the most extreme log is restored" {
  var extreme = CuringLog(1, 1 << 41, base: -1000)
  extreme.record((1 << 40) - 1, 1000)
  extreme.record(1 << 40, -1000)
  var log = restored(extreme)
  expect log.degree_hours(all_time, -1000)
    == Bounds { lower: 1_221_679_586_417.22, upper: 1_221_679_586_417.23 }
  expect log.record(each(all_time.from, 0, all_time.to), 20) fails OutOfOrder { .. }
}

test "no bytes, all 0 and all 255 are blank, and nothing else is" {
  expect CuringLog.restore([]) fails :blank
  byte = u8(each(0, 255))
  var bytes = List.filled(4096, byte)
  expect CuringLog.restore(bytes) fails :blank
  bytes[4095] = ~byte
  expect CuringLog.restore(bytes) fails :damaged
  expect "{RestoreError.blank}, {RestoreError.damaged}"
    == "no log has been saved, the saved log is damaged"
}
