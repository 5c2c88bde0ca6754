// Saves and restores logs as a user would. The offsets here are from README.md's layout.

import codec
import curelog { BufferTooSmall, Capacity, CuringLog, SensorRange, Temperature, save_size }

const hour = 3600
const probe = SensorRange { lowest: -40, highest: 90 }

// A log with a reading at the end of each hour, from hour 1.
fn hourly(capacity: Capacity, temperatures: [Temperature], base: Temperature? = none) -> CuringLog {
  var log = CuringLog(capacity, hour, base: base)
  for i, temperature in temperatures { log.record((i + 1) * hour, temperature) }
  log
}

fn saved(log: CuringLog) -> List<u8> {
  var bytes = List.filled(save_size(log.capacity()), u8(0))
  log.save(edit bytes)
  bytes
}

fn with_both_settings() -> CuringLog {
  var log = CuringLog(1, hour, probe, base: 10)
  log.record(1 * hour, 30)
  log.record(2 * hour, -10)
  log
}

// These were made from the layout by Python's struct and zlib. Loggers have such bytes stored, so
// they mustn't change.
const version_1 = "435552454c4f4701 0100000000000000 100e000000000000 60f0ffffffffffff "
  + "2823000000000000 0100000000000000 e803000000000000 0100000000000000 "
  + "89b9247b00000000 bf3fa8b900000000 0000000000000000 201c000000000000 "
  + "0200000000000000 201c000000000000 18fcffffffffffff b80b000000000000 "
  + "00dd6d0000000000 00dd6d0000000000"

test "a save has exactly the bytes of the layout" {
  bytes = saved(with_both_settings())
  expect bytes.starts_with("CURELOG") and bytes[7] == 1
  expect codec.hex(bytes) == version_1.replace(" ", "")
}

test "a save's size depends only on the capacity" {
  expect save_size(1) == 144 and save_size(48) == 3152
  expect save_size(1 << 32) == 80 + (1 << 38)
}

test "a buffer that's too small is refused, and is left as it was" {
  size = each(0, 1, 80, save_size(2) - 1)
  var buffer = List.filled(size, u8(7))
  expect CuringLog(2, 600).save(edit buffer) fails BufferTooSmall { needed: 208 }
  expect buffer == List.filled(size, u8(7))
  expect "{BufferTooSmall { needed: 208 }}" == "the buffer is too small for a save of 208 bytes"
}

test "a save keeps nothing that the buffer held, and leaves the spare bytes alone" {
  log = hourly(2, List.filled(each(0..=3), Temperature(20)))
  var buffer = List.filled(save_size(2) + 100, u8(7))
  log.save(edit buffer)
  expect buffer == saved(log) + List.filled(100, u8(7))
}

test "the spans are saved oldest first, wherever they're stored" {
  bytes = saved(hourly(3, [10, 11, 20, 30]))
  expect [0, 1, 2].map(i => bytes.le_i64(80 + 64 * i) else -1) == [0, 2 * hour, 3 * hour]
}
