// Saves and restores logs as a user would. The offsets here are from README.md's layout.

import codec
import crc
import curelog {
  Bounds, BufferTooSmall, CuringLog, OutOfOrder, OutOfRange, Period, Place, RestoreError,
  Temperature, Time, all_time, save_size, save_starts_before,
}
import ./helpers { exactly, hour, hourly, poured_at, probe, restored, saved }

fn with_both_settings() -> CuringLog {
  var log = CuringLog(1, hour, probe, base: 10)
  log.record(1 * hour, 30)
  log.record(2 * hour, -10)
  log
}

// These were made from the layout by Python's struct and zlib. Loggers have such bytes stored, so
// they mustn't change.
const version_1 = "435552454c4f4701 0100000000000000 100e000000000000 60f0ffffffffffff "
  + "2823000000000000 0100000000000000 e803000000000000 0100000000000000 "
  + "89b9247b00000000 bf3fa8b900000000 0000000000000000 201c000000000000 "
  + "0200000000000000 201c000000000000 18fcffffffffffff b80b000000000000 "
  + "00dd6d0000000000 00dd6d0000000000"

// The same log, with an interval of 600, which is less than its readings stand for.
const version_2 = "435552454c4f4702 0100000000000000 5802000000000000 60f0ffffffffffff "
  + "2823000000000000 0100000000000000 e803000000000000 0100000000000000 "
  + "89b9247b00000000 29eead4400000000 0000000000000000 201c000000000000 "
  + "0200000000000000 201c000000000000 18fcffffffffffff b80b000000000000 "
  + "00dd6d0000000000 00dd6d0000000000"

// The same settings with a pour at -1000, before any reading.
const version_3 = "435552454c4f4703 0100000000000000 100e000000000000 60f0ffffffffffff "
  + "2823000000000000 0100000000000000 e803000000000000 18fcffffffffffff "
  + "36638d7500000000 a114755200000000 0000000000000000 0000000000000000 "
  + "0000000000000000 0000000000000000 0000000000000000 0000000000000000 "
  + "0000000000000000 0000000000000000"

test "a save has exactly the bytes of the layout" {
  bytes = saved(with_both_settings())
  expect bytes.starts_with("CURELOG") and bytes[7] == 1
  expect codec.hex(bytes) == version_1.replace(" ", "")
}

test "a save's size depends only on the capacity" {
  expect save_size(1) == 144 and save_size(48) == 3152
  expect save_size(1 << 32) == 80 + (1 << 38)
}

test "a buffer that's too small is refused, and is left as it was" {
  size = each(0, 1, 80, save_size(2) - 1)
  var buffer = List.filled(size, u8(7))
  expect CuringLog(2, 600).save(edit buffer) fails BufferTooSmall { needed: 208 }
  expect buffer == List.filled(size, u8(7))
  expect "{BufferTooSmall { needed: 208 }}" == "the buffer is too small for a save of 208 bytes"
}

test "a save keeps nothing that the buffer held, and leaves the spare bytes alone" {
  log = hourly(2, List.filled(each(0..=3), some(Temperature(20))))
  var buffer = List.filled(save_size(2) + 100, u8(7))
  log.save(edit buffer)
  expect buffer == saved(log) + List.filled(100, u8(7))
}

test "the spans are saved oldest first, wherever they're stored" {
  bytes = saved(hourly(3, [10, 11, 20, 30]))
  expect [0, 1, 2].map(i => bytes.le_i64(80 + 64 * i) else -1) == [0, 2 * hour, 3 * hour]
}

test "a restored log goes on as one that was never saved" {
  var never_saved = hourly(3, [18.5, 24, 31, 32])
  var log = restored(never_saved)
  log.record(9 * hour, 27)
  never_saved.record(9 * hour, 27)
  expect log.degree_hours(all_time, 20) == Bounds { lower: 32.5, upper: 34 }
  expect log.spans().list() == never_saved.spans().list()
}

test "a restored log has its settings, and the time of its last reading" {
  var log = CuringLog.restore(codec.from_hex(version_1.replace(" ", "")) else panic("it's hex"))
  expect log.capacity() == 1 and log.interval == hour and log.range == probe and log.base == 10
  expect log.record(2 * hour, 30) fails OutOfOrder { at: 7200, latest: 7200 }
  expect log.record(3 * hour, 999.9) fails OutOfRange { at: 10_800, temperature: 999.9 }
  log.record(3 * hour, 30)
  log.record(4 * hour, -10)
  expect log.degree_hours(all_time, 10) == exactly(40)
  expect log.degree_hours(all_time, 0) == Bounds { lower: 40, upper: 60 }
}

test "a version 2 save is restored, though its span doesn't fit its interval" {
  bytes = codec.from_hex(version_2.replace(" ", "")) else panic("it's hex")
  log = CuringLog.restore(bytes)
  expect log.interval == 600 and log.spans().list() == with_both_settings().spans().list()
  expect saved(log) == bytes
}

test "a log is saved as version 2 for as long as a span doesn't fit its shortened interval" {
  var log = with_both_settings()
  log.set_interval(600)
  expect codec.hex(saved(log)) == version_2.replace(" ", "")
  log.set_interval(hour)
  expect codec.hex(saved(log)) == version_1.replace(" ", "")
}

test "a restored log has the interval that was in force when it was saved" {
  var before = CuringLog(8, 600, base: 10)
  for at in [600, 1200, 1800] { before.record(at, 30) }
  before.set_interval(hour)

  var log = restored(before)
  expect log.interval == hour
  for at in [5400, 9000] { log.record(at, 20) }
  expect log.degree_hours(all_time, 10) == exactly(30)
}

test "a restored log keeps a shortened interval, whether or not its spans have merged" {
  var before = hourly(each(1, 8), [30, 30], base: 10)
  before.set_interval(600)

  var log = restored(before)
  expect log.interval == 600
  for at in [7800, 10_800] {
    log.record(at, 30)
    log = restored(log)
  }

  expect log.degree_hours(all_time, 10) == Bounds { lower: 46.66, upper: 46.67 }
}

test "an interval that no reading was taken at leaves no trace in a save" {
  temperatures = List.filled(each(0, 3), some(Temperature(20)))
  var log = hourly(2, temperatures)
  log.set_interval(each(1, hour, 1 << 41))
  log = restored(log)
  log.set_interval(hour)
  expect saved(log) == saved(hourly(2, temperatures))
}

test "a pour survives a save that's made before the first reading" {
  var log = restored(poured_at(1000)), late = restored(poured_at(1000))
  expect log.record(each(999, 1000), 30) fails OutOfOrder { latest: 1000, .. }
  log.record(2800, 30)
  expect log.degree_hours(all_time, 10) == exactly(10)

  late.record(10_000, 30)
  expect late.spans().map(span => span.start) == [6400]
  expect late.degree_hours(all_time, 10) == exactly(20)
}

test "a log with a pour is saved as version 3 until its first reading, and then as one without" {
  var log = CuringLog(1, hour, probe, base: 10, pour: -1000)
  expect codec.hex(saved(log)) == version_3.replace(" ", "")
  log.record(1 * hour, 30)
  log.record(2 * hour, -10)
  expect codec.hex(saved(log)) == version_1.replace(" ", "")
}

test "a range, a pour and a new interval all survive a save that's made before any reading" {
  var before = CuringLog(1, hour, probe, base: 10, pour: 1000)
  before.set_interval(600)

  var log = restored(before)
  expect log.record(1000, 999.9) fails OutOfOrder { at: 1000, latest: 1000 }
  expect log.record(1300, 999.9) fails OutOfRange { at: 1300, temperature: 999.9 }
  log.record(1300, 30)
  expect log.degree_hours(all_time, 10) == Bounds { lower: 1.66, upper: 1.67 }

  log.record(4000, 22)
  period = each(all_time, Period { from: 1000, to: 4000 })
  expect log.degree_hours(period, 10) == Bounds { lower: 3.66, upper: 3.67 }
}

test "a pour at either end of time is restored, and one at the start is saved as none" {
  pour = each(all_time.from, all_time.from + 1, 0, all_time.to)
  var log = restored(poured_at(pour))
  var latest: Time? = none
  log.record(all_time.from, 30) catch OutOfOrder(problem) { latest = problem.latest }
  expect latest == pour
  expect (saved(log) == saved(CuringLog(48, hour, base: 10))) == (pour == all_time.from)
}

test "a base of zero isn't restored as no base" {
  expect restored(hourly(1, [5], base: 0)).base == 0
  expect restored(hourly(1, [5])).base is none
}

test "a log that's restored after every reading for a year loses nothing" {
  var log = CuringLog(48, hour, base: 10), never_saved = CuringLog(48, hour, base: 10)
  for reading in 1..=365 * 24 {
    temperature: Temperature = if (reading - 1) % 24 < 12 { 14 } else { 6 }
    log.record(reading * hour, temperature)
    never_saved.record(reading * hour, temperature)
    bytes = saved(log)
    expect bytes.size <= 3200
    log = CuringLog.restore(bytes)
    expect log.has_reached(all_time, 10, 2000) == (reading >= 992)
  }

  expect log.degree_hours(all_time, 10) == exactly(17_520)
  expect saved(log) == saved(never_saved)
}

test "readings after the save are lost, and their time is an outage" {
  var before = hourly(4, [30, 30, 30], base: 10)
  bytes = saved(before)
  before.record(4 * hour, 30)
  before.record(5 * hour, 30)
  expect before.has_reached(all_time, 10, 100)

  var log = CuringLog.restore(bytes)
  log.record(8 * hour, 30)
  expect log.degree_hours(all_time, 10) == exactly(80)
  expect log.degree_hours(Period { from: 3 * hour, to: 7 * hour }, 10) == exactly(0)
}

test "a log with no readings is restored, whatever comes after its save" {
  var buffer = List.filled(save_size(2) + 100, u8(7))
  CuringLog(2, 600).save(edit buffer)
  var log = CuringLog.restore(buffer)
  expect log.spans().list() == []
  log.record(600, 20)
  expect log.degree_hours(all_time, 0) == Bounds { lower: 3.33, upper: 3.34 }
}

test "the most extreme log is restored" {
  var extreme = CuringLog(1, 1 << 41, base: -1000)
  extreme.record((1 << 40) - 1, 1000)
  extreme.record(1 << 40, -1000)
  var log = restored(extreme)
  expect log.degree_hours(all_time, -1000)
    == Bounds { lower: 1_221_679_586_417.22, upper: 1_221_679_586_417.23 }
  expect log.record(each(all_time.from, 0, all_time.to), 20) fails OutOfOrder { .. }
}

test "no bytes, all 0 and all 255 are blank, and nothing else is" {
  expect CuringLog.restore([]) fails :blank
  byte = u8(each(0, 255))
  var bytes = List.filled(4096, byte)
  expect CuringLog.restore(bytes) fails :blank
  bytes[4095] = ~byte
  expect CuringLog.restore(bytes) fails :damaged
  expect "{RestoreError.blank}, {RestoreError.damaged}"
    == "no log has been saved, the saved log is damaged"
}

test "a save that's cut short is refused" {
  bytes = saved(hourly(each(3, 5), [18.5, 24, 31, 32]))
  expect CuringLog.restore(bytes[..0]) fails :blank
  for size in 1..bytes.size { expect CuringLog.restore(bytes[..size]) fails :damaged }
}

test "a save with any one byte changed is damaged, with or without bytes after it" {
  var bytes = saved(hourly(each(3, 5), [18.5, 24, 31, 32]))
  size = bytes.size
  bytes.grow_by(each(0, 20_000), 0)
  for at in 0..size {
    for change in 1..=255 {
      bytes[at] ^= u8(change)
      expect CuringLog.restore(bytes) fails :damaged
      bytes[at] ^= u8(change)
    }
  }
}

// The words of the header and of a span, in order.
type Header = mark | capacity | interval | lowest | highest | has_base | base | count
type Field = start | end | readings | recorded | low | high | sum | earned

fn in_header(word: Header) -> Int { 8 * Int(word) }

fn in_span(span: Int, field: Field) -> Int { 80 + 64 * span + 8 * Int(field) }

// Changes some words, and then makes both checks for damage right again.
fn forged(log: CuringLog, changes: [(Int, Int)]) -> List<u8> {
  var bytes = saved(log)
  for (at, word) in changes { bytes.store_le64(at, u64.wrap(word)) }
  bytes.store_le64(64, crc.crc32(0, bytes[80..]))
  bytes.store_le64(72, crc.crc32(0, bytes[..72]))
  bytes
}

fn is_refused(log: CuringLog, changes: [(Int, Int)]) -> Bool {
  _ = CuringLog.restore(forged(log, changes)) catch :damaged { return true }
  false
}

test "a save whose spans overlap or are out of order is damaged, though its checks are right" {
  log = hourly(3, [18.5, 24, 31, 32])
  expect not is_refused(log, [])

  (a, b) = each((0, 1), (0, 2), (1, 2))
  bytes = saved(log)
  swapped = Field.all.flat_map(field => [
    (in_span(a, field), Int.wrap(bytes.load_le64(in_span(b, field)))),
    (in_span(b, field), Int.wrap(bytes.load_le64(in_span(a, field)))),
  ])

  expect is_refused(log, swapped)
  expect is_refused(log, [(in_span(2, :start), 2 * hour - 1)])
}

test "a save with an unknown version, or a setting or a count that can't be, is damaged" {
  log = CuringLog(2, hour, probe)
  change = each(
    (in_header(:mark), 0x04_47_4f_4c_45_52_55_43),
    (in_header(:mark), 0x02_47_4f_4c_45_52_55_43),
    (in_header(:mark), 0x00_47_4f_4c_45_52_55_43),
    (in_header(:capacity), 0),
    (in_header(:capacity), 1 << 32),
    (in_header(:capacity), (1 << 58) + 2),
    (in_header(:interval), 0),
    (in_header(:interval), (1 << 41) + 1),
    (in_header(:lowest), 90_01),
    (in_header(:lowest), -1000_01),
    (in_header(:highest), 1000_01),
    (in_header(:has_base), 2),
    (in_header(:base), 1),
    (in_header(:count), -1),
    (in_header(:count), 1),
    (in_span(1, :earned), 1),
  )

  expect is_refused(log, [change])
  expect is_refused(log, [(in_header(:has_base), 1), (in_header(:base), 1000_01)])
}

test "a save whose spans outnumber its capacity is damaged, even if they're all there" {
  var bytes = saved(hourly(3, [10, 20, 30]))
  bytes.store_le64(in_header(:capacity), 2)
  bytes.store_le64(64, crc.crc32(0, bytes[80..save_size(each(2, 3))]))
  bytes.store_le64(72, crc.crc32(0, bytes[..72]))
  expect CuringLog.restore(bytes) fails :damaged
}

// Whether `limit` is taken for a word, and one step further is refused.
fn is_limit(log: CuringLog, at: Int, limit: Int, step: Int) -> Bool {
  not is_refused(log, [(at, limit)]) and is_refused(log, [(at, limit + step)])
}

test "a save whose spans leave its sensor's range is damaged" {
  expect is_limit(hourly(1, [30, -10]), in_header(:lowest), -10_00, step: 1)
  expect is_limit(hourly(1, [30, -10]), in_header(:highest), 30_00, step: -1)
}

test "a save with more recorded time than its readings can stand for is damaged" {
  log = hourly(1, [30, -10, 30])
  expect is_limit(log, in_header(:interval), hour, step: -1)
  expect is_limit(log, in_span(0, :readings), 3, step: -1)
  expect is_limit(log, in_span(0, :readings), 3 * hour, step: 1)
  expect is_limit(log, in_span(0, :end), 3 * hour, step: -1)

  // A lone reading has no gap, and only one temperature.
  expect is_refused(hourly(1, [30]), [(in_span(0, :end), hour + 1)])
  expect is_refused(hourly(1, [30, -10]), [
    (in_span(0, :readings), 1),
    (in_header(:interval), 9000),
  ])
}

test "a save is damaged unless it's version 1 and its spans fit the interval, or 2 and they don't" {
  log = hourly(3, [10, 20, 30])
  version = each(0..=3)
  mark = (in_header(:mark), 0x47_4f_4c_45_52_55_43 + (version << 56))
  expect is_refused(log, [mark]) == (version != 1)
  expect is_refused(log, [mark, (in_header(:interval), hour - 1)]) == (version != 2)
}

test "a version 3 save with a pour that can't be, or with anything after its header, is damaged" {
  expect is_limit(poured_at(0), in_header(:count), all_time.from + 1, step: -1)
  expect is_limit(poured_at(0), in_header(:count), all_time.to, step: 1)
  expect is_refused(poured_at(1), [(in_span(each(0, 47), :end), 1)])
}

test "a save with a sum that its span's low and high rule out is damaged" {
  log = hourly(1, [30, -10])
  expect is_limit(log, in_span(0, :sum), 30_00 - 10_00 * (2 * hour - 1), step: -1)
  expect is_limit(log, in_span(0, :sum), 30_00 * (2 * hour - 1) - 10_00, step: 1)
  expect is_refused(log, [(in_span(0, :sum), each(Int.min_value(), Int.max_value()))])
}

test "a save with earnings that their span's low and high rule out is damaged" {
  at = in_span(0, :earned)

  // It earns the most if it's all at the low or the high, and the least if each lasts a second.
  expect is_limit(hourly(1, [30, -10], base: 10), at, 20_00 * hour, step: 1)
  expect is_limit(hourly(1, [30, -10, -10], base: 10), at, 20_00, step: -1)
  expect is_limit(hourly(1, [30, 30, -10], base: 10), at, 20_00 * hour + 20_00, step: -1)

  // With the base outside the span's temperatures, or no base, there's only one answer.
  step = each(-1, 1)
  expect is_limit(hourly(1, [30, 20], base: 10), at, 30_00 * hour, step)
  expect is_limit(hourly(1, [30, 20], base: 30), at, 0, step)
  expect is_limit(hourly(1, [30, 20]), at, 0, step)
}

type WordOfThreeSpans = Int where 0 <= it < 34

test "a forged save is refused, or gives a log that works and saves the same bytes" (
  changes: List<(WordOfThreeSpans, Int, Bool)>,
  base: Temperature?,
) {
  original = hourly(3, [10, 11, 20, 22, 30, -5], base)
  words = saved(original)
  bytes = forged(original, changes.first_items(3).map(((word, number, is_relative)) => {
    (8 * word, if is_relative { Int.wrap(words.load_le64(8 * word)) +% number } else { number })
  }))

  var log = CuringLog.restore(bytes) catch :damaged { return }
  expect saved(log) == bytes
  for at in [7 * hour, 9 * hour, all_time.to] {
    log.record(at, 20) catch _ {}
    bounds = log.degree_hours(Period { from: 100, to: at - 100 }, log.base else 15)
    expect 0 <= bounds.lower <= bounds.upper
    expect restored(log).spans().list() == log.spans().list()
  }
}

fn steady(hours: Size) -> CuringLog {
  hourly(4, List.filled(hours, some(Temperature(30))), base: 10)
}

fn place_taken(first: [u8], second: [u8]) -> Place { CuringLog.restore_latest(first, second).1 }

test "a save that stops part-way leaves the one in the other place" {
  var first = saved(steady(2))
  (second, newest) = (saved(steady(3)), saved(steady(4)))
  written = each(0..=save_size(4))
  first[..written].copy_from(newest[..written])

  (log, place) = CuringLog.restore_latest(first, second)
  if first == newest {
    expect place == :first and log.degree_hours(all_time, 10) == exactly(80)
  } else {
    expect place == :second and log.degree_hours(all_time, 10) == exactly(60)
  }
}

test "of two saves with one interval, the later last reading wins, and otherwise the first place" {
  expect place_taken(saved(steady(3)), saved(steady(2))) == :first
  expect place_taken(saved(steady(2)), saved(steady(3))) == :second
  expect place_taken(saved(steady(3)), saved(steady(3))) == :first
  expect place_taken(saved(steady(0)), saved(steady(0))) == :first
  expect Place.first.other() == :second and Place.second.other() == :first
}

test "the save with the later last reading wins, whatever its settings and number of readings" {
  var sparse = CuringLog(1, 60)
  sparse.record(9 * hour, 20)
  (log, place) = CuringLog.restore_latest(saved(steady(8)), saved(sparse))
  expect place == :second and saved(log) == saved(sparse)
  expect place_taken(saved(sparse), saved(steady(9))) == :first
}

test "a change to a shorter interval is restored from either place, so an outage earns no more" {
  var before = hourly(48, [30], base: 10)
  longer = saved(before)
  before.set_interval(600)
  shorter = saved(before)

  (first, second) = each((longer, shorter), (shorter, longer))
  var (log, place) = CuringLog.restore_latest(first, second)
  log.record(2 * hour, 30)
  expect log.degree_hours(all_time, 10) == Bounds { lower: 23.33, upper: 23.34 }
  expect log.interval == 600 and (place == :first) == (first == shorter)
  expect place_taken(first, first) == :first
}

test "of two saves, a change to a longer interval is lost until there's been another reading" {
  var changed = steady(3)
  changed.set_interval(2 * hour)
  expect place_taken(saved(steady(3)), saved(changed)) == :first
  expect place_taken(saved(changed), saved(steady(3))) == :second

  changed.record(3 * hour + 1, 30)
  expect place_taken(saved(steady(3)), saved(changed)) == :second
  expect place_taken(saved(changed), saved(steady(3))) == :first
}

test "a save with no readings and no pour loses to any save that has a reading" {
  var early = CuringLog(4, hour)
  early.record(all_time.from + 1, 20)
  expect place_taken(saved(steady(0)), saved(early)) == :second
  expect place_taken(saved(early), saved(steady(0))) == :first
}

test "of two saves, one with no readings counts its pour as its last reading" {
  pour = each(3 * hour - 1, 3 * hour, 3 * hour + 1)
  (poured, read) = (saved(poured_at(pour)), saved(steady(3)))
  expect (place_taken(poured, read) == :first) == (pour >= 3 * hour)
  expect (place_taken(read, poured) == :second) == (pour > 3 * hour)
}

test "of two saves with no readings, the later pour wins, and then the shorter interval" {
  var shortened = poured_at(1000)
  shortened.set_interval(600)
  (loser, winner) = each((poured_at(1000), shortened), (shortened, poured_at(2000)))
  (first, second) = each((saved(loser), saved(winner)), (saved(winner), saved(loser)))

  (log, place) = CuringLog.restore_latest(first, second)
  expect saved(log) == saved(winner) and (place == :first) == (first == saved(winner))
}

test "the only sound save is taken, even if the other place has a later one that's forged" {
  sound = saved(steady(each(0, 1)))
  unsound = each(
    List<u8>(),
    List.filled(400, u8(255)),
    copy saved(steady(3))[..300],
    forged(steady(3), [(in_span(2, :earned), 0)]),
  )

  expect place_taken(sound, unsound) == :first and place_taken(unsound, sound) == :second
}

test "with no sound save, two places are blank only if both are" {
  blank = each(List<u8>(), List.filled(400, u8(0)), List.filled(400, u8(255)))
  damaged = copy saved(steady(3))[..300]
  expect CuringLog.restore_latest(blank, List.filled(400, u8(each(0, 255)))) fails :blank
  expect CuringLog.restore_latest(blank, damaged) fails :damaged
  expect CuringLog.restore_latest(damaged, blank) fails :damaged
  expect CuringLog.restore_latest(damaged, damaged) fails :damaged
}

test "a save starts where its oldest span does, or at its pour if it has no readings" {
  var late = poured_at(1000)
  late.record(10_000, 30)
  (log, start) = each((steady(9), 0), (late, 6400), (poured_at(1000), 1000))
  expect not save_starts_before(saved(log), start) and save_starts_before(saved(log), start + 1)
}

test "a save with no readings or pour starts before any pour, and unsound bytes before none" {
  expect save_starts_before(saved(steady(0)), all_time.from + 1)
  expect not save_starts_before(saved(steady(3))[..each(0, 300)], all_time.to)
}
