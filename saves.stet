// The bytes of a saved log: a header, and then room for each span, all in 8-byte words. README.md
// gives the layout.
//
// The header has a check of its own. Otherwise one changed byte in the capacity would change which
// bytes are checked, and could slip through.

import crc
import ./span { Span }
import ./timeline { Timeline }
import ./units { Capacity, Degrees, Interval, Seconds, SensorRange, Temperature, Time, time_limit }

// What a log was given at setup.
internal data Settings {
  capacity: Capacity,
  interval: Interval,
  range: SensorRange,
  base: Temperature?,
}

// The letters CURELOG and then the version, which is 1, as a word.
const mark = 0x01_47_4f_4c_45_52_55_43

const spans_check_at = 64
const header_check_at = 72
const header_size = 80
const span_size = 64

internal fn size_for(capacity: Capacity) -> Size { header_size + capacity * span_size }

internal fn write(edit save: [u8], settings: Settings, timeline: Timeline) {
  require save.size == size_for(settings.capacity) and timeline.capacity() == settings.capacity

  var count = 0
  for span in timeline.in_order() {
    store_span(edit save, header_size + count * span_size, span)
    count += 1
  }

  // Nothing of what the buffer held is left in the save.
  save[header_size + count * span_size..].fill(0)
  store_header(edit save, settings, count)
  store(edit save, spans_check_at, crc.crc32(0, save[header_size..]))
  store(edit save, header_check_at, crc.crc32(0, save[..header_check_at]))
}

fn store_header(edit save: [u8], settings: Settings, count: Int) {
  require header_size <= save.size

  store(edit save, 0, mark)
  store(edit save, 8, settings.capacity)
  store(edit save, 16, settings.interval)
  store(edit save, 24, settings.range.lowest.units)
  store(edit save, 32, settings.range.highest.units)
  store(edit save, 40, Int(settings.base is not none))
  store(edit save, 48, settings.base?.units else 0)
  store(edit save, 56, count)
}

fn store_span(edit save: [u8], at: Size, span: Span) {
  require at + span_size <= save.size

  store(edit save, at, span.start)
  store(edit save, at + 8, span.end)
  store(edit save, at + 16, span.readings)
  store(edit save, at + 24, span.recorded)
  store(edit save, at + 32, span.low.units)
  store(edit save, at + 40, span.high.units)
  store(edit save, at + 48, span.sum)
  store(edit save, at + 56, span.earned)
}

fn store(edit save: [u8], at: Size, word: Int) {
  require at + 8 <= save.size

  save.store_le64(at, u64.wrap(word))
}

// As new or erased memory is.
internal fn is_blank(bytes: [u8]) -> Bool {
  bytes.all(byte => byte == 0) or bytes.all(byte => byte == 255)
}

// A save that has passed every check.
internal type SoundSave {
  bytes: [u8],
  count: Size,
  internal readonly settings: Settings,
  internal readonly latest: Time,  // The end of its last span, or the start of time if it has none.
}

// Checks the save at the start of `bytes`. All of it is checked before anything is allocated.
internal fn SoundSave.of(bytes: [u8]) -> SoundSave? {
  claim never allocates

  if bytes.size < header_size or load(bytes, 0) != mark { return none }
  if load(bytes, header_check_at) != crc.crc32(0, bytes[..header_check_at]) { return none }
  settings = try load_settings(bytes)
  count = load(bytes, 56)
  size = size_for(settings.capacity)
  if bytes.size < size or not 0 <= count <= settings.capacity { return none }
  if load(bytes, spans_check_at) != crc.crc32(0, bytes[header_size..size]) { return none }
  if bytes[header_size + count * span_size..size].any(byte => byte != 0) { return none }

  var latest: Time = -time_limit
  for i in 0..count {
    span = try load_span(bytes, header_size + i * span_size)
    if span.start < latest { return none }
    if not span.suits(settings.interval, settings.range, settings.base) { return none }
    latest = span.end
  }

  SoundSave { bytes, count, settings, latest }
}

// The heap and the links aren't saved, since adding the spans in order makes them again.
internal fn SoundSave.timeline(self) -> Timeline {
  var timeline = Timeline.new(@settings.capacity)
  for i in 0..@count {
    timeline.add(load_span(@bytes, header_size + i * span_size) else panic("it was checked"))
  }

  timeline
}

fn load_settings(bytes: [u8]) -> Settings? {
  require header_size <= bytes.size

  base: Temperature? = match (load(bytes, 40), load(bytes, 48)) {
    (0, 0) => none
    (1, _) => try load_temperature(bytes, 48)
    else => return none
  }

  Settings {
    capacity: try Capacity.of(load(bytes, 8)),
    interval: try Interval.of(load(bytes, 16)),
    range: try SensorRange.of(try load_temperature(bytes, 24), try load_temperature(bytes, 32)),
    base,
  }
}

fn load_span(bytes: [u8], at: Size) -> Span? {
  require at + span_size <= bytes.size

  Span.checked(
    start: try Time.of(load(bytes, at)),
    end: try Time.of(load(bytes, at + 8)),
    readings: try Seconds.of(load(bytes, at + 16)),
    recorded: try Seconds.of(load(bytes, at + 24)),
    low: try load_temperature(bytes, at + 32),
    high: try load_temperature(bytes, at + 40),
    sum: load(bytes, at + 48),
    earned: load(bytes, at + 56),
  )
}

fn load_temperature(bytes: [u8], at: Size) -> Temperature? {
  require at + 8 <= bytes.size

  Temperature.of(Degrees.units(load(bytes, at)))
}

fn load(bytes: [u8], at: Size) -> Int {
  require at + 8 <= bytes.size

  Int.wrap(bytes.load_le64(at))
}
