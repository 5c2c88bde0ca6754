// The bytes of a saved log: a header, and then room for each span, all in 8-byte words. README.md
// gives the layout.
//
// The header has a check of its own. Otherwise one changed byte in the capacity would change which
// bytes are checked, and could slip through.

import crc
import ./merging { is_in_order }
import ./span { Span, all_fit_interval }
import ./timeline { Timeline }
import ./units { Capacity, Degrees, Interval, Seconds, SensorRange, Temperature, Time, time_limit }

part proofs/saves

// A pour at the start of time is the same as none, and is saved as none.
internal type Pour = Time where it > -time_limit

// What a log was given at setup, but with the interval that's in force.
internal data Settings {
  capacity: Capacity,
  interval: Interval,
  range: SensorRange,
  base: Temperature?,
  pour: Pour?,  // It's none once there's been a reading, since it has no bearing on later ones.
}

// The letters CURELOG and then the version, as a word. In version 1 all of the spans fit the
// interval. In version 2 one doesn't, and it's otherwise the same. The spans decide which it is, so
// a log needn't remember its earlier intervals, and has only one save.
fn mark(settings: Settings, all_fit: Bool) -> Int {
  if settings.pour is not none { return pour_mark }
  if all_fit { 0x01_47_4f_4c_45_52_55_43 } else { 0x02_47_4f_4c_45_52_55_43 }
}

// Version 3 is a log that has a pour and no readings. The pour takes the place of its number of
// spans.
const pour_mark = 0x03_47_4f_4c_45_52_55_43

const spans_check_at = 64
const header_check_at = 72
const header_size = 80
const span_size = 64

internal fn size_for(capacity: Capacity) -> Size { header_size + capacity * span_size }

// The layout, as README.md gives it. The bytes begin with the save of these settings and spans.
internal spec fn is_save_of(bytes: [u8], settings: Settings, spans: [Span]) -> Bool {
  size = 80 + 64 * settings.capacity
  version_by_fit = if all_fit_interval(spans, settings.interval) { 1 } else { 2 }
  version = if settings.pour is none { version_by_fit } else { 3 }
  size <= bytes.size
    and spans.size <= settings.capacity
    and word(bytes, 0) == 0x47_4f_4c_45_52_55_43 + version * (1 << 56)
    and has_settings(bytes, settings)
    and spans.size == (if settings.pour is none { word(bytes, 56) } else { 0 })
    and word(bytes, 64) == crc.crc32_of(0, bytes[80..size])
    and word(bytes, 72) == crc.crc32_of(0, bytes[..72])
    and has_spans(bytes, spans)
    and every at in 80 + 64 * spans.size..size { bytes[at] == 0 }
}

spec fn has_settings(bytes: [u8], settings: Settings) -> Bool {
  word(bytes, 8) == settings.capacity
    and word(bytes, 16) == settings.interval
    and word(bytes, 24) == settings.range.lowest.units
    and word(bytes, 32) == settings.range.highest.units
    and if settings.base is some(base) {
      word(bytes, 40) == 1 and word(bytes, 48) == base.units
    } else {
      word(bytes, 40) == 0 and word(bytes, 48) == 0
    }
    and (settings.pour is not none) == (word(bytes, 0) == 0x47_4f_4c_45_52_55_43 + 3 * (1 << 56))
    and if settings.pour is some(pour) { word(bytes, 56) == pour }
}

spec fn has_spans(bytes: [u8], spans: [Span]) -> Bool {
  every i, span in spans { has_span(bytes, 80 + 64 * i, span) }
}

spec fn has_span(bytes: [u8], at: Int, span: Span) -> Bool {
  word(bytes, at) == span.start
    and word(bytes, at + 8) == span.end
    and word(bytes, at + 16) == span.readings
    and word(bytes, at + 24) == span.recorded
    and word(bytes, at + 32) == span.low.units
    and word(bytes, at + 40) == span.high.units
    and word(bytes, at + 48) == span.sum
    and word(bytes, at + 56) == span.earned
}

spec fn word(bytes: [u8], at: Int) -> Int {
  if 0 <= at <= bytes.size - 8 { Int.wrap(bytes.load_le64(at)) } else { 0 }
}

// A log with these settings could have these spans.
internal spec fn are_possible(spans: [Span], settings: Settings) -> Bool {
  is_in_order(spans) and every span in spans { span.is_possible(settings.range, settings.base) }
}

internal fn write(edit buffer: [u8], settings: Settings, timeline: Timeline) {
  require buffer.size >= size_for(settings.capacity) and timeline.capacity() == settings.capacity
  proved require settings.pour is none or timeline.spans.size == 0
  claim is_save_of(buffer, settings, timeline.spans)
  claim is_same_outside(buffer, old buffer, 0, size_for(settings.capacity))

  size = size_for(settings.capacity)
  var count = 0, all_fit = true
  for span in timeline.in_order() {
    invariant 0 <= count <= timeline.spans.size and _rest.remaining() == timeline.spans[count..]
    invariant all_fit == all_fit_interval(timeline.spans[..count], settings.interval)

    // The spans so far are in place, and storing the next doesn't disturb them.
    invariant has_spans(buffer, timeline.spans[..count])

    spec before = buffer
    store_span(edit buffer, header_size + count * span_size, span)
    proof spans_stay(buffer, before, timeline.spans[..count])
    if not span.fits_interval(settings.interval) { all_fit = false }
    count += 1
  }

  // Nothing of what the buffer held is left in the save.
  spec with_spans = buffer
  buffer[header_size + count * span_size..size].fill(0)
  spans_check = crc.crc32(0, buffer[header_size..size])
  spec body = buffer[header_size..size]
  store_header(edit buffer, mark(settings, all_fit), settings, count, spans_check)
  prove buffer[header_size..size] == body
  proof spans_stay(buffer, with_spans, timeline.spans)
}

fn store_header(
  edit bytes: [u8],
  first_word: Int,
  settings: Settings,
  count: Int,
  spans_check: u32,
) {
  require header_size <= bytes.size
  proved require (first_word == pour_mark) == (settings.pour is not none)
  claim word(bytes, 0) == first_word and has_settings(bytes, settings)
  claim if settings.pour is none { word(bytes, 56) == count }
  claim word(bytes, 64) == spans_check and word(bytes, 72) == crc.crc32_of(0, bytes[..72])
  claim is_same_outside(bytes, old bytes, 0, header_size)

  store(edit bytes, 0, first_word)
  store(edit bytes, 8, settings.capacity)
  store(edit bytes, 16, settings.interval)
  store(edit bytes, 24, settings.range.lowest.units)
  store(edit bytes, 32, settings.range.highest.units)
  store(edit bytes, 40, Int(settings.base is not none))
  store(edit bytes, 48, settings.base?.units else 0)
  store(edit bytes, 56, settings.pour else count)
  store(edit bytes, spans_check_at, spans_check)
  store(edit bytes, header_check_at, crc.crc32(0, bytes[..header_check_at]))
}

fn store_span(edit bytes: [u8], at: Size, span: Span) {
  require at + span_size <= bytes.size
  claim has_span(bytes, at, span) and is_same_outside(bytes, old bytes, at, at + span_size)

  store(edit bytes, at, span.start)
  store(edit bytes, at + 8, span.end)
  store(edit bytes, at + 16, span.readings)
  store(edit bytes, at + 24, span.recorded)
  store(edit bytes, at + 32, span.low.units)
  store(edit bytes, at + 40, span.high.units)
  store(edit bytes, at + 48, span.sum)
  store(edit bytes, at + 56, span.earned)
}

fn store(edit bytes: [u8], at: Size, number: Int) {
  require at + 8 <= bytes.size
  claim word(bytes, at) == number and is_same_outside(bytes, old bytes, at, at + 8)
  claim every other: Int {
    if other + 8 <= at or at + 8 <= other { word(bytes, other) == word(old bytes, other) }
  }

  bytes.store_le64(at, u64.wrap(number))
}

// As new or erased memory is.
internal fn is_blank(bytes: [u8]) -> Bool {
  claim never allocates

  bytes.all(byte => byte == 0) or bytes.all(byte => byte == 255)
}

// A save that has passed every check.
internal type SoundSave {
  bytes: [u8],
  count: Size,
  internal readonly settings: Settings,
  internal readonly latest: Time,  // The end of its last span, or its pour, or the start of time.
  internal readonly spans: ProofOnly<List<Span>>,
}
  claim is_save_of(@bytes, @settings, @spans) and are_possible(@spans, @settings)
  claim @count == @spans.size
    and @latest == (@spans.last()?.end else @settings.pour else -time_limit)

// Checks the save at the start of `bytes`. All of it is checked before anything is allocated.
internal fn SoundSave.of(bytes: [u8]) -> SoundSave? {
  claim if result is some(save) { is_save_of(bytes, save.settings, save.spans) }
  claim every settings: Settings {
    every spans: [Span] {
      if is_save_of(bytes, settings, spans) and are_possible(spans, settings) {
        result is some(save) and save.settings == settings and save.spans == spans
      }
    }
  }

  claim never allocates

  if bytes.size < header_size { return none }
  if load(bytes, header_check_at) != crc.crc32(0, bytes[..header_check_at]) { return none }
  found = try load_settings(bytes)
  count = if found.pour is none { load(bytes, 56) } else { 0 }
  size = size_for(found.capacity)
  if bytes.size < size or not 0 <= count <= found.capacity { return none }
  if load(bytes, spans_check_at) != crc.crc32(0, bytes[header_size..size]) { return none }
  if bytes[header_size + count * span_size..size].any(byte => byte != 0) { return none }

  var latest: Time = found.pour else -time_limit, all_fit = true
  spec var seen = List<Span>()
  for i in 0..count {
    invariant seen.size == i and has_spans(bytes, seen) and are_possible(seen, found)
    invariant latest == (seen.last()?.end else found.pour else -time_limit)
    invariant all_fit == all_fit_interval(seen, found.interval)

    span = try load_span(bytes, header_size + i * span_size)
    if span.start < latest or not span.suits(found.range, found.base) { return none }
    if not span.fits_interval(found.interval) { all_fit = false }
    latest = span.end
    spec seen = seen + [span]
  }

  if load(bytes, 0) != mark(found, all_fit) { return none }
  SoundSave { bytes, count, settings: found, latest, spans: proof_only(seen) }
}

// The earliest time that the saved log credits, or ever could.
internal fn SoundSave.start(self) -> Time {
  claim result == (@spans.first()?.start else @latest)

  if @count == 0 { return @latest }
  prove has_span(@bytes, header_size, @spans[0])
  Time.of(load(@bytes, header_size)) else panic("it was checked")
}

// The heap and the links aren't saved, since adding the spans in order makes them again.
internal fn SoundSave.timeline(self) -> Timeline {
  claim result.spans == @spans and result.capacity() == @settings.capacity

  var timeline = Timeline.new(@settings.capacity)
  for i in 0..@count {
    invariant timeline.spans == @spans[..i] and timeline.capacity() == @settings.capacity

    prove has_span(@bytes, header_size + i * span_size, @spans[i])
    timeline.add(load_span(@bytes, header_size + i * span_size) else panic("it was checked"))
  }

  timeline
}

fn load_settings(bytes: [u8]) -> Settings? {
  require header_size <= bytes.size
  claim if result is some(found) { has_settings(bytes, found) }
  claim every settings: Settings {
    if has_settings(bytes, settings) { result == settings }
  }

  base: Temperature? = match (load(bytes, 40), load(bytes, 48)) {
    (0, 0) => none
    (1, _) => try load_temperature(bytes, 48)
    else => return none
  }

  Settings {
    capacity: try Capacity.of(load(bytes, 8)),
    interval: try Interval.of(load(bytes, 16)),
    range: try SensorRange.of(try load_temperature(bytes, 24), try load_temperature(bytes, 32)),
    base,
    pour: if load(bytes, 0) == pour_mark { try Pour.of(load(bytes, 56)) } else { none },
  }
}

fn load_span(bytes: [u8], at: Size) -> Span? {
  require at + span_size <= bytes.size
  claim if result is some(found) { has_span(bytes, at, found) }
  claim every span: Span {
    if has_span(bytes, at, span) { result == span }
  }

  Span.checked(
    start: try Time.of(load(bytes, at)),
    end: try Time.of(load(bytes, at + 8)),
    readings: try Seconds.of(load(bytes, at + 16)),
    recorded: try Seconds.of(load(bytes, at + 24)),
    low: try load_temperature(bytes, at + 32),
    high: try load_temperature(bytes, at + 40),
    sum: load(bytes, at + 48),
    earned: load(bytes, at + 56),
  )
}

fn load_temperature(bytes: [u8], at: Size) -> Temperature? {
  require at + 8 <= bytes.size

  Temperature.of(Degrees.units(load(bytes, at)))
}

fn load(bytes: [u8], at: Size) -> Int {
  require at + 8 <= bytes.size

  Int.wrap(bytes.load_le64(at))
}
