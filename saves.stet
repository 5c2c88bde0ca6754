// The bytes of a saved log: a header, and then room for each span, all in 8-byte words. README.md
// gives the layout.
//
// The header has a check of its own. Otherwise one changed byte in the capacity would change which
// bytes are checked, and could slip through.

import crc
import ./merging { is_in_order }
import ./span { Span, all_fit_interval }
import ./timeline { Timeline }
import ./units { Capacity, Degrees, Interval, Seconds, SensorRange, Temperature, Time, time_limit }

part proofs/saves

// What a log was given at setup and still goes by, with the interval that's now in force.
internal data Settings {
  capacity: Capacity,
  interval: Interval,
  range: SensorRange,
  base: Temperature?,
}

// Where each word of the header is.
const mark_at = 0
const capacity_at = 8
const interval_at = 16
const lowest_at = 24
const highest_at = 32
const has_base_at = 40
const base_at = 48
const contents_at = 56
const spans_check_at = 64
const header_check_at = 72

const header_size = 80
const span_size = 64

internal fn size_for(capacity: Capacity) -> Size { header_size + capacity * span_size }

// What a save has besides its settings. This decides its version, and what the word at
// `contents_at` is. A log's spans say whether they fit its interval, so it needn't remember its
// earlier intervals, and has only one save.
type Contents = spans(count: Int, all_fit: Bool) | pour(Time)

// Until a log's first reading, `latest` is its pour, or the start of time if it has none. After
// that the pour has no bearing, and `latest` is the end of the last span.
fn Contents.of(count: Int, all_fit: Bool, latest: Time) -> Contents {
  if count == 0 and latest > -time_limit { :pour(latest) } else { :spans(count, all_fit) }
}

// The first word of each version, which is the letters CURELOG and then its number.
const version_1 = 0x01_47_4f_4c_45_52_55_43
const version_2 = 0x02_47_4f_4c_45_52_55_43
const version_3 = 0x03_47_4f_4c_45_52_55_43

// The words at `mark_at` and `contents_at`.
fn Contents.words(self) -> (Int, Int) {
  match self {
    :spans(count, true) => (version_1, count)
    :spans(count, false) => (version_2, count)
    :pour(pour) => (version_3, pour)
  }
}

fn Contents.from_words(mark: Int, number: Int) -> Contents? {
  claim every contents: Contents { (result == contents) == (contents.words() == (mark, number)) }

  match mark {
    saves.version_1 => :spans(number, true)
    saves.version_2 => :spans(number, false)
    saves.version_3 => :pour(try Time.of(number))
    else => none
  }
}

// All that a save keeps of a log.
internal spec data State { settings: Settings, latest: Time, spans: [Span] }

// The layout, as README.md gives it. The bytes begin with the save of this state. Its numbers are
// written out, and aren't the code's constants, so that a slip in one of those can't hide.
internal spec fn is_save_of(bytes: [u8], state: State) -> Bool {
  size = 80 + 64 * state.settings.capacity
  size <= bytes.size
    and state.spans.size <= state.settings.capacity
    and has_contents(bytes, state)
    and has_settings(bytes, state.settings)
    and word(bytes, 64) == crc.crc32_of(0, bytes[80..size])
    and word(bytes, 72) == crc.crc32_of(0, bytes[..72])
    and has_spans(bytes, state.spans)
    and every at in 80 + 64 * state.spans.size..size { bytes[at] == 0 }
}

spec fn has_contents(bytes: [u8], state: State) -> Bool {
  if state.spans.size == 0 and state.latest > -time_limit {
    has_version(bytes, 3) and word(bytes, 56) == state.latest
  } else {
    version = if all_fit_interval(state.spans, state.settings.interval) { 1 } else { 2 }
    has_version(bytes, version) and word(bytes, 56) == state.spans.size
  }
}

spec fn has_version(bytes: [u8], version: Int) -> Bool {
  word(bytes, 0) == 0x47_4f_4c_45_52_55_43 + version * (1 << 56)
}

spec fn has_settings(bytes: [u8], settings: Settings) -> Bool {
  word(bytes, 8) == settings.capacity
    and word(bytes, 16) == settings.interval
    and word(bytes, 24) == settings.range.lowest.units
    and word(bytes, 32) == settings.range.highest.units
    and if settings.base is some(base) {
      word(bytes, 40) == 1 and word(bytes, 48) == base.units
    } else {
      word(bytes, 40) == 0 and word(bytes, 48) == 0
    }
}

spec fn has_spans(bytes: [u8], spans: [Span]) -> Bool {
  every i, span in spans { has_span(bytes, 80 + 64 * i, span) }
}

spec fn has_span(bytes: [u8], at: Int, span: Span) -> Bool {
  word(bytes, at) == span.start
    and word(bytes, at + 8) == span.end
    and word(bytes, at + 16) == span.readings
    and word(bytes, at + 24) == span.recorded
    and word(bytes, at + 32) == span.low.units
    and word(bytes, at + 40) == span.high.units
    and word(bytes, at + 48) == span.sum
    and word(bytes, at + 56) == span.earned
}

spec fn word(bytes: [u8], at: Int) -> Int {
  if 0 <= at <= bytes.size - 8 { Int.wrap(bytes.load_le64(at)) } else { 0 }
}

// A log could be in this state.
internal spec fn State.is_possible(self) -> Bool {
  is_in_order(@spans)
    and (every span in @spans { span.is_possible(@settings.range, @settings.base) })
    and if @spans.last() is some(last) { @latest == last.end }
}

internal fn write(edit buffer: [u8], settings: Settings, latest: Time, timeline: Timeline) {
  require buffer.size >= size_for(settings.capacity) and timeline.capacity() == settings.capacity
  claim is_save_of(buffer, State { settings, latest, spans: timeline.spans })
  claim is_same_outside(buffer, old buffer, 0, size_for(settings.capacity))

  size = size_for(settings.capacity)
  var count = 0, all_fit = true
  for span in timeline.in_order() {
    invariant 0 <= count <= timeline.spans.size and _rest.remaining() == timeline.spans[count..]
    invariant all_fit == all_fit_interval(timeline.spans[..count], settings.interval)

    // The spans so far are in place, and storing the next doesn't disturb them.
    invariant has_spans(buffer, timeline.spans[..count])

    spec before = buffer
    store_span(edit buffer, header_size + count * span_size, span)
    proof spans_stay(buffer, before, timeline.spans[..count])
    if not span.fits_interval(settings.interval) { all_fit = false }
    count += 1
  }

  // Nothing of what the buffer held is left in the save.
  spec with_spans = buffer
  buffer[header_size + count * span_size..size].fill(0)
  spans_check = crc.crc32(0, buffer[header_size..size])
  spec body = buffer[header_size..size]
  store_header(edit buffer, settings, Contents.of(count, all_fit, latest), spans_check)
  prove buffer[header_size..size] == body
  proof spans_stay(buffer, with_spans, timeline.spans)
}

fn store_header(edit bytes: [u8], settings: Settings, contents: Contents, spans_check: u32) {
  require header_size <= bytes.size
  claim (word(bytes, 0), word(bytes, 56)) == contents.words() and has_settings(bytes, settings)
  claim word(bytes, 64) == spans_check and word(bytes, 72) == crc.crc32_of(0, bytes[..72])
  claim is_same_outside(bytes, old bytes, 0, header_size)

  (mark, number) = contents.words()
  store(edit bytes, mark_at, mark)
  store(edit bytes, capacity_at, settings.capacity)
  store(edit bytes, interval_at, settings.interval)
  store(edit bytes, lowest_at, settings.range.lowest.units)
  store(edit bytes, highest_at, settings.range.highest.units)
  store(edit bytes, has_base_at, Int(settings.base is not none))
  store(edit bytes, base_at, settings.base?.units else 0)
  store(edit bytes, contents_at, number)
  store(edit bytes, spans_check_at, spans_check)
  store(edit bytes, header_check_at, crc.crc32(0, bytes[..header_check_at]))
}

fn store_span(edit bytes: [u8], at: Size, span: Span) {
  require at + span_size <= bytes.size
  claim has_span(bytes, at, span) and is_same_outside(bytes, old bytes, at, at + span_size)

  store(edit bytes, at, span.start)
  store(edit bytes, at + 8, span.end)
  store(edit bytes, at + 16, span.readings)
  store(edit bytes, at + 24, span.recorded)
  store(edit bytes, at + 32, span.low.units)
  store(edit bytes, at + 40, span.high.units)
  store(edit bytes, at + 48, span.sum)
  store(edit bytes, at + 56, span.earned)
}

fn store(edit bytes: [u8], at: Size, number: Int) {
  require at + 8 <= bytes.size
  claim word(bytes, at) == number and is_same_outside(bytes, old bytes, at, at + 8)
  claim every other: Int {
    if other + 8 <= at or at + 8 <= other { word(bytes, other) == word(old bytes, other) }
  }

  bytes.store_le64(at, u64.wrap(number))
}

// As new or erased memory is.
internal fn is_blank(bytes: [u8]) -> Bool {
  claim never allocates

  bytes.all(byte => byte == 0) or bytes.all(byte => byte == 255)
}

// A save that has passed every check.
internal type SoundSave {
  bytes: [u8],
  count: Size,
  internal readonly settings: Settings,
  internal readonly latest: Time,  // The end of its last span, or its pour, or the start of time.
  internal readonly spans: ProofOnly<List<Span>>,
}
  claim @count == @spans.size
  claim is_save_of(@bytes, @state()) and @state().is_possible()

internal spec fn SoundSave.state(self) -> State {
  State { settings: @settings, latest: @latest, spans: @spans }
}

// Checks the save at the start of `bytes`. All of it is checked before anything is allocated.
internal fn SoundSave.of(bytes: [u8]) -> SoundSave? {
  claim if result is some(save) { is_save_of(bytes, save.state()) }
  claim every state: State {
    if is_save_of(bytes, state) and state.is_possible() {
      result is some(save) and save.state() == state
    }
  }

  claim never allocates

  if bytes.size < header_size { return none }
  if load(bytes, header_check_at) != crc.crc32(0, bytes[..header_check_at]) { return none }
  settings = try load_settings(bytes)
  contents = try Contents.from_words(load(bytes, mark_at), load(bytes, contents_at))
  (count, start): (Int, Time) = match contents {
    :spans(number, _) => (number, -time_limit)
    :pour(pour) => (0, pour)
  }

  size = size_for(settings.capacity)
  if bytes.size < size or not 0 <= count <= settings.capacity { return none }
  if load(bytes, spans_check_at) != crc.crc32(0, bytes[header_size..size]) { return none }
  if bytes[header_size + count * span_size..size].any(byte => byte != 0) { return none }

  var latest = start, all_fit = true
  spec var seen = List<Span>()
  for i in 0..count {
    invariant seen.size == i and has_spans(bytes, seen)
    invariant State { settings, latest, spans: seen }.is_possible()
    invariant latest == (seen.last()?.end else start)
    invariant all_fit == all_fit_interval(seen, settings.interval)

    span = try load_span(bytes, header_size + i * span_size)
    if span.start < latest or not span.suits(settings.range, settings.base) { return none }
    if not span.fits_interval(settings.interval) { all_fit = false }
    latest = span.end
    spec seen = seen + [span]
  }

  // The header has to be the one that this log would be saved with.
  if contents != Contents.of(count, all_fit, latest) { return none }
  SoundSave { bytes, count, settings, latest, spans: proof_only(seen) }
}

// The earliest time that the saved log credits, or ever could.
internal fn SoundSave.start(self) -> Time {
  claim result == (@spans.first()?.start else @latest)

  if @count == 0 { return @latest }
  prove has_span(@bytes, header_size, @spans[0])
  Time.of(load(@bytes, header_size)) else panic("it was checked")
}

// The heap and the links aren't saved, since adding the spans in order makes them again.
internal fn SoundSave.timeline(self) -> Timeline {
  claim result.spans == @spans and result.capacity() == @settings.capacity

  var timeline = Timeline.new(@settings.capacity)
  for i in 0..@count {
    invariant timeline.spans == @spans[..i] and timeline.capacity() == @settings.capacity

    prove has_span(@bytes, header_size + i * span_size, @spans[i])
    timeline.add(load_span(@bytes, header_size + i * span_size) else panic("it was checked"))
  }

  timeline
}

fn load_settings(bytes: [u8]) -> Settings? {
  require header_size <= bytes.size
  claim if result is some(found) { has_settings(bytes, found) }
  claim every settings: Settings {
    if has_settings(bytes, settings) { result == settings }
  }

  base: Temperature? = match (load(bytes, has_base_at), load(bytes, base_at)) {
    (0, 0) => none
    (1, _) => try load_temperature(bytes, base_at)
    else => return none
  }

  lowest = try load_temperature(bytes, lowest_at)
  highest = try load_temperature(bytes, highest_at)
  Settings {
    capacity: try Capacity.of(load(bytes, capacity_at)),
    interval: try Interval.of(load(bytes, interval_at)),
    range: try SensorRange.of(lowest, highest),
    base,
  }
}

fn load_span(bytes: [u8], at: Size) -> Span? {
  require at + span_size <= bytes.size
  claim if result is some(found) { has_span(bytes, at, found) }
  claim every span: Span {
    if has_span(bytes, at, span) { result == span }
  }

  Span.checked(
    start: try Time.of(load(bytes, at)),
    end: try Time.of(load(bytes, at + 8)),
    readings: try Seconds.of(load(bytes, at + 16)),
    recorded: try Seconds.of(load(bytes, at + 24)),
    low: try load_temperature(bytes, at + 32),
    high: try load_temperature(bytes, at + 40),
    sum: load(bytes, at + 48),
    earned: load(bytes, at + 56),
  )
}

fn load_temperature(bytes: [u8], at: Size) -> Temperature? {
  require at + 8 <= bytes.size

  Temperature.of(Degrees.units(load(bytes, at)))
}

fn load(bytes: [u8], at: Size) -> Int {
  require at + 8 <= bytes.size

  Int.wrap(bytes.load_le64(at))
}
