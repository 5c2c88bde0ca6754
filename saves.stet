// The bytes of a saved log: a header, and then room for each span, all in 8-byte words. README.md
// gives the layout.
//
// The header has a check of its own. Otherwise one changed byte in the capacity would change which
// bytes are checked, and could slip through.

import crc
import ./span { Span }
import ./timeline { Timeline }
import ./units { Capacity, Interval, SensorRange, Temperature }

// What a log was given at setup.
internal data Settings {
  capacity: Capacity,
  interval: Interval,
  range: SensorRange,
  base: Temperature?,
}

// The letters CURELOG and then the version, which is 1, as a word.
const mark = 0x01_47_4f_4c_45_52_55_43

const spans_check_at = 64
const header_check_at = 72
const header_size = 80
const span_size = 64

internal fn size_for(capacity: Capacity) -> Size { header_size + capacity * span_size }

internal fn write(edit save: [u8], settings: Settings, timeline: Timeline) {
  require save.size == size_for(settings.capacity) and timeline.capacity() == settings.capacity

  var count = 0
  for span in timeline.in_order() {
    store_span(edit save, header_size + count * span_size, span)
    count += 1
  }

  // Nothing of what the buffer held is left in the save.
  save[header_size + count * span_size..].fill(0)
  store_header(edit save, settings, count)
  store(edit save, spans_check_at, crc.crc32(0, save[header_size..]))
  store(edit save, header_check_at, crc.crc32(0, save[..header_check_at]))
}

fn store_header(edit save: [u8], settings: Settings, count: Int) {
  require header_size <= save.size

  store(edit save, 0, mark)
  store(edit save, 8, settings.capacity)
  store(edit save, 16, settings.interval)
  store(edit save, 24, settings.range.lowest.units)
  store(edit save, 32, settings.range.highest.units)
  store(edit save, 40, Int(settings.base is not none))
  store(edit save, 48, settings.base?.units else 0)
  store(edit save, 56, count)
}

fn store_span(edit save: [u8], at: Size, span: Span) {
  require at + span_size <= save.size

  store(edit save, at, span.start)
  store(edit save, at + 8, span.end)
  store(edit save, at + 16, span.readings)
  store(edit save, at + 24, span.recorded)
  store(edit save, at + 32, span.low.units)
  store(edit save, at + 40, span.high.units)
  store(edit save, at + 48, span.sum)
  store(edit save, at + 56, span.earned)
}

fn store(edit save: [u8], at: Size, word: Int) {
  require at + 8 <= save.size

  save.store_le64(at, u64.wrap(word))
}
