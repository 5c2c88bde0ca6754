// Why a save gives back what was put in it, and why one changed byte always shows.

part of saves

spec fn is_same_outside(after: [u8], before: [u8], from: Int, to: Int) -> Bool {
  after.size == before.size
    and every at in 0..after.size { from <= at < to or after[at] == before[at] }
}

proof fn word_stays(after: [u8], before: [u8], at: Int) {
  require 0 <= at, at + 8 <= after.size, at + 8 <= before.size
  require every k in at..at + 8 { after[k] == before[k] }
  claim word(after, at) == word(before, at)
}

proof fn spans_stay(after: [u8], before: [u8], spans: [Span]) {
  require has_spans(before, spans), 80 + 64 * spans.size <= after.size == before.size
  require every at in 80..80 + 64 * spans.size { after[at] == before[at] }
  claim has_spans(after, spans)
}

proof fn word_fixes_bytes(a: [u8], b: [u8], at: Int) {
  require 0 <= at, at + 8 <= a.size, at + 8 <= b.size, word(a, at) == word(b, at)
  claim every k in at..at + 8 { a[k] == b[k] }
}

proof fn words_fix_bytes(a: [u8], b: [u8], from: Int, words: Int) {
  require 0 <= from, 0 <= words, from + 8 * words <= min(a.size, b.size)
  require every i in 0..words { word(a, from + 8 * i) == word(b, from + 8 * i) }
  claim every k in from..from + 8 * words { a[k] == b[k] }

  if words > 0 {
    words_fix_bytes(a, b, from, words - 1)
    word_fixes_bytes(a, b, from + 8 * (words - 1))
  }
}

proof fn spans_fix_bytes(a: [u8], b: [u8], spans: [Span]) {
  require has_spans(a, spans), has_spans(b, spans), 80 + 64 * spans.size <= min(a.size, b.size)
  claim every k in 80..80 + 64 * spans.size { a[k] == b[k] }

  if spans.size > 0 {
    spans_fix_bytes(a, b, spans[..spans.size - 1])
    words_fix_bytes(a, b, 80 + 64 * (spans.size - 1), 8)
  }
}

// The layout leaves no byte open.
internal proof fn layout_fixes_bytes(a: [u8], b: [u8], state: State) {
  require is_save_of(a, state), is_save_of(b, state)
  claim a[..size_for(state.settings.capacity)] == b[..size_for(state.settings.capacity)]

  spans_fix_bytes(a, b, state.spans)
  words_fix_bytes(a, b, 0, 9)
  word_fixes_bytes(a, b, 72)
}

internal proof fn change_shows(bytes: [u8], state: State, at: Int, byte: u8, other: State) {
  require is_save_of(bytes, state), 0 <= at < size_for(state.settings.capacity), byte != bytes[at]
  claim not is_save_of(bytes.with_item_at(at, byte), other)

  changed = bytes.with_item_at(at, byte)
  size = size_for(state.settings.capacity)

  // The header's check covers a change before it, and the spans' check one after the header. A
  // change to the header's check itself needs no step.
  if at < 72 {
    word_stays(changed, bytes, 72)
    crc.crc32_shows_change(0, bytes[..72], at, byte)
  } else if at >= 80 {
    crc.crc32_shows_change(0, bytes[80..size], at - 80, byte)
  }
}
