// Why a save gives back what was put in it.

part of saves

spec fn is_same_outside(after: [u8], before: [u8], from: Int, to: Int) -> Bool {
  after.size == before.size
    and every at in 0..after.size { from <= at < to or after[at] == before[at] }
}

proof fn word_stays(after: [u8], before: [u8], at: Int) {
  require 0 <= at, at + 8 <= after.size, at + 8 <= before.size
  require every k in at..at + 8 { after[k] == before[k] }
  claim word(after, at) == word(before, at)
}

proof fn spans_stay(after: [u8], before: [u8], spans: [Span]) {
  require has_spans(before, spans), 80 + 64 * spans.size <= after.size == before.size
  require every at in 80..80 + 64 * spans.size { after[at] == before[at] }
  claim has_spans(after, spans)

  prove every at in 80..=72 + 64 * spans.size { word(after, at) == word(before, at) } by {
    word_stays(after, before, at)
  }
}
