// How a timeline's slots and heap agree with its plain list of spans.

part of timeline

// Each span is in the slot that the chain has at the same place.
spec fn is_stored(spans: [Span], slots: [Span], order: [Slot]) -> Bool {
  spans.size == order.size
    and every at, slot in order { slot < slots.size and slots[slot] == spans[at] }
}

spec fn is_offer(offer: Offer, earlier: Span, later: Span) -> Bool {
  offer.loss == loss(earlier, later) and offer.start == earlier.start
}

// Each span but the newest offers to merge with the next, and no other slot offers anything.
spec fn has_every_offer(by_slot: [Offer], spans: [Span], order: [Slot]) -> Bool {
  spans.size == order.size <= by_slot.size
    and (every at, slot in order {
      slot < by_slot.size
        and if at == spans.size - 1 {
          by_slot[slot].loss == no_merger
        } else {
          is_offer(by_slot[slot], spans[at], spans[at + 1])
        }
    })
    and (every slot in order.size..by_slot.size { by_slot[slot].loss == no_merger })
}

// The two lists still have the same spans once a pair has merged and a new span has been added.
proof fn reusing_keeps_spans(
  spans: [Span],
  used: [Span],
  at: Int,
  kept: Int,
  freed: Int,
  both: Span,
  span: Span,
) {
  require is_permutation(spans, used), 0 <= at < spans.size - 1
  require 0 <= kept < used.size, 0 <= freed < used.size, kept != freed
  require spans[at] == used[kept], spans[at + 1] == used[freed]
  claim is_permutation(
    spans.with_item_at(at, both).without(at + 1) + [span],
    used.with_item_at(kept, both).with_item_at(freed, span),
  )
}

// If the best offer loses no more than the new span would with the newest, its pair loses the
// least.
proof fn best_loses_least(by_slot: [Offer], spans: [Span], order: [Slot], at: Int, span: Span) {
  require has_every_offer(by_slot, spans, order), is_in_order(spans), 0 <= at < spans.size
  require every offer in by_slot { not offer.is_better(by_slot[order[at]]) }
  require by_slot[order[at]].loss <= loss(spans[spans.size - 1], span)
  claim at < spans.size - 1 and loses_least(spans + [span], at)

  // The heap breaks a tie by `start`, which is the order of the spans too.
  prove every i in 0..at { spans[i].start < spans[at].start }
}
