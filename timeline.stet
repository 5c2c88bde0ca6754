// A fixed number of spans in order of time, which makes room for a new one by merging two.
//
// The spans stay where they were first put, and are linked in order. A merger keeps the earlier
// span's slot and the new span takes the later one's, so the slots in use have no holes, and the
// oldest span is always in slot 0.

import ./account { accounts_for, adding_keeps_account, merging_keeps_account }
import ./chain { Chain }
import ./merge_heap { MergeHeap, Offer, Slot, no_offer }
import ./span { Span }
import ./units { Reading }

internal type Timeline { slots: List<Span>, chain: Chain, heap: MergeHeap }
  claim @chain.capacity() == @slots.size

internal fn Timeline.new(capacity: Size) -> Timeline {
  require 1 <= capacity <= 1 << 32

  unused = Span.of(Reading { start: 0, end: 1, temperature: 0 })
  Timeline {
    slots: List.filled(capacity, unused),
    chain: Chain.new(capacity),
    heap: MergeHeap.new(capacity),
  }
}

internal fn Timeline.capacity(self) -> Size { @slots.size }

// Every span, in no particular order.
internal fn Timeline.unordered(self) -> [Span] { @slots[..@chain.size] }

// Adds a reading that's later than all the others. `history` is those others.
internal fn Timeline.add(edit self, reading: Reading, history: ProofOnly<List<Reading>>) {
  proved require accounts_for(@unordered(), history)
  claim accounts_for(@unordered(), history + [reading])
  claim @slots.size == old @slots.size and @chain.size == min(old @chain.size + 1, @slots.size)

  span = Span.of(reading)
  spec unmerged = @unordered() + [span]
  proof adding_keeps_account(@unordered(), history, span, reading)

  if @chain.size < @slots.size {
    @chain.grow()
    @slots[@chain.last] = span
    @renew_offer_before(@chain.last)
    return
  }

  // The heap has every pair but the newest span and this one, which is the youngest and so loses a
  // tie.
  best = @heap.best()
  newest = @chain.last
  if @slots[newest].merge_loss(span) < best.loss {
    @slots[newest] = @slots[newest].merged(span)
    proof merging_keeps_account(@unordered(), unmerged, newest, @chain.size, history + [reading])
    @renew_offer_before(newest)
    return
  }

  // Two older spans merge, and the offers on either side of them are renewed.
  kept = best.slot
  freed = @chain.later(kept)
  @slots[kept] = @slots[kept].merged(@slots[freed])
  @slots[freed] = span
  proof merging_keeps_account(@unordered(), unmerged, kept, freed, history + [reading])
  @chain.move_to_end(freed)
  @renew_offer_before(kept)
  if freed != newest {
    @renew_offer_before(@chain.later(kept))
    @heap.put(no_offer(freed))
  }

  @renew_offer_before(freed)
}

// Works out again what it would lose to merge a span with the one before it, if there is one.
fn Timeline.renew_offer_before(edit self, later: Slot) {
  if later == 0 { return }
  slot = @chain.earlier(later)
  earlier = @slots[slot]
  @heap.put(Offer { loss: earlier.merge_loss(@slots[later]), start: earlier.start, slot })
}

// Goes through the spans from the oldest to the newest, without allocating.
pub type Spans { timeline: read Timeline, slot: Slot, remaining: Size }

internal fn Timeline.in_order(self) -> Spans {
  Spans { timeline: self, slot: 0, remaining: @chain.size }
}

pub Spans is Iterator {
  fn next(edit self) -> Span? {
    claim if result is not none { @remaining < old @remaining }
    claim never allocates

    if @remaining == 0 { return none }
    span = @timeline.slots[@slot]
    @slot = @timeline.chain.later(@slot)
    @remaining -= 1
    span
  }
}
