// A fixed number of spans in order of time, which makes room for a new one by merging two.
//
// The spans stay where they were first put, and are linked in order. A merger keeps the earlier
// span's slot and the new span takes the later one's, so the slots in use have no holes, and the
// oldest span is always in slot 0.

import ./account { accounts_for, adding_keeps_account, merging_keeps_account }
import ./merge_heap { MergeHeap, Offer, Slot, no_offer }
import ./span { Span }
import ./units { Reading }

// The oldest span's `earlier` and the newest one's `later` mean nothing.
data Links { earlier: Slot, later: Slot }

internal type Timeline {
  slots: List<Span>,
  links: List<Links>,
  heap: MergeHeap,
  size: Size,
  newest: Slot,
} where size <= slots.size

internal fn Timeline.new(capacity: Size) -> Timeline {
  require 1 <= capacity <= 1 << 32

  unused = Span.of(Reading { start: 0, end: 1, temperature: 0 })
  Timeline {
    slots: List.filled(capacity, unused),
    links: List.filled(capacity, Links { earlier: 0, later: 0 }),
    heap: MergeHeap.new(capacity),
    size: 0,
    newest: 0,
  }
}

internal fn Timeline.capacity(self) -> Size { @slots.size }

// Every span, in no particular order.
internal fn Timeline.unordered(self) -> [Span] { @slots[..@size] }

// Adds a reading that's later than all the others. `history` is those others.
internal fn Timeline.add(edit self, reading: Reading, history: ProofOnly<List<Reading>>) {
  proved require accounts_for(@unordered(), history)
  claim accounts_for(@unordered(), history + [reading])
  claim @slots.size == old @slots.size and @size == min(old @size + 1, @slots.size)

  span = Span.of(reading)
  spec unmerged = @unordered() + [span]
  proof adding_keeps_account(@unordered(), history, span, reading)

  if @size < @slots.size {
    slot = Slot(@size)
    @slots[slot] = span
    @size += 1
    if slot > 0 { @link_as_newest(slot) }
    return
  }

  // The heap has every pair but the newest span and this one, which is the youngest and so loses a
  // tie.
  best = @heap.best()
  if @slots[@newest].merge_loss(span) < best.loss {
    @slots[@newest] = @slots[@newest].merged(span)
    proof merging_keeps_account(@unordered(), unmerged, @newest, @size, history + [reading])
    @renew_offer_before(@newest)
    return
  }

  // Two older spans merge, and the offers on either side of them are renewed.
  kept = best.slot
  freed = @links[kept].later
  @slots[kept] = @slots[kept].merged(@slots[freed])
  @slots[freed] = span
  proof merging_keeps_account(@unordered(), unmerged, kept, freed, history + [reading])
  @renew_offer_before(kept)
  if freed == @newest {
    @renew_offer_before(freed)
  } else {
    @link(kept, @links[freed].later)
    @heap.put(no_offer(freed))
    @link_as_newest(freed)
  }
}

fn Timeline.link_as_newest(edit self, slot: Slot) {
  @link(@newest, slot)
  @newest = slot
}

fn Timeline.link(edit self, earlier: Slot, later: Slot) {
  @links[earlier].later = later
  @links[later].earlier = earlier
  @renew_offer_before(later)
}

// Works out again what it would lose to merge a span with the one before it, if there is one.
fn Timeline.renew_offer_before(edit self, later: Slot) {
  if later == 0 { return }
  slot = @links[later].earlier
  earlier = @slots[slot]
  @heap.put(Offer { loss: earlier.merge_loss(@slots[later]), start: earlier.start, slot })
}

// Goes through the spans from the oldest to the newest, without allocating.
pub type Spans { timeline: read Timeline, slot: Slot, remaining: Size }

internal fn Timeline.in_order(self) -> Spans { Spans { timeline: self, slot: 0, remaining: @size } }

pub Spans is Iterator {
  fn next(edit self) -> Span? {
    claim if result is not none { @remaining < old @remaining }
    claim never allocates

    if @remaining == 0 { return none }
    span = @timeline.slots[@slot]
    @slot = @timeline.links[@slot].later
    @remaining -= 1
    span
  }
}
