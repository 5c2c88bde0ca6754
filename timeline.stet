// A fixed number of spans in order of time, which makes room for a new one by merging two.
//
// The spans stay where they were first put, and are linked in order. A merger keeps the earlier
// span's slot and the new span takes the later one's, so the slots in use have no holes, and the
// oldest span is always in slot 0.

import ./chain { Chain }
import ./merge_heap { MergeHeap, Offer, Slot, no_merger, no_offer }
import ./merging { is_fitted, is_in_order, loses_least, loss, merges }
import ./span { Span }
import ./units { Reading }

part proofs/timeline

internal type Timeline {
  slots: List<Span>,
  chain: Chain,
  heap: MergeHeap,
  internal readonly spans: ProofOnly<List<Span>>,  // The same spans, from the oldest to the newest.
}
  claim @chain.capacity() == @slots.size == @heap.by_slot.size
  claim is_in_order(@spans)

  // The real fields agree with that list.
  claim is_stored(@spans, @slots, @chain.order)
  claim is_permutation(@spans, @slots[..@chain.size])
  claim has_every_offer(@heap.by_slot, @spans, @chain.order)

internal fn Timeline.new(capacity: Size) -> Timeline {
  require 1 <= capacity <= 1 << 32
  claim result.spans.size == 0 and result.capacity() == capacity

  unused = Span.of(Reading { start: 0, end: 1, temperature: 0 }, log_base: none)
  Timeline {
    slots: List.filled(capacity, unused),
    chain: Chain.new(capacity),
    heap: MergeHeap.new(capacity),
    spans: proof_only([]),
  }
}

internal fn Timeline.capacity(self) -> Size { @slots.size }

// Every span, in no particular order.
internal fn Timeline.unordered(self) -> [Span] {
  claim is_permutation(result, @spans)

  @slots[..@chain.size]
}

// Adds a span that's later than all the others.
internal fn Timeline.add(edit self, span: Span) {
  proved require is_in_order(@spans + [span])
  claim is_fitted(@spans, old @spans + [span], @capacity())
  claim @capacity() == (old self).capacity()

  if @chain.size < @slots.size { return @put_in_unused_slot(span) }

  // The heap has every pair but the newest span and this one, which is the youngest and so loses a
  // tie.
  best = @heap.best()
  if @slots[@chain.last].merge_loss(span) < best.loss {
    prove loses_least(@spans + [span], @spans.size - 1)
    @merge_into_newest(span)
  } else {
    spec at = @chain.place_of(best.slot)
    proof best_loses_least(@heap.by_slot, @spans, @chain.order, at, span)
    @merge_and_reuse_slot(best.slot, span, proof_only(at))
  }
}

fn Timeline.put_in_unused_slot(edit self, span: Span) {
  proved require is_in_order(@spans + [span]) and @spans.size < @capacity()
  claim @spans == old @spans + [span] and @capacity() == (old self).capacity()

  @chain.grow()
  @slots[@chain.last] = span
  @spans = proof_only(@spans + [span])
  renew_offer_before(edit @heap, @slots, @chain, @chain.last)
}

fn Timeline.merge_into_newest(edit self, span: Span) {
  proved require is_in_order(@spans + [span]) and @spans.size > 0
  claim merges(@spans, old @spans + [span], old @spans.size - 1)
  claim @capacity() == (old self).capacity()

  newest = @chain.last
  @slots[newest] = @slots[newest].merged(span)
  @spans = proof_only(@spans.with_item_at(@spans.size - 1, @slots[newest]))
  renew_offer_before(edit @heap, @slots, @chain, newest)
}

// Merges the span in `kept`, which is number `at` in order of time, with the one after it. The new
// span takes the slot that this frees.
fn Timeline.merge_and_reuse_slot(edit self, kept: Slot, span: Span, at: ProofOnly<Int>) {
  proved require is_in_order(@spans + [span]) and 0 <= at < @spans.size - 1
  proved require @chain.order[at] == kept
  claim merges(@spans, old @spans + [span], at) and @capacity() == (old self).capacity()

  freed = @chain.later(kept)
  prove freed == @chain.order[at + 1]
  was_newest = freed == @chain.last
  both = @slots[kept].merged(@slots[freed])
  spec used = @slots[..@chain.size]
  proof reusing_keeps_spans(@spans, used, at, kept, freed, both, span)
  @slots[kept] = both
  @slots[freed] = span
  @chain.move_to_end(freed)
  @spans = proof_only(@spans.with_item_at(at, both).without(at + 1) + [span])
  prove is_stored(@spans, @slots, @chain.order)
  prove is_in_order(@spans)

  // Without these steps, the search takes a quarter of a minute.
  prove kept == @chain.order[at] and freed == @chain.order[@spans.size - 1]
  prove if at == 0 { kept == 0 } else { kept != 0 and @chain.earlier(kept) == @chain.order[at - 1] }
  prove @chain.later(kept) == @chain.order[at + 1] and @chain.earlier(@chain.later(kept)) == kept
  prove @chain.earlier(freed) == @chain.order[@spans.size - 2]
  prove was_newest == (at == @spans.size - 2)

  renew_offer_before(edit @heap, @slots, @chain, kept)
  if not was_newest {
    renew_offer_before(edit @heap, @slots, @chain, @chain.later(kept))
    @heap.put(no_offer(freed))
  }

  renew_offer_before(edit @heap, @slots, @chain, freed)
}

// Works out again what it would lose to merge a span with the one before it, if there is one.
fn renew_offer_before(edit heap: MergeHeap, slots: [Span], chain: Chain, later: Slot) {
  proved require later < slots.size and chain.capacity() == slots.size == heap.by_slot.size
  proved require later == 0
    or (chain.earlier(later) < slots.size and slots[chain.earlier(later)].end <= slots[later].start)
  claim if later == 0 { heap.by_slot == old heap.by_slot }
  claim if later != 0 {
    slot = chain.earlier(later)
    heap.by_slot == (old heap.by_slot).with_item_at(slot, heap.by_slot[slot])
      and is_offer(heap.by_slot[slot], slots[slot], slots[later])
  }

  if later == 0 { return }
  slot = chain.earlier(later)
  earlier = slots[slot]
  heap.put(Offer { loss: earlier.merge_loss(slots[later]), start: earlier.start, slot })
}

// Goes through the spans from the oldest to the newest, without allocating.
pub type Spans { timeline: read Timeline, slot: Slot, left: Size }
  claim @left <= @timeline.spans.size
  claim @left == 0 or @slot == @timeline.chain.order[@timeline.spans.size - @left]

// The spans that are still to come.
pub spec fn Spans.remaining(self) -> [Span] { @timeline.spans[@timeline.spans.size - @left..] }

internal fn Timeline.in_order(self) -> Spans {
  claim result.remaining() == @spans

  Spans { timeline: self, slot: 0, left: @chain.size }
}

pub Spans is Iterator {
  fn next(edit self) -> Span? {
    claim if result is some(span) {
      (old self).remaining() == [span] + @remaining()
    } else {
      (old self).remaining().size == 0 and @remaining().size == 0
    }

    claim if result is not none { @left < old @left }
    claim never allocates

    if @left == 0 { return none }
    span = @timeline.slots[@slot]
    @slot = @timeline.chain.later(@slot)
    @left -= 1
    span
  }
}
