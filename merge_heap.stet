// A binary heap that says which span should next be merged with the one after it.
//
// Std's Heap can't change an entry that's already in it, and each merger changes its neighbors'
// losses. This one has an entry for every slot from the start, so it never grows or shrinks.

part proofs/merge_heap

// Where a span is stored.
internal type Slot = u32

// The offer to merge the span in `slot`, which begins at `start`, with the one after it.
internal data Offer { loss: Int, start: Int, slot: Slot }

// The loss for a slot that has nothing to merge with. It's more than any real one.
internal const no_merger = Int.max_value()

internal type MergeHeap {
  offers: List<Offer>,
  positions: List<u32>,                               // Where each slot's offer is.
  internal readonly by_slot: ProofOnly<List<Offer>>,  // Each slot's latest offer.
}
  claim 1 <= @offers.size <= 1 << 32
  claim is_heap(@offers)
  claim is_indexed(@offers, @positions, @by_slot)

// It loses less, or it loses the same and is older.
internal spec fn Offer.is_better(self, other: Offer) -> Bool {
  @loss < other.loss or (@loss == other.loss and @start < other.start)
}

internal fn MergeHeap.new(slots: Size) -> MergeHeap {
  require 1 <= slots <= 1 << 32
  claim result.by_slot.size == slots
  claim every slot, offer in result.by_slot { offer == no_offer(Slot(slot)) }

  offers = List.filled_by(slots, slot => no_offer(Slot(slot)))
  MergeHeap {
    by_slot: proof_only(offers),
    offers,
    positions: List.filled_by(slots, slot => u32(slot)),
  }
}

internal fn no_offer(slot: Slot) -> Offer { Offer { loss: no_merger, start: 0, slot } }

// The offer that loses the least, or the oldest of those that tie.
internal fn MergeHeap.best(self) -> Offer {
  claim @by_slot.get(result.slot) == result
  claim every offer in @by_slot { not offer.is_better(result) }

  proof root_is_best(@offers)
  @offers[0]
}

// Replaces a slot's offer.
internal fn MergeHeap.put(edit self, offer: Offer) {
  require offer.slot < @positions.size
  claim @by_slot == (old @by_slot).with_item_at(offer.slot, offer)
  claim terminates

  var hole = Int(@positions[offer.slot])
  while hole > 0 and offer.goes_before(@offers[(hole - 1) / 2]) {
    invariant is_heap(@offers) and has_hole(@offers, @positions, @by_slot, hole, offer.slot)

    parent = (hole - 1) / 2
    place(edit @offers, edit @positions, @offers[parent], hole)
    hole = parent
  }

  while 2 * hole + 1 < @offers.size {
    invariant is_heap(@offers) and has_hole(@offers, @positions, @by_slot, hole, offer.slot)
    invariant hole == 0 or not offer.is_better(@offers[(hole - 1) / 2])

    var child = 2 * hole + 1
    if child + 1 < @offers.size { child += Int(@offers[child + 1].goes_before(@offers[child])) }
    if not @offers[child].goes_before(offer) { break }
    place(edit @offers, edit @positions, @offers[child], hole)
    hole = child
  }

  place(edit @offers, edit @positions, offer, hole)
  @by_slot = proof_only(@by_slot.with_item_at(offer.slot, offer))
}

inline fn place(edit offers: List<Offer>, edit positions: List<u32>, offer: Offer, position: Int) {
  offers[position] = offer
  positions[offer.slot] = u32(position)
}

// This has no branches, since a heap's comparisons are hard to predict.
fn Offer.goes_before(self, other: Offer) -> Bool {
  claim result == @is_better(other)

  (@loss < other.loss) | ((@loss == other.loss) & (@start < other.start))
}
