// A binary heap that says which span should next be merged with the one after it.
//
// Std's Heap can't change an entry that's already in it, and each merger changes its neighbors'
// losses. This one has an entry for every slot from the start, so it never grows or shrinks.

// Where a span is stored.
internal type Slot = u32

// The offer to merge the span in `slot`, which begins at `start`, with the one after it.
internal data Offer { loss: Int, start: Int, slot: Slot }

// The loss for a slot that has nothing to merge with. It's more than any real one.
const no_merger = Int.max_value()

internal type MergeHeap {
  offers: List<Offer>,   // None goes before its parent.
  positions: List<u32>,  // Where each slot's offer is.
}

internal fn MergeHeap.new(slots: Size) -> MergeHeap {
  require 1 <= slots <= 1 << 32

  MergeHeap {
    offers: List.filled_by(slots, slot => no_offer(Slot(slot))),
    positions: List.filled_by(slots, slot => u32(slot)),
  }
}

internal fn no_offer(slot: Slot) -> Offer { Offer { loss: no_merger, start: 0, slot } }

// The offer that loses the least, or the oldest of those that tie.
internal fn MergeHeap.best(self) -> Offer { @offers[0] }

// Replaces a slot's offer.
internal fn MergeHeap.put(edit self, offer: Offer) {
  var hole = Int(@positions[offer.slot])
  while hole > 0 and offer.goes_before(@offers[(hole - 1) / 2]) {
    parent = (hole - 1) / 2
    @place(@offers[parent], hole)
    hole = parent
  }

  while 2 * hole + 1 < @offers.size {
    var child = 2 * hole + 1
    if child + 1 < @offers.size { child += Int(@offers[child + 1].goes_before(@offers[child])) }
    if not @offers[child].goes_before(offer) { break }
    @place(@offers[child], hole)
    hole = child
  }

  @place(offer, hole)
}

fn MergeHeap.place(edit self, offer: Offer, position: Int) {
  @offers[position] = offer
  @positions[offer.slot] = u32(position)
}

// This has no branches, since a heap's comparisons are hard to predict.
fn Offer.goes_before(self, other: Offer) -> Bool {
  (@loss < other.loss) | ((@loss == other.loss) & (@start < other.start))
}
