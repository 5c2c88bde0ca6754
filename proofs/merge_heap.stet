// What the heap keeps true of its two lists, and why its first offer is the best.

part of merge_heap

// No offer is better than its parent.
spec fn is_heap(offers: [Offer]) -> Bool {
  every at in 1..offers.size { not offers[at].is_better(offers[(at - 1) / 2]) }
}

// The offers are those of `by_slot`, once each, and `positions` says where each one is.
spec fn is_indexed(offers: [Offer], positions: [u32], by_slot: [Offer]) -> Bool {
  offers.size == positions.size == by_slot.size
    and (every at, offer in offers { offer.slot < positions.size and positions[offer.slot] == at })
    and (every slot, at in positions {
      at < offers.size and offers[at] == by_slot[slot] and by_slot[slot].slot == slot
    })
}

// The same, while the offer of the slot `moving` is out of the heap. The one at `hole` is stale.
spec fn has_hole(
  offers: [Offer],
  positions: [u32],
  by_slot: [Offer],
  hole: Int,
  moving: Slot,
) -> Bool {
  offers.size == positions.size == by_slot.size
    and 0 <= hole < offers.size
    and (every at, offer in offers {
      at == hole
        or (offer.slot != moving and offer.slot < positions.size and positions[offer.slot] == at)
    })
    and (every slot, at in positions {
      slot == moving
        or (at != hole
          and at < offers.size
          and offers[at] == by_slot[slot]
          and by_slot[slot].slot == slot)
    })
}

proof fn root_is_best(offers: [Offer]) {
  require is_heap(offers)
  claim every offer in offers { not offer.is_better(offers[0]) }

  if offers.size > 1 { root_is_best(offers[..offers.size - 1]) }
}
