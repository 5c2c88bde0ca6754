// The order of the slots that are in use, as a doubly linked list.
//
// Slots come into use from 0 upward, so there are no holes, and slot 0 always stays first.

import ./merge_heap { Slot }

// The first slot's `earlier` and the last one's `later` mean nothing.
data Links { earlier: Slot, later: Slot }

internal type Chain {
  links: List<Links>,
  internal readonly size: Size,
  internal readonly last: Slot,
  internal readonly order: ProofOnly<List<Slot>>,  // The slots in use, from the first to the last.
}
  claim @order.size == @size <= @links.size <= 1 << 32

  // The order has each slot that's in use, once.
  claim every slot in @order { slot < @size }
  claim every slot in 0..@size { @order.has(Slot(slot)) }
  claim every j in 0..@size {
    every i in 0..j { @order[i] != @order[j] }
  }

  // The real fields agree with it.
  claim if @size == 0 { @last == 0 } else { @order[0] == 0 and @order[@size - 1] == @last }
  claim every i in 1..@size {
    @links[@order[i - 1]].later == @order[i] and @links[@order[i]].earlier == @order[i - 1]
  }

internal fn Chain.new(capacity: Size) -> Chain {
  require capacity <= 1 << 32
  claim result.size == 0 and result.capacity() == capacity

  links = List.filled(capacity, Links { earlier: 0, later: 0 })
  Chain { links, size: 0, last: 0, order: proof_only([]) }
}

internal fn Chain.capacity(self) -> Size { @links.size }

// How many slots come before this one.
internal spec fn Chain.place_of(self, slot: Slot) -> Int {
  claim if slot < @size { 0 <= result < @size and @order[result] == slot }

  @order.find(slot) else 0
}

internal fn Chain.earlier(self, slot: Slot) -> Slot {
  require slot < @capacity()

  @links[slot].earlier
}

internal fn Chain.later(self, slot: Slot) -> Slot {
  require slot < @capacity()

  @links[slot].later
}

// Puts the next unused slot at the end.
internal fn Chain.grow(edit self) {
  require @size < @capacity()
  claim @order == old @order + [Slot(old @size)]
  claim @capacity() == (old self).capacity()

  slot = Slot(@size)
  link(edit @links, @last, slot)
  @last = slot
  @size += 1
  @order = proof_only(@order + [slot])
}

internal fn Chain.move_to_end(edit self, slot: Slot) {
  require 0 < slot < @size
  claim every at in 0..@size {
    if (old @order)[at] == slot { @order == (old @order).without(at) + [slot] }
  }

  claim @size == old @size and @capacity() == (old self).capacity()

  spec at = @place_of(slot)
  prove 0 < at < @size and @order[at] == slot
  if slot == @last { return }
  Links { earlier, later } = @links[slot]
  prove earlier == @order[at - 1] and later == @order[at + 1]
  link(edit @links, earlier, later)
  link(edit @links, @last, slot)
  @last = slot
  @order = proof_only(@order.without(at) + [slot])
}

inline fn link(edit links: List<Links>, earlier: Slot, later: Slot) {
  links[earlier].later = later
  links[later].earlier = earlier
}
