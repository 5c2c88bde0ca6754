import random

test "a new heap offers no merger" {
  expect MergeHeap.new(each(1, 2, 7)).best().loss == Int.max_value()
}

test "the best offer is the one that loses the least, and then the oldest" {
  var heap = MergeHeap.new(4)
  heap.put(Offer { loss: 5, start: 30, slot: 0 })
  heap.put(Offer { loss: 9, start: 10, slot: 1 })
  heap.put(Offer { loss: 5, start: 20, slot: 2 })
  expect heap.best().slot == 2
  heap.put(no_offer(2))
  expect heap.best().slot == 0
  heap.put(Offer { loss: 4, start: 10, slot: 1 })
  expect heap.best().slot == 1
}

test "the heap agrees with a search of every slot's latest offer" (seed: u32) {
  var rng = random.new(seed)
  size = 1 + rng.below(40)
  var heap = MergeHeap.new(size), latest = List.filled_by(size, slot => no_offer(Slot(slot)))
  for _ in 0..300 {
    // Changing the best half of the time brings up whatever is buried below it.
    slot = if rng.below(2) == 0 { heap.best().slot } else { Slot(rng.below(size)) }
    latest[slot] = if rng.below(5) == 0 {
      no_offer(slot)
    } else {
      Offer { loss: rng.below(8), start: rng.below(8), slot }
    }

    heap.put(latest[slot])
    best = heap.best()
    expect best == latest[best.slot]
    expect latest.all(other => (best.loss, best.start) <= (other.loss, other.start))
  }
}
