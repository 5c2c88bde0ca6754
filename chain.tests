fn Chain.forward(self) -> List<Slot> {
  var slots: List<Slot> = [0]
  while slots.size < @size { slots.push(@later(slots[slots.size - 1])) }
  slots
}

fn Chain.backward(self) -> List<Slot> {
  var slots: List<Slot> = [@last]
  while slots.size < @size { slots.push(@earlier(slots[slots.size - 1])) }
  slots
}

test "a slot moves to the end of the chain from anywhere, and the links agree both ways" {
  var chain = Chain.new(5)
  for _ in 0..4 { chain.grow() }
  moved = Slot(each(1..=3))
  chain.move_to_end(moved)
  chain.grow()

  others: List<Slot> = [0, 1, 2, 3]
  expect chain.forward() == others.filter(slot => slot != moved) + [moved, 4]
  expect chain.backward() == chain.forward().reversed()
}
