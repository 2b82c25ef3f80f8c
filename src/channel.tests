const highest_tag: Tag = tag_count - 1

test "empty, lone and collided slots are told apart" (first: Tag, second: Tag) {
  expect Slot.silent().listen() == :empty
  expect Slot.silent().plus(first).listen() == :lone(first)
  expect Slot.silent().plus(first).plus(second).listen() == :collided
}

test "cancelling uncovers the other burst, even after the sum has overflowed" {
  slot = Slot.silent().plus(highest_tag).plus(7).plus(highest_tag - 1)
  expect slot.minus(7).listen() == :collided
  expect slot.minus(7).minus(highest_tag).listen() == :lone(highest_tag - 1)
}

test "a tag numbered zero isn't silence" {
  expect Slot.silent().plus(0).listen() == :lone(0)
  expect Slot.silent().plus(0).plus(5).listen() == :collided
}
