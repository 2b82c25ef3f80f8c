fn adapted(take groups: Groups, slots: Size, empty: Size, collided: Size) -> Groups {
  groups.adapt(slots, empty, collided)
  groups
}

const four = Groups { count: 4, turn: 7 }

test "a jam in more than half of the slots doubles the groups, and keeps the turn" {
  expect adapted(four, slots: 10, empty: 0, collided: 6) == Groups { count: 8, turn: 7 }
  expect adapted(four, slots: 5, empty: 0, collided: 3) == Groups { count: 8, turn: 7 }
}

test "exactly half of the slots is neither a jam nor a lull" {
  expect adapted(four, slots: 10, empty: 5, collided: 5) == Groups { count: 4, turn: 8 }
}

test "a lull halves the groups, but never below one" {
  expect adapted(four, slots: 5, empty: 3, collided: 2) == Groups { count: 2, turn: 8 }
  expect adapted(Groups.new(), slots: 5, empty: 5, collided: 0) == Groups { count: 1, turn: 1 }
}

test "a tag is called if it leaves the turn's remainder" {
  expect four.called() == 3 and four.calls(3) and four.calls(11) and not four.calls(9)
}
