const card = Area { x: 1, y: 2, width: 3, height: 2 }

test "an area covers its own squares and no others" {
  (x, y) = (each(0..6), each(0..6))
  expect card.covers(Square { x, y }) == ([1, 2, 3].has(x) and [2, 3].has(y))
}

test "up is toward the top, and right is toward the right" {
  expect card.step(:up) == Area { x: 1, y: 1, width: 3, height: 2 }
  expect card.step(:down) == Area { x: 1, y: 3, width: 3, height: 2 }
  expect card.step(:left) == Area { x: 0, y: 2, width: 3, height: 2 }
  expect card.step(:right) == Area { x: 2, y: 2, width: 3, height: 2 }
}

test "an area contains itself, but not itself after a step" (direction: Direction) {
  expect card.contains(card) and not card.contains(card.step(direction))
}

expect card.steps_to(Square { x: 0, y: 0 }) == 3
expect card.steps_to(Square { x: 5, y: 3 }) == 2
