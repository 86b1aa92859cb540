import ./solver { Search }

test "every overtime desk can be finished in its par, which is at least three bites" {
  set_time_limit(300s)
  puzzle = level_numbered(each(16..=500))
  var search = Search(puzzle.start)
  :found(route) = search.advance(1000) else panic("no route")
  var desk = puzzle.start
  for move in route { desk = desk.after(move.sheet, move.direction) }
  expect desk.outcome() == :finished and desk.moves == puzzle.par and puzzle.par >= 9
}

// Saved scores go by number, so a change to how desks are dealt would make them wrong.
test "a number always deals the same desk" {
  expect [16, 17, 18, 19, 20, 250, 500].map(number => level_numbered(number).par)
    == [9, 12, 15, 9, 12, 9, 12]
}
