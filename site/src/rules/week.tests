import ./level { stars_for }
import ./solver { Search }

test "every desk can be finished, and its par is the fewest moves that do it" {
  set_time_limit(120s)
  puzzle = week[each(0..week.size)]
  var search = Search(puzzle.start)
  :found(route) = search.advance(10_000) else panic("no route for {puzzle.title}")
  expect route.size == puzzle.par
}

test "a plan's marks become the jaws, mugs and erasers" {
  desk = week[6].start
  expect (desk.surface.width, desk.surface.height) == (7, 5)
  expect (desk.surface.jaws.x, desk.surface.jaws.y) == (1, 2)
  expect desk.things.map(it => "{it.kind.name} {it.square.x} {it.square.y}")
    == ["mug 4 2", "eraser 6 1"]
}

test "par earns three stars, one more bite earns two, and any finish earns one" {
  expect [6, 9, 12, 300].map(moves => Int(stars_for(moves, week[1].par))) == [3, 2, 1, 1]
}
