import ./brute_force { has_finish_within }
import ./solver { Search }

test "every overtime desk can be finished in its par, which is at least three bites" {
  set_time_limit(300s)
  puzzle = level_numbered(each(16..=500))
  var search = Search(puzzle.start)
  :found(route) = search.advance(1500) else panic("no route")
  var desk = puzzle.start
  for move in route { desk = desk.after(move.sheet, move.direction) }
  expect desk.outcome() == :finished and desk.moves == puzzle.par and puzzle.par >= 9
}

// The sheets go from the bottom of the pile up.
fn entry(number: DeskNumber) -> Text {
  puzzle = level_numbered(number)
  (surface, sheets, things) = (puzzle.start.surface, puzzle.start.sheets, puzzle.start.things)
  parts = ["{surface.width}x{surface.height} jaws {surface.jaws.x},{surface.jaws.y}"]
    + sheets.map(it => "{it.topic.name} {it.area.width}x{it.area.height} {it.area.x},{it.area.y}")
    + things.map(it => "{it.kind.name} {it.square.x},{it.square.y}")
  "{number}, par {puzzle.par}: {parts.join("; ")}"
}

// Saved scores and shared addresses go by number, so a published layout must never change.
test "every number names the desk that it always has" {
  set_time_limit(300s)
  lines = published.lines()
  expect lines.size == last_desk
  for i, line in lines { expect entry(i + 1) == line }
}

test "each desk's stars go by the par that it's played to" {
  set_time_limit(300s)
  for number in 1..=last_desk {
    par = level_numbered(number).par
    var record = Record()
    expect stars_on(record, number) == 0
    for (moves, stars) in [(par + 6, 1), (par + 3, 2), (par, 3)] {
      record.note_finish(number, moves)
      expect stars_on(record, number) == stars
    }
  }
}

// Only a bite can finish a desk, so a shorter game would be three moves shorter.
test "no desk can be finished a bite under par" {
  set_time_limit(300s)
  puzzle = level_numbered(each(1..=500))
  expect puzzle.par % 3 == 0 and not has_finish_within(puzzle.start, puzzle.par - 3)
}

test "desk 299 makes par by stapling its menus together, and sliding both out in one move" {
  puzzle = level_numbered(299)
  (minutes_3, menu_1, minutes_2, minutes_1) = (0, 2, 3, 4)
  desk = puzzle.start
    .after(minutes_2, :right)
    .after(minutes_2, :right)
    .after(minutes_3, :right)
    .after(minutes_2, :right)
    .after(menu_1, :left)
    .after(minutes_3, :right)
    .after(minutes_3, :right)
    .after(minutes_1, :down)
    .after(minutes_1, :right)
  expect desk.outcome() == :finished and puzzle.par == 9 and has_finish_within(puzzle.start, 9)
}
