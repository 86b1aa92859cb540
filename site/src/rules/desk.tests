// The hinge is at (2, 0), and the jaws are at (2, 1).
const surface = Surface { width: 5, height: 4, jaws: Square { x: 2, y: 1 } }

fn page(topic: Topic, x: Int, y: Int) -> (Topic, Area) {
  (topic, Area { x, y, width: 2, height: 2 })
}

fn desk_of(papers: [(Topic, Area)]) -> Desk { Desk.lay_out(surface, papers) else panic("no room") }

fn play(start: Desk, moves: [(Int, Direction)]) -> Desk {
  var desk = start
  for (held, direction) in moves { desk = desk.after(held, direction) }
  desk
}

fn corners(desk: Desk) -> List<(Int, Int)> { desk.sheets.map(it => (it.area.x, it.area.y)) }

test "the stapler bites on the third move, and not before" {
  start = desk_of([page(:budget, 1, 1), page(:budget, 2, 1), page(:lunch, 0, 2)])
  waiting = play(start, [(2, :right), (2, :right)])
  expect waiting.moves_until_bite() == 1 and waiting.outcome() == :playing
  done = waiting.after(2, :right)
  expect done.moves_until_bite() == 3 and done.outcome() == :finished
  expect done.after(0, :down) fails Refusal.game_over
}

test "a sheet that has passed through the jaws between bites is left alone" {
  start = desk_of([page(:budget, 1, 1), page(:budget, 2, 1), page(:lunch, 0, 1)])
  expect play(start, [(2, :right), (2, :right), (2, :right)]).outcome() == :finished
}

test "the lunch menu spoils a report, and so does a sheet of another report" {
  stray = each(Topic.lunch, Topic.pitch)
  start = desk_of([page(:budget, 1, 1), page(:budget, 2, 1), page(stray, 0, 2)])
  spoiled = play(start, [(2, :right), (2, :right), (2, :up)])
  expect spoiled.outcome() == :spoiled
  expect spoiled.after(0, :down) fails Refusal.game_over
}

test "joined sheets move together, and stop when either meets the edge" {
  start = desk_of([page(:budget, 1, 1), page(:budget, 2, 1), page(:budget, 0, 2)])
  joined = play(start, [(2, :right), (2, :right), (2, :right), (0, :right)])
  expect corners(joined) == [(2, 1), (3, 1), (3, 2)]
  expect joined.after(0, :right) fails Refusal.edge
}

test "paper can't pass through the hinge" {
  start = desk_of([page(:budget, 1, 1), page(:budget, 3, 0)])
  expect start.after(0, :up) fails Refusal.hinge
  expect start.after(1, :left) fails Refusal.hinge
}

expect Desk.lay_out(surface, [page(:budget, 4, 0)]) is none
expect Desk.lay_out(surface, [page(:budget, 1, 0)]) is none
