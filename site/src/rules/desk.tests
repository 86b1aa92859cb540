const surface = Surface { width: 5, height: 4, jaws: Square { x: 2, y: 1 } }

fn page(topic: Topic, x: Int, y: Int) -> (Topic, Area) {
  (topic, Area { x, y, width: 2, height: 2 })
}

fn desk_of(papers: [(Topic, Area)], things: [Thing] = []) -> Desk {
  Desk.lay_out(surface, papers, things) else panic("no room")
}

fn play(start: Desk, moves: [(Int, Direction)]) -> Desk {
  var desk = start
  for (picked, direction) in moves { desk = desk.after(picked, direction) }
  desk
}

fn corners(desk: Desk) -> List<(Int, Int)> { desk.sheets.map(it => (it.area.x, it.area.y)) }

test "the stapler bites on the third move, and not before" {
  start = desk_of([page(:budget, 1, 1), page(:budget, 2, 1), page(:lunch, 0, 2)])
  waiting = play(start, [(2, :right), (2, :right)])
  expect waiting.moves_until_bite() == 1 and waiting.outcome() == :playing
  done = waiting.after(2, :right)
  expect done.moves_until_bite() == 3 and done.outcome() == :finished
  expect done.after(0, :down) fails Refusal.game_over
}

test "a sheet that has passed through the jaws between bites is left alone" {
  start = desk_of([page(:budget, 1, 1), page(:budget, 2, 1), page(:lunch, 0, 1)])
  expect play(start, [(2, :right), (2, :right), (2, :right)]).outcome() == :finished
}

test "the lunch menu spoils a report, and so does a sheet of another report" {
  stray = each(Topic.lunch, Topic.pitch)
  start = desk_of([page(:budget, 1, 1), page(:budget, 2, 1), page(stray, 0, 2)])
  spoiled = play(start, [(2, :right), (2, :right), (2, :up)])
  expect spoiled.outcome() == :spoiled
  expect spoiled.after(0, :down) fails Refusal.game_over
}

test "joined sheets move together, and stop when either meets the edge" {
  start = desk_of([page(:budget, 1, 1), page(:budget, 2, 1), page(:budget, 0, 2)])
  joined = play(start, [(2, :right), (2, :right), (2, :right), (0, :right)])
  expect corners(joined) == [(2, 1), (3, 1), (3, 2)]
  expect joined.after(0, :right) fails Refusal.edge
}

test "paper slides under the stapler's arm" {
  start = desk_of([page(:budget, 0, 2), page(:budget, 3, 0)])
  expect corners(play(start, [(1, :left), (1, :left), (1, :left)])) == [(0, 2), (0, 0)]
}

expect Desk.lay_out(surface, [page(:budget, 4, 0)], []) is none
expect Desk.lay_out(surface, [page(:budget, 1, -1)], []) is none

fn mug(x: Int, y: Int) -> Thing { Thing { kind: :mug, square: Square { x, y } } }
fn eraser(x: Int, y: Int) -> Thing { Thing { kind: :eraser, square: Square { x, y } } }

fn cluttered(things: [Thing]) -> Desk {
  desk_of([page(:budget, 0, 2), page(:budget, 3, 0)], things: things)
}

test "a sheet shoves a whole row, and nothing that it doesn't touch" {
  start = cluttered([mug(3, 3), eraser(2, 3), mug(3, 2), mug(0, 1)])
  expect start.after(0, :right).things == [mug(4, 3), eraser(3, 3), mug(3, 2), mug(0, 1)]
}

test "things aren't pulled along" {
  expect play(cluttered([mug(2, 3)]), [(0, :right), (0, :left)]).things == [mug(3, 3)]
}

test "erasers go over the edge one after another, but a mug stops there" {
  three_steps = [(0, Direction.right); 3]
  expect play(cluttered([eraser(2, 3), eraser(3, 3)]), three_steps).things
    == [eraser(5, 3), eraser(6, 3)]
  expect play(cluttered([mug(2, 3), eraser(3, 3)]), three_steps) fails Refusal.mug_at_edge
}

test "nothing is shoved onto paper, or into the stapler" {
  expect play(cluttered([eraser(2, 2)]), [(1, :down), (0, :right)]) fails Refusal.against_paper
  card = (Topic.budget, Area { x: 0, y: 1, width: 1, height: 1 })
  beside_jaws = desk_of([card, page(:budget, 3, 2)], things: [mug(1, 1)])
  expect beside_jaws.after(0, :right) fails Refusal.against_stapler
}

expect Desk.lay_out(surface, [page(:budget, 0, 2)], [mug(1, 3)]) is none
expect Desk.lay_out(surface, [], [mug(1, 3), eraser(1, 3)]) is none
