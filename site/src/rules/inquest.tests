import ./brute_force { has_finish_within }
import ./catalog { level_numbered }
import ./desk { Desk, Surface }
import ./grid { Area, Direction, Square }
import ./pile { Topic }
import ../helpers/games { loses_desk_5_by_name, parse_moves }
import ../search_limit { max_positions, positions_per_frame }
import ../words { sheet_name }

fn verdict_on(
  trail: Trail,
  par: Int,
  limit: Int = max_positions,
  effort: Int = positions_per_frame,
) -> Verdict {
  var inquest = Inquest(trail, par, limit)
  loop {
    if inquest.advance(effort) is some(verdict) { return verdict }
  }
}

fn played(number: Int, moves: Str) -> Trail {
  start = level_numbered(number).start
  var trail = Trail(start)
  names = List.filled_by(start.sheets.size, i => sheet_name(start, i))
  for (name, direction) in parse_moves(moves) {
    trail.slide(names.find(name) else panic("there's no {name}"), direction)
  }

  trail
}

test "only the moves up to the present position are judged" {
  var trail = played(5, "{loses_desk_5_by_name}, Budget 1 up, Budget 1 down, Budget 1 right")
  expect verdict_on(trail, 9)
    == Verdict { par: :lost_by(5), desk: :lost_by(6), way_back: :entry(5) }
  trail.go_to(5)
  expect verdict_on(trail, 9) == Verdict { par: :lost_by(5), desk: :kept, way_back: :entry(4) }
  trail.go_to(each(0..5))
  expect verdict_on(trail, 9) == Verdict { par: :kept, desk: :kept, way_back: :needless }
}

test "par is settled even where the search for a finish gives up" {
  set_time_limit(120s)
  trail = played(
    349,
    "Lunch menu 2 up, Minutes 2 left, Minutes 1 right, Minutes 2 right, Minutes 2 left, Lunch menu 2 down",
  )
  verdict = verdict_on(trail, level_numbered(349).par)
  expect (verdict.par, verdict.desk) == (:lost_by(2), :unknown)
  expect verdict.way_back is :entry(1..=2)
}

test "a move that has dropped off isn't blamed, and nor is the oldest that's left" {
  var trail = played(2, "Lunch menu left, Lunch menu right, Lunch menu left")
  trail.drop_oldest()
  expect verdict_on(trail, 6)
    == Verdict { par: :lost_by(1), desk: :lost_by(1), way_back: :entry(0) }
  trail.drop_oldest()
  expect verdict_on(trail, 6)
    == Verdict { par: :lost_somewhere, desk: :lost_somewhere, way_back: :restart_desk }
}

test "if only par is lost, and by a move that has dropped off, Go back goes as far as it can" {
  var trail = played(1, "Budget 1 right, Budget 1 left, ".repeat(20) + "Budget 1 right")
  for _ in 0..10 { trail.drop_oldest() }
  expect verdict_on(trail, 3) == Verdict { par: :lost_somewhere, desk: :kept, way_back: :entry(0) }
}

const surface = Surface { width: 4, height: 3, jaws: Square { x: 1, y: 1 } }

type Column = Int where 0 <= it <= 2
type Row = Int where 0 <= it <= 1
type Pick = Int where 0 <= it < 4
type Game = List<(Pick, Direction)> where it.size <= 16

// No finish on so small a desk is anywhere near this long.
const no_limit = 1000

// The page's start can always be finished, so this is none if the deal can't.
fn small_game(spots: [(Column, Row)], game: Game) -> (Trail, Int)? {
  topics: List<Topic> = [:budget, :lunch, :budget, :budget]
  papers =
    List.filled_by(4, i => (topics[i], Area { x: spots[i].0, y: spots[i].1, width: 2, height: 2 }))
  start = Desk.lay_out(surface, papers, []) else panic("no room")
  if not has_finish_within(start, no_limit) { return none }
  var par = 3, trail = Trail(start)
  while not has_finish_within(start, par) { par += 3 }
  for (sheet, direction) in game {
    trail.slide(sheet, direction) catch _ {}
  }

  (trail, par)
}

// The model tries each position in turn, with a search that isn't the solver.
fn first_lost(trail: Trail, limit: Int) -> Int? {
  trail.entries.find_where(
    it => it.play.desk.moves > limit or not has_finish_within(it.play.desk, limit)
  )
}

test "with enough patience it names the first move that lost each, and is never in doubt" (
  spots: [(Column, Row); 4],
  game: Game,
) {
  set_time_limit(120s)
  (trail, par) = small_game(spots, game) else return
  (par_lost, desk_lost) = (first_lost(trail, par), first_lost(trail, no_limit))
  verdict = verdict_on(trail, par)
  expect verdict.par == (par_lost.map(move => Fate.lost_by(move)) else :kept)
  expect verdict.desk == (desk_lost.map(move => Fate.lost_by(move)) else :kept)
  expect verdict.way_back
    == ((desk_lost else par_lost).map(move => WayBack.entry(move - 1)) else :needless)
}

fn expect_no_lie(fate: Fate, lost: Int?) {
  match fate {
    :kept => expect lost is none
    :lost_by(move) => expect lost == move
    :lost_somewhere => expect lost is not none
    :unknown => {}
  }
}

test "with little patience or memory it still ends, never lies, and leads where a hint can go on" (
  spots: [(Column, Row); 4],
  game: Game,
  extra_positions: u8,
  dropped: Pick,
) {
  set_time_limit(120s)
  (whole, par) = small_game(spots, game) else return
  var trail = copy whole
  for _ in 0..min(dropped, whole.at) { trail.drop_oldest() }
  limit = Int(extra_positions) + 1
  verdict = verdict_on(trail, par, limit: limit, effort: 1)
  expect_no_lie(verdict.par, first_lost(trail, par))
  expect_no_lie(verdict.desk, first_lost(trail, no_limit))
  if verdict.way_back is :entry(entry) {
    var search = Search(trail.entries[entry].play.desk)
    expect search.advance(limit) is :found(_)
  }
}
