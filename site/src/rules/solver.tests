import ./brute_force { has_finish_within }
import ./clutter { Kind, Thing }
import ./desk { Surface }
import ./grid { Area, Square }
import ./pile { Sheet, Topic }

const surface = Surface { width: 4, height: 3, jaws: Square { x: 1, y: 1 } }

type Column = Int where 0 <= it <= 2
type Row = Int where 0 <= it <= 1
data Spot { x: Column, y: Row }

fn page(topic: Topic, spot: Spot) -> (Topic, Area) {
  (topic, Area { x: spot.x, y: spot.y, width: 2, height: 2 })
}

// The model tries every move from every desk, with no guessing.
fn fewest_moves_by_brute_force(start: Desk) -> Int? {
  var waiting = Deque<Desk>(), seen = Set<(List<Sheet>, List<Thing>, Int)>()
  waiting.push_back(start)
  while waiting.pop_front() is some(desk) {
    if desk.outcome() == :finished { return desk.moves }
    for sheet in 0..desk.sheets.size {
      for direction in Direction.all {
        next = desk.after(sheet, direction) catch _ { continue }
        if seen.add((next.sheets, next.things, next.moves % 3)) { waiting.push_back(next) }
      }
    }
  }

  none
}

fn expect_agreement(start: Desk) {
  var search = Search(start)
  match search.advance(1_000_000) {
    :searching => panic("a desk this small can't take so long")
    :hopeless(_) => expect fewest_moves_by_brute_force(start) is none
    :found(route) => {
      var desk = start
      for move in route {
        expect desk.moves + fewest_moves_left(desk) <= start.moves + route.size
        desk = desk.after(move.sheet, move.direction)
      }

      expect desk.outcome() == :finished
      expect fewest_moves_by_brute_force(start) == desk.moves
      expect has_finish_within(start, desk.moves)  // That search has to be able to say yes, too.
    }
  }
}

test "the route past a menu and a thing is as short as any" (spots: [Spot; 3], is_mug: Bool) {
  papers = [page(:budget, spots[0]), page(:lunch, spots[1]), page(:budget, spots[2])]
  thing = Thing { kind: if is_mug { :mug } else { :eraser }, square: Square { x: 2, y: 2 } }
  start = Desk.lay_out(surface, papers, [thing])
    else Desk.lay_out(surface, papers, [])
    else panic("no room")
  expect_agreement(start)
}

test "the route through two reports is as short as any" (spots: [Spot; 4]) {
  papers = List.filled_by(4, i => page(if i % 2 == 0 { :budget } else { :pitch }, spots[i]))
  expect_agreement(Desk.lay_out(surface, papers, []) else panic("no room"))
}

fn card(x: Int, y: Int) -> (Topic, Area) { (:budget, Area { x, y, width: 1, height: 1 }) }

// Small sheets start far enough off that it pays to staple the menus, and slide them out as one.
test "the route past two menus in the jaws is as short as any" {
  set_time_limit(120s)
  menus = [page(:lunch, Spot { x: 1, y: 0 }), page(:lunch, Spot { x: each(0, 1), y: 1 })]
  papers = menus[..] + [card(3, 0), card(each(0..4), each(0..3))]
  expect_agreement(Desk.lay_out(surface, papers, []) else panic("no room"))
}

type Tray = three_sheets | two_menus | three_sheets_and_two_menus | two_reports_and_a_menu

table topics_in(tray: Tray) -> List<Topic> {
  :three_sheets               => [:budget, :lunch, :budget, :budget]
  :two_menus                  => [:lunch, :budget, :lunch, :budget]
  :three_sheets_and_two_menus => [:budget, :lunch, :lunch, :budget, :budget]
  :two_reports_and_a_menu     => [:pitch, :budget, :lunch, :budget, :pitch]
}

type Pick = Int where 0 <= it < 5
type Opening = List<(Pick, Direction)> where it.size <= 12

// A hint starts from the middle of a game, where sheets may be joined and the bite may be near.
test "the route from any position is as short as any" (
  tray: Tray,
  spots: [Spot; 5],
  kind: Kind,
  opening: Opening,
) {
  set_time_limit(120s)
  topics = topics_in(tray)
  papers = List.filled_by(topics.size, i => page(topics[i], spots[i]))
  var desk = Desk.lay_out(surface, papers, [Thing { kind, square: Square { x: 3, y: 2 } }])
    else Desk.lay_out(surface, papers, [])
    else panic("no room")
  for (position, direction) in opening {
    next = desk.after(position % topics.size, direction) catch _ { continue }
    if next.outcome() == :playing { desk = next }
  }

  expect_agreement(desk)
}

test "a desk is hopeless if the menu can never leave the jaws" {
  menu = (Topic.lunch, Area { x: 0, y: 0, width: 3, height: 3 })
  papers = [page(:budget, Spot { x: 2, y: 0 }), page(:budget, Spot { x: 2, y: 1 }), menu]
  var search = Search(Desk.lay_out(surface, papers, []) else panic("no room"))
  expect search.advance(1) == :searching
  expect search.advance(1000) is :hopeless(_)
}
