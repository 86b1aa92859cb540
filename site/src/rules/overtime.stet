// The desks that come after Friday's. Each is dealt from its number, so it's the same for everyone,
// and its par is worked out by the solver when it's opened.
import random { Rng }
import ./clutter { Kind, Thing }
import ./desk { Desk, Surface }
import ./grid { Area, Square }
import ./level { Level }
import ./pile { Topic }
import ./route { Move, is_shortest }
import ./solver { Search }
import ./week { week }

const in_trays: List<List<Topic>> = [
  [:budget, :budget, :minutes, :minutes, :lunch],
  [:pitch, :pitch, :pitch, :lunch],
  [:minutes, :minutes, :pitch, :pitch, :lunch],
  [:budget, :budget, :minutes, :minutes, :pitch, :pitch],
  [:minutes, :minutes, :minutes, :lunch, :lunch],
]

const paper_sizes = [(2, 3), (2, 3), (3, 2), (3, 2), (2, 2), (3, 3)]

const greetings: List<Text> = [
  "Everyone else has gone home.",
  "The cleaners have been and gone.",
  "The lights keep turning themselves off. I sympathize.",
  "This one was found behind the radiator.",
]

pub const first_overtime = week.size + 1

// How many deals each desk throws back before the one that it keeps. Those were chosen once, as the
// best puzzles, and are written down so that no change to the solver can swap a desk.
const deals_thrown_back: List<Int> = [
  5, 0, 1, 4, 10, 27, 15, 0, 23, 0, 21, 0, 3, 10, 7, 0, 3, 2, 4, 3,
  49, 6, 2, 1, 2, 19, 8, 2, 11, 4, 10, 0, 2, 11, 10, 24, 3, 5, 54, 8,
  42, 12, 2, 11, 11, 7, 4, 1, 20, 9, 11, 5, 1, 7, 8, 12, 0, 3, 37, 2,
  2, 6, 4, 22, 0, 29, 0, 5, 20, 7, 25, 1, 4, 11, 1, 3, 2, 8, 2, 6,
  52, 0, 10, 30, 5, 25, 5, 2, 8, 5, 2, 3, 10, 23, 2, 5, 9, 0, 21, 3,
  67, 2, 2, 35, 3, 32, 13, 0, 23, 1, 9, 1, 1, 16, 2, 60, 12, 5, 3, 0,
  6, 12, 4, 9, 13, 10, 2, 4, 14, 5, 18, 1, 3, 47, 4, 20, 0, 3, 61, 9,
  2, 1, 0, 34, 0, 31, 0, 0, 14, 2, 22, 7, 1, 24, 3, 12, 3, 12, 2, 9,
  21, 8, 3, 13, 9, 25, 6, 1, 36, 0, 11, 1, 8, 22, 0, 50, 12, 8, 0, 6,
  37, 5, 0, 1, 1, 54, 0, 4, 26, 1, 28, 4, 4, 29, 9, 26, 1, 1, 22, 15,
  11, 3, 5, 3, 2, 26, 2, 0, 19, 3, 8, 1, 0, 1, 1, 25, 10, 1, 12, 2,
  29, 0, 7, 19, 8, 15, 2, 1, 36, 1, 21, 2, 9, 41, 2, 81, 11, 1, 3, 10,
  2, 3, 7, 1, 1, 27, 14, 1, 7, 2, 70, 2, 1, 25, 9, 19, 3, 1, 13, 13,
  5, 9, 0, 11, 16, 36, 6, 0, 24, 13, 5, 0, 8, 2, 13, 0, 0, 4, 3, 1,
  25, 1, 7, 8, 2, 46, 8, 8, 57, 20, 7, 6, 1, 17, 2, 30, 2, 0, 18, 0,
  33, 0, 12, 5, 1, 28, 8, 5, 5, 3, 1, 7, 4, 9, 13, 25, 10, 1, 4, 10,
  12, 6, 4, 7, 4, 35, 3, 5, 22, 9, 29, 3, 3, 16, 13, 9, 15, 7, 7, 12,
  3, 2, 6, 4, 0, 19, 0, 5, 23, 0, 23, 1, 0, 18, 9, 40, 1, 0, 8, 15,
  9, 7, 5, 9, 0, 10, 1, 4, 8, 1, 30, 2, 3, 17, 9, 66, 11, 11, 11, 9,
  12, 11, 8, 42, 2, 10, 1, 2, 20, 0, 52, 11, 0, 73, 7, 53, 10, 7, 11, 0,
  8, 0, 3, 18, 4, 30, 1, 8, 3, 4, 8, 7, 0, 4, 1, 8, 3, 3, 26, 1,
  43, 1, 3, 13, 7, 38, 12, 3, 25, 0, 53, 5, 1, 32, 2, 12, 1, 0, 4, 2,
  20, 12, 6, 30, 1, 34, 1, 2, 42, 1, 33, 2, 0, 13, 0, 33, 0, 10, 1, 3,
  46, 3, 0, 0, 6, 20, 1, 0, 0, 3, 4, 1, 1, 1, 3, 25, 0, 6, 13, 1,
  50, 0, 4, 3, 4,
]

// No desk that's kept needs nearly this much.
const effort_for_par = 10_000

pub fn overtime_level(number: Int) -> Level {
  // Some route finishes it in par, and none does in fewer.
  claim any route: List<Move> {
    is_shortest(result.start, route) and route.size == result.par
  }

  start = kept_deal(number)
  var search = Search(start)
  :found(shortest) = search.advance(effort_for_par) else panic("desk {number} has no finish")
  greeting = greetings[number % greetings.size]
  Level { title: "After hours", greeting, par: shortest.size, start }
}

fn kept_deal(number: Int) -> Desk {
  var rng = random.new(u64(number)), to_throw_back = deals_thrown_back[number - first_overtime]
  loop {
    desk = deal(edit rng, in_trays[number % in_trays.size]) else continue
    if to_throw_back == 0 { return desk }
    to_throw_back -= 1
  }
}

// It's none if the things don't fit, or if a sheet would start out of sight.
fn deal(edit rng: Rng, in_tray: [Topic]) -> Desk? {
  width = 6 + rng.below(2)
  surface = Surface { width, height: 5, jaws: Square { x: 1 + rng.below(width - 2), y: 2 } }
  var papers = in_tray.map(topic => (topic, scatter(edit rng, surface)))
  rng.shuffle(edit papers)
  kinds: List<Kind> = [:mug, if rng.below(2) == 0 { :mug } else { :eraser }]
  things = kinds.map(kind => {
    Thing { kind, square: Square { x: rng.below(width), y: rng.below(surface.height) } }
  })

  desk = try Desk.lay_out(surface, papers, things)
  if shows_every_sheet(desk) { desk } else { none }
}

fn scatter(edit rng: Rng, surface: Surface) -> Area {
  (width, height) = paper_sizes[rng.below(paper_sizes.size)]
  x = rng.below(surface.width - width + 1)
  Area { x, y: rng.below(surface.height - height + 1), width, height }
}

fn shows_every_sheet(desk: Desk) -> Bool {
  var showing = Set<Int>()
  for y in 0..desk.surface.height {
    for x in 0..desk.surface.width {
      if desk.layers_at(Square { x, y }).last() is some(top) { showing.add(top) }
    }
  }

  showing.size == desk.sheets.size
}
