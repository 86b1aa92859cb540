// The desks that come after Friday's. Each is dealt from its number, so it's the same for everyone,
// and a deal is only kept once the solver has finished it.
import random { Rng }
import ./clutter { Kind, Thing }
import ./desk { Desk, Surface }
import ./grid { Area, Square }
import ./level { Level }
import ./pile { Topic }
import ./solver { Search, fewest_moves_left }

const in_trays: List<List<Topic>> = [
  [:budget, :budget, :minutes, :minutes, :lunch],
  [:pitch, :pitch, :pitch, :lunch],
  [:minutes, :minutes, :pitch, :pitch, :lunch],
  [:budget, :budget, :minutes, :minutes, :pitch, :pitch],
  [:minutes, :minutes, :minutes, :lunch, :lunch],
]

const paper_sizes = [(2, 3), (2, 3), (3, 2), (3, 2), (2, 2), (3, 3)]

const greetings: List<Text> = [
  "Everyone else has gone home.",
  "The cleaners have been and gone.",
  "The lights keep turning themselves off. I sympathize.",
  "This one was found behind the radiator.",
]

// A deal that takes the solver longer than this is thrown back, so that a desk opens quickly.
const effort_per_deal = 500

const least_par = 9

// The best of this many deals is kept.
const shortlist = 8

pub fn overtime_level(number: Int) -> Level {
  var rng = random.new(u64(number)), solved = List<(Desk, Int)>()
  while solved.size < shortlist {
    desk = deal(edit rng, in_trays[number % in_trays.size]) else continue
    var search = Search(desk)
    if search.advance(effort_per_deal) is :found(route) and route.size >= least_par {
      solved.push((desk, route.size))
    }
  }

  // The best puzzle is the one that takes the most moves beyond what it seems to need.
  (start, par) =
    solved.max_by(((desk, moves)) => 2 * moves - fewest_moves_left(desk)) else panic("no deals")
  Level { title: "After hours", greeting: greetings[number % greetings.size], par, start }
}

// It's none if the things don't fit, or if a sheet would start out of sight.
fn deal(edit rng: Rng, in_tray: [Topic]) -> Desk? {
  width = 6 + rng.below(2)
  surface = Surface { width, height: 5, jaws: Square { x: 1 + rng.below(width - 2), y: 2 } }
  var papers = in_tray.map(topic => (topic, scatter(edit rng, surface)))
  rng.shuffle(edit papers)
  kinds: List<Kind> = [:mug, if rng.below(2) == 0 { :mug } else { :eraser }]
  things = kinds.map(kind => {
    Thing { kind, square: Square { x: rng.below(width), y: rng.below(surface.height) } }
  })

  desk = try Desk.lay_out(surface, papers, things)
  if shows_every_sheet(desk) { desk } else { none }
}

fn scatter(edit rng: Rng, surface: Surface) -> Area {
  (width, height) = paper_sizes[rng.below(paper_sizes.size)]
  x = rng.below(surface.width - width + 1)
  Area { x, y: rng.below(surface.height - height + 1), width, height }
}

fn shows_every_sheet(desk: Desk) -> Bool {
  var showing = Set<Int>()
  for y in 0..desk.surface.height {
    for x in 0..desk.surface.width {
      if desk.layers_at(Square { x, y }).last() is some(top) { showing.add(top) }
    }
  }

  showing.size == desk.sheets.size
}
