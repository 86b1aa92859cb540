// The solver's guess at how many moves a desk still needs. If it were ever too high, the route that
// the solver finds might not be the shortest.
import ./desk { Desk, moves_per_bite }
import ./grid { Area, Direction, Square }
import ./pile { Sheet, Topic, bitten, bundle_covers, slid }
import ./route { Move, finishes, made }

part proofs/guess

pub fn fewest_moves_left(desk: Desk) -> Int {
  claim result == guess(desk.sheets, desk.surface.jaws, desk.moves % 3)

  // Each unfinished report needs a bite of its own.
  reports = Topic.all.count(topic => needs_stapling(desk, topic))
  if reports == 0 { return 0 }

  // Every set but the last has to leave the jaws, if it's in them or has to go there. One slide may
  // do for several menus, since a bite can join them first.
  exits = Topic.all.count(topic => needs_stapling(desk, topic) or is_in_jaws(desk, topic)) - 1
  slides = slides_to_jaws(desk) + exits
  first_bite = desk.moves_until_bite()
  later_bites = max(reports - 1, (slides - first_bite).ceil_div(moves_per_bite))
  first_bite + later_bites * moves_per_bite
}

fn needs_stapling(desk: Desk, topic: Topic) -> Bool {
  claim result == is_scattered(desk.sheets, topic)

  topic != :lunch and not desk.is_gathered(topic)
}

fn is_in_jaws(desk: Desk, topic: Topic) -> Bool {
  claim result == is_over(desk.sheets, desk.surface.jaws, topic)

  desk.sheets.any(sheet => sheet.topic == topic and sheet.area.covers(desk.surface.jaws))
}

// Each bundle that needs stapling has to get to the jaws by itself.
fn slides_to_jaws(desk: Desk) -> Int {
  claim result == travel(desk.sheets, desk.surface.jaws, desk.sheets.size)

  var slides = 0
  for i, sheet in desk.sheets {
    if desk.is_lowest_in_bundle(i) and needs_stapling(desk, sheet.topic) {
      slides += steps_to_jaws(desk, i)
    }
  }

  slides
}

// The fewest slides after which a sheet, or one that's stapled to it, is in the jaws.
fn steps_to_jaws(desk: Desk, sheet: Int) -> Int {
  require 0 <= sheet < desk.sheets.size
  claim result == nearest(desk.sheets, desk.surface.jaws, sheet, desk.sheets.size)

  (bundle, jaws) = (desk.sheets[sheet].bundle, desk.surface.jaws)
  var steps = desk.sheets[sheet].area.steps_to(jaws)
  for other in desk.sheets {
    if other.bundle == bundle { steps = min(steps, other.area.steps_to(jaws)) }
  }

  steps
}

// No route finishes a desk in fewer moves than the guess.
pub proof fn guess_is_low(desk: Desk, route: [Move]) {
  require finishes(desk, route)
  claim guess(desk.sheets, desk.surface.jaws, desk.moves % 3) <= route.size

  if route.first() is some(move) and made(desk, move) is some(next) {
    guess_is_low(next, route[1..])
    guess_falls_by_one(desk, move, next)
  }
}
