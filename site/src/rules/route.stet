// Routes, and what it means for one to finish a desk.
import ./desk { Desk }
import ./grid { Direction }

// `sheet` is a position in the pile.
pub data Move { sheet: Int, direction: Direction }

// A List has a greatest size. This doesn't, so a proof can always put one more move in front.
pub spec data AnyRoute { moves: List<Move> }

// The desk after a move, or none if the move is refused.
pub fn made(desk: Desk, move: Move) -> Desk? {
  claim if 0 <= move.sheet < desk.sheets.size {
    (result is not none) == (desk.after(move.sheet, move.direction) succeeds)
  }

  claim if result is some(moved) {
    0 <= move.sheet < desk.sheets.size and moved == desk.after(move.sheet, move.direction)
  }

  if not (0 <= move.sheet < desk.sheets.size) { return none }
  next = desk.after(move.sheet, move.direction) catch _ { return none }
  next
}

// Whether a player can make each of these moves in turn, and has then finished the desk.
pub spec fn finishes(desk: Desk, route: [Move]) -> Bool {
  claim if result { desk.outcome() != :spoiled }

  move = route.first() else return desk.outcome() == :finished
  made(desk, move) is some(next) and finishes(next, route[1..])
}

pub spec fn is_lost(desk: Desk) -> Bool {
  every route: AnyRoute { not finishes(desk, route.moves) }
}

pub spec fn is_shortest(desk: Desk, route: [Move]) -> Bool {
  finishes(desk, route) and every other: List<Move> {
    if finishes(desk, other) { route.size <= other.size }
  }
}
