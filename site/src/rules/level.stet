// A puzzle: a desk to start from, and the score to aim for.
import ./clutter { Thing }
import ./desk { Desk, Surface, moves_per_bite }
import ./grid { Area, Square }
import ./pile { Topic }

// `greeting` is what the stapler says first, and `par` is the fewest moves that finish the desk.
pub data Level { title: Text, greeting: Text, par: Int, start: Desk }

// `plan` has a string for each row of the desk, in which X is the jaws, m is a mug and e is an
// eraser. `papers` goes from the bottom of the pile up.
pub fn level(
  title: Str,
  greeting: Str,
  par: Int = 0,
  plan: [Str] = [],
  papers: [(Topic, Area)] = [],
) -> Level {
  jaws = squares_marked(plan, 'X')[0]
  surface = Surface { width: plan[0].size, height: plan.size, jaws }
  mugs = squares_marked(plan, 'm').map(square => Thing { kind: :mug, square })
  erasers = squares_marked(plan, 'e').map(square => Thing { kind: :eraser, square })
  start = Desk.lay_out(surface, papers, mugs + erasers) else panic("{title} doesn't fit its desk")
  Level { title, greeting, par, start }
}

pub fn sheet(topic: Topic, at: (Int, Int) = (0, 0), size: (Int, Int) = (2, 3)) -> (Topic, Area) {
  (topic, Area { x: at.0, y: at.1, width: size.0, height: size.1 })
}

fn squares_marked(plan: [Str], mark: u8) -> List<Square> {
  var squares = List<Square>()
  for y, row in plan {
    for x, letter in row.bytes {
      if letter == mark { squares.push(Square { x, y }) }
    }
  }

  squares
}

pub type Stars = Int where 1 <= it <= 3

// A desk always ends on a bite, so the next best thing to par is one bite more.
pub fn stars_for(moves: Int, par: Int) -> Stars {
  claim (result == 3) == (moves <= par)
  claim (result == 1) == (moves > par + 3)

  if moves <= par { 3 } else if moves <= par + moves_per_bite { 2 } else { 1 }
}
