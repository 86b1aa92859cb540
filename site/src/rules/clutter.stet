// The mugs and erasers on a desk, and how a moving sheet shoves them.
import ./grid { Direction, Square }
import ./pile { Sheet, bundle_covers }

pub type Kind = mug | eraser

// An eraser that has been shoved over the edge keeps its square, which is then outside the desk.
pub data Thing { kind: Kind, square: Square }

pub fn are_apart(things: [Thing]) -> Bool {
  claim result == every b in 0..things.size {
    every a in 0..b { things[a].square != things[b].square }
  }

  for later, thing in things {
    if things[..later].any(other => other.square == thing.square) { return false }
  }

  true
}

// Where the things end up if a bundle slides, whether or not there's room for them there.
pub fn shoved(things: [Thing], sheets: [Sheet], bundle: Int, direction: Direction) -> List<Thing> {
  claim result.size == things.size

  // A thing goes one square along just if the bundle, or another thing, comes onto its square.
  claim every i, thing in things {
    is_hit = bundle_covers(sheets, bundle, thing.square.step_back(direction))
      or any j in 0..things.size { result[j] != things[j] and result[j].square == thing.square }
    square = if is_hit { thing.square.step(direction) } else { thing.square }
    result[i] == Thing { ..thing, square }
  }

  nudges = things.map(thing => Nudge {
    from: thing.square,
    to: thing.square.step(direction),
    happens: bundle_covers(sheets, bundle, thing.square.step_back(direction)),
  })

  final = with_knock_ons(nudges)
  List.filled_by(things.size, i => {
    Thing { ..things[i], square: if final[i].happens { final[i].to } else { final[i].from } }
  })
}

// The step that a thing would take if it were shoved, and whether it is.
data Nudge { from: Square, to: Square, happens: Bool }

// Passes each shove on to the things that stand in line in front of it.
fn with_knock_ons(direct: [Nudge]) -> List<Nudge> {
  claim result.size == direct.size
  claim every i, nudge in direct {
    result[i] == Nudge { ..nudge, happens: nudge.happens or is_entered(result, nudge.from) }
  }

  var nudges: List<Nudge> = direct
  while nudges.find_where(it => not it.happens and is_entered(nudges, it.from)) is some(next) {
    nudges[next].happens = true
  }

  nudges
}

fn is_entered(nudges: [Nudge], square: Square) -> Bool {
  nudges.any(nudge => nudge.happens and nudge.to == square)
}
