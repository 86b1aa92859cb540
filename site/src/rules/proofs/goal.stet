part of goal

// Why what's lost stays lost. A route from a position is also one from the position before it, once
// the move between them is put in front.

proof fn route_reaches_back(trail: Trail, entry: Int, goal: Goal, route: [Move]) {
  require 0 < entry <= trail.at and meets(trail.entries[entry].play.desk, route, goal)
  claim is_possible(trail, entry - 1, goal)

  (before, after) = (trail.entries[entry - 1].play, trail.entries[entry])
  move = after.move else return
  prove meets(before.desk, AnyRoute { moves: [move] + route }.moves, goal)
}

proof fn was_possible_all_along(trail: Trail, entry: Int, goal: Goal) {
  require is_possible(trail, entry, goal)
  claim every earlier in 0..=entry { is_possible(trail, earlier, goal) }
  decreases entry

  if entry == 0 { return }
  prove every route: AnyRoute {
    if meets(trail.entries[entry].play.desk, route.moves, goal) {
      is_possible(trail, entry - 1, goal)
    }
  } by {
    route_reaches_back(trail, entry, goal, route.moves)
  }

  was_possible_all_along(trail, entry - 1, goal)
}

pub proof fn lost_stays_lost(trail: Trail, goal: Goal) {
  claim every entry in 0..=trail.at {
    if is_possible(trail, entry, goal) {
      every earlier in 0..=entry { is_possible(trail, earlier, goal) }
    }
  } by {
    was_possible_all_along(trail, entry, goal)
  }
}
