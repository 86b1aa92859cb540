// What the stapler is sure can't be finished, which is all that it may warn of.
import ./desk { Desk }
import ./route { AnyRoute, finishes, is_lost }
import ./solver { Search }
import ./trail { Trail }

pub type LostDesks { desks: Set<Desk> }
  claim every desk in @desks { is_lost(desk) }

pub fn LostDesks.new() -> LostDesks { LostDesks { desks: Set() } }

pub spec fn LostDesks.has(self, desk: Desk) -> Bool { @desks.has(desk) }

// Whether the present position is one of these, or came from one. No move can save a lost desk.
pub fn LostDesks.dooms(self, trail: Trail) -> Bool {
  claim if result { is_lost(trail.present().desk) }
  claim result == any entry in 0..=trail.at { @has(trail.entries[entry].play.desk) }

  for entry in reverse 0..=trail.at {
    if @desks.has(trail.entries[entry].play.desk) {
      proof stays_lost(trail, entry, trail.at)
      return true
    }
  }

  false
}

// Adds the desk that a search began from, if it has found that there's no finish.
pub fn LostDesks.learn_from(edit self, search: Search) {
  claim every desk in old @desks { @has(desk) }

  if search.lost_start() is some(desk) { _ = @desks.add(desk) }
}

// Adds a position that's doomed, so that it's still known once its trail has been changed.
pub fn LostDesks.keep_present(edit self, trail: Trail) {
  claim every desk in old @desks { @has(desk) }
  claim @has(trail.present().desk) == (old self).dooms(trail)

  if @dooms(trail) { _ = @desks.add(trail.present().desk) }
}

// A route from a position is also one from the position before it, with the move between in front.
proof fn stays_lost(trail: Trail, from: Int, to: Int) {
  require 0 <= from <= to < trail.entries.size and is_lost(trail.entries[from].play.desk)
  claim is_lost(trail.entries[to].play.desk)
  decreases to

  if to == from { return }
  stays_lost(trail, from, to - 1)
  (before, after) = (trail.entries[to - 1].play, trail.entries[to])
  move = after.move else return
  prove every route: AnyRoute { not finishes(after.play.desk, route.moves) } by {
    prove not finishes(before.desk, AnyRoute { moves: [move] + route.moves }.moves)
  }
}
