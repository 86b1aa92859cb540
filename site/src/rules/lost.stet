// What the stapler is sure can't be finished, which is all that it may warn of.
import ./desk { Desk }
import ./goal { lost_stays_lost }
import ./route { is_lost }
import ./solver { LostDesk }
import ./trail { Trail }

pub type LostDesks { desks: Set<Desk> }
  claim every desk in @desks { is_lost(desk) }

pub fn LostDesks.new() -> LostDesks { LostDesks { desks: Set() } }

pub spec fn LostDesks.has(self, desk: Desk) -> Bool { @desks.has(desk) }

// Whether the present position is one of these, or came from one. No move can save a lost desk.
pub fn LostDesks.dooms(self, trail: Trail) -> Bool {
  claim if result { is_lost(trail.present().desk) }
  claim result == any entry in 0..=trail.at { @has(trail.entries[entry].play.desk) }

  for entry in reverse 0..=trail.at {
    if @desks.has(trail.entries[entry].play.desk) {
      proof lost_stays_lost(trail, :finish)
      return true
    }
  }

  false
}

pub fn LostDesks.add(edit self, lost: LostDesk) {
  claim every desk in old @desks { @has(desk) }
  claim @has(lost.desk)

  _ = @desks.add(lost.desk)
}

// Adds a position that's doomed, so that it's still known once its trail has been changed.
pub fn LostDesks.keep_present(edit self, trail: Trail) {
  claim every desk in old @desks { @has(desk) }
  claim @has(trail.present().desk) == (old self).dooms(trail)

  if @dooms(trail) { _ = @desks.add(trail.present().desk) }
}
