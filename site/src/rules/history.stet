// All that Undo and Redo can reach on a desk: this game's trail, and those beyond its restarts.
import ./desk { Desk }
import ./grid { Direction }
import ./trail { Trail }

// A restart that was undone. `from` is the entry at which it was made, and `trail` is what it
// began.
data Restart { from: Int, trail: Trail }

// Undo takes the last of `earlier`, and Redo the last of `later`. A step is a move or a restart.
pub type History {
  pub readonly trail: Trail,
  earlier: List<Trail> = [],
  later: List<Restart> = [],
  max_steps: Int,
}

pub fn History.new(start: Desk, max_steps: Int = 1000) -> History {
  claim result.trail == Trail(start)

  History { trail: Trail(start), max_steps }
}

pub fn History.can_undo(self) -> Bool { @trail.at > 0 or not @earlier.is_empty() }

pub fn History.can_redo(self) -> Bool {
  @trail.at < @trail.entries.size - 1 or not @later.is_empty()
}

// Makes a move, or fails with the desk's Refusal.
pub fn History.slide(edit self, picked: Int, direction: Direction) {
  require 0 <= picked < @trail.present().desk.sheets.size
  claim if fails { self == old self }
  claim if succeeds {
    @trail.present() == (old @trail).present().after(picked, direction)
  }

  @trail.slide(picked, direction)
  @note_new_step()
}

pub fn History.restart_from(edit self, start: Desk) {
  claim @trail.entries.size == 1 and @trail.present() == Trail(start).present()

  @earlier.push(replace(edit @trail, Trail(start)))
  @note_new_step()
}

fn History.note_new_step(edit self) {
  @later.clear()
  if @trail.at + @earlier.sum(trail => trail.at + 1) <= @max_steps { return }
  if @earlier.is_empty() {
    @trail.drop_oldest()
  } else if @earlier[0].at > 0 {
    @earlier[0].drop_oldest()
  } else {
    @earlier.remove(0)
  }
}

// Each of these three returns false, and does nothing, if there's nowhere else to go.
pub fn History.undo(edit self) -> Bool {
  if @trail.at > 0 { return @go_to(@trail.at - 1) }
  before = @earlier.pop() else return false
  @later.push(Restart { from: before.at, trail: replace(edit @trail, before) })
  true
}

pub fn History.redo(edit self) -> Bool {
  if @later.last()?.from == @trail.at and @later.pop() is some(undone) {
    @earlier.push(replace(edit @trail, undone.trail))
    return true
  }

  @trail.at < @trail.entries.size - 1 and @go_to(@trail.at + 1)
}

pub fn History.go_to(edit self, entry: Int) -> Bool {
  require 0 <= entry < @trail.entries.size
  claim @trail.entries == old @trail.entries
  claim @trail.at == entry and result == (entry != old @trail.at)

  if entry == @trail.at { return false }

  // Going past a restart that was undone leaves it behind, as a new move would.
  if @later.last() is some(undone) and entry > undone.from { @later.clear() }
  @trail.go_to(entry)
  true
}
