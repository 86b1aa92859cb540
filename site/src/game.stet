// The game that's being played, and everything that the player can do to it.
import router
import ./progress
import ./recent
import ./rules/catalog { DeskNumber, last_desk, level_numbered }
import ./rules/grid { Direction }
import ./rules/history { History }
import ./sounds

// The address says which desk is open, so that Back works and a desk can be sent to a friend.
live addressed = desk_number(router.query("desk"))

fn desk_number(query: Str?) -> DeskNumber? { DeskNumber.of(try (try query).to_int()) }

pub var number: DeskNumber = @addressed else min(progress.record.first_unfinished(), last_desk)
pub var level = level_numbered(@number)
pub var history = History(@level.start)

// The position in the pile of the sheet that the arrow keys slide.
pub var picked = @level.start.sheets.size - 1

// A sheet is picked by its name in the pile, as a key or a hint also does, or by its place on the
// desk. Only the first lets it be dragged out from under other sheets.
pub type Picking = by_name | by_place

pub var picking = Picking.by_place

// This goes up with every change to the game.
pub var version = 0

// This goes up with every change of position or desk but a move.
var jumps = 0

// No two visits to a position are the same, even if the desk is.
pub data Position { jumps: Int, moves: Int }

pub live position = Position { jumps: @jumps, moves: @desk.moves }

// Whether the latest change was a move that ended in a bite. Undoing back to a bite isn't one.
pub var has_just_bitten = false

pub live play = @history.trail.present()
pub live can_undo = @history.can_undo()
pub live can_redo = @history.can_redo()
pub live desk = @play.desk
pub live outcome = @desk.outcome()
pub live can_go_on = @outcome == :finished and @number < last_desk

task follow_address {
  restart on @addressed

  wanted = @addressed else return router.replace("?desk={@number}")
  if wanted != @number { open(wanted) }
}

fn open(wanted: DeskNumber) {
  @number = wanted
  @level = level_numbered(wanted)
  @history = History(@level.start)
  pick(@level.start.sheets.size - 1, :by_place)
  note_jump()
}

pub fn go_to_next_desk() {
  if @can_go_on { router.push("?desk={@number + 1}") }
}

pub fn pick(sheet: Int, how: Picking) {
  @picked = sheet
  @picking = how
  note_change()
}

// Returns false if something was in the way.
pub fn slide(direction: Direction) -> ignorable Bool {
  @history.slide(@picked, direction) catch why {
    if recent.refusal is none { sounds.refused() }  // A drag goes on trying, and once is enough.
    recent.note(:move_refused(why))
    return false
  }

  @has_just_bitten = @play.bite is not none
  sounds.moved(@has_just_bitten, @outcome)
  if @outcome == :finished { progress.note_finish(@number, @desk.moves) }
  note_change()
  true
}

pub fn undo() {
  if @history.undo() { note_jump() }
}

pub fn redo() {
  if @history.redo() { note_jump() }
}

// `entry` is an index in the trail.
pub fn go_to(entry: Int) {
  if @history.go_to(entry) { note_jump() }
}

// This can be undone too, in case it was pressed by mistake.
pub fn restart_desk() {
  if @desk.moves > 0 { @history.restart_from(@level.start) }
  note_jump()
}

fn note_jump() {
  @jumps += 1
  @has_just_bitten = false
  note_change()
}

fn note_change() {
  recent.note(:game_changed)
  @version += 1
}
