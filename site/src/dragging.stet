// Dragging a sheet with a mouse or a finger. Each square that it crosses is a move.
import browser
import ./game
import ./picture/placing { Placing }
import ./picture/pull { Point, point_under, pulls }
import ./rules/grid { Direction }
import ./rules/pile { bundle_covers }
import ./stage

// `anchor` is where the point that was grabbed now lies. `version` is the game's, as the drag last
// left it, so that the drag can tell if a key or a button has changed the game since. `placing` is
// where the desk was when it was grabbed.
data Grip { pointer: Int, anchor: Point, version: Int, placing: Placing, has_pulled: Bool = false }

var grip: Grip? = none

// A second finger takes over from the first.
pub fn grab(event: PointerEvent) {
  if event.button != 0 { return }
  anchor = point_under(event, game.desk.surface)
  top = game.desk.layers_at(anchor.square()).last() else return
  stage.pin_under(event.id)  // This comes first, since picking a sheet dismisses a hint.

  // A sheet that was picked from the list can be dragged out from under the others.
  is_on_picked =
    bundle_covers(game.desk.sheets, game.desk.sheets[game.picked].bundle, anchor.square())
  if not (game.picking == :by_name and is_on_picked) { game.pick(top, :by_place) }
  @grip = Grip { pointer: event.id, anchor, version: game.version, placing: Placing.now() }
}

pub fn pull(event: PointerEvent) {
  // There's no release to hear if a context menu takes it, or if another button is still down.
  if not is_pressed(event) { return let_go(event) }

  end_if_shifted()
  pointer = point_under(event, game.desk.surface)
  while grip_of(event) is some(grip) {
    directions = pulls(grip.anchor, pointer)
    if directions.is_empty() { return }
    went = slide_first_that_fits(directions)
    anchor = if went is some(direction) { grip.anchor.step(direction) } else { grip.anchor }
    @grip = Grip { ..grip, anchor, version: game.version, has_pulled: true }
    if went is none { return }

    // What's held may just have changed shape, so the player gets to look before going on.
    if game.play.bite == :joined { @grip = none }
  }
}

// The pointer is measured against the desk, so a desk that shifts would pull on the sheet.
fn end_if_shifted() {
  if @grip is some(grip) and grip.placing.has_shifted() { @grip = none }
}

// The desk may shift and come back while the pointer is still.
task watch_desk {
  run while @grip?.version == game.version

  loop {
    _ = await Window.next_frame()
    end_if_shifted()
  }
}

// Whether the main button is down, as it is for a finger or a pen that's on the screen.
fn is_pressed(event: PointerEvent) -> Bool {
  heard = browser.event_of(event.handle)?.as<MouseEvent>() else return false
  heard.buttons & 1 == 1
}

fn slide_first_that_fits(directions: [Direction]) -> Direction? {
  for direction in directions {
    if game.slide(direction) { return direction }
  }

  none
}

// A tap picks the top sheet, even over one that was dug out.
pub fn release(event: PointerEvent) {
  if grip_of(event) is some(grip) and not grip.has_pulled {
    if game.desk.layers_at(grip.anchor.square()).last() is some(top) { game.pick(top, :by_place) }
  }

  let_go(event)
}

pub fn let_go(event: PointerEvent) {
  if @grip?.pointer == event.id { @grip = none }
  stage.unpin(event.id)
}

fn grip_of(event: PointerEvent) -> Grip? {
  current = try @grip
  if current.pointer == event.id and current.version == game.version { current } else { none }
}
