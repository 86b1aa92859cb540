// Holding a sheet with a mouse or a finger, and dragging it. Each square that it crosses is a move.
import browser
import ./game
import ./picture/placing { Placing }
import ./picture/pull { Point, point_under, pulls }
import ./pin { Pin }
import ./rules/grid { Direction }
import ./rules/pile { bundle_covers }

// A sheet is held from when a pointer comes down on it until that pointer lifts, and the page is
// pinned all that time. Its drag, which makes the moves, may end sooner.
data Hold { pointer: Int, pin: Pin, drag: Drag? }

// `anchor` is where the point that was grabbed now lies. `version` is the game's, as the drag last
// left it. `placing` is where the desk was when it was grabbed.
data Drag { anchor: Point, version: Int, placing: Placing, has_pulled: Bool = false }

var hold: Hold? = none

pub live is_holding = @hold is not none
pub live pinned = @hold?.pin

// A drag has also ended if a key or a button has changed the game since.
live current_drag: Drag? = if @hold?.drag is some(drag) and drag.version == game.version {
  drag
} else {
  none
}

fn drag_by(event: PointerEvent) -> Drag? {
  if @hold?.pointer == event.id { @current_drag } else { none }
}

fn set_drag(drag: Drag?) {
  if edit @hold is some(hold) { hold.drag = drag }
}

// A second finger takes over from the first.
pub fn grab(event: PointerEvent) {
  if event.button != 0 { return }
  anchor = point_under(event, game.desk.surface)
  top = game.desk.layers_at(anchor.square()).last() else return

  // This comes first, since picking a sheet ends a hint, and so may change the layout.
  @hold = Hold { pointer: event.id, pin: Pin.now(), drag: none }

  // A sheet that was picked by name can be dragged out from under the others.
  picked_bundle = game.desk.sheets[game.picked].bundle
  is_on_picked = bundle_covers(game.desk.sheets, picked_bundle, anchor.square())
  if not (game.picking == :by_name and is_on_picked) { game.pick(top, :by_place) }
  set_drag(Drag { anchor, version: game.version, placing: Placing.now() })
}

pub fn pull(event: PointerEvent) {
  // There's no release to hear if a context menu takes it, or if another button is still down.
  if not is_pressed(event) { return let_go(event) }

  end_drag_if_shifted()
  pointer = point_under(event, game.desk.surface)
  while drag_by(event) is some(drag) {
    directions = pulls(drag.anchor, pointer)
    if directions.is_empty() { return }
    went = slide_first_that_fits(directions)
    anchor = if went is some(direction) { drag.anchor.step(direction) } else { drag.anchor }
    set_drag(Drag { ..drag, anchor, version: game.version, has_pulled: true })
    if went is none { return }

    // What's held may just have changed shape, so the player gets to look before going on.
    if game.play.bite == :joined { set_drag(none) }
  }
}

// The pointer is measured against the desk, so a desk that shifts would pull on the sheet.
fn end_drag_if_shifted() {
  if @current_drag is some(drag) and drag.placing.has_shifted() { set_drag(none) }
}

// The desk may shift and come back while the pointer is still.
task watch_desk {
  run while @current_drag is not none

  loop {
    _ = await Window.next_frame()
    end_drag_if_shifted()
  }
}

// Whether the main button is down, as it is for a finger or a pen that's on the screen.
fn is_pressed(event: PointerEvent) -> Bool {
  heard = browser.event_of(event.handle)?.as<MouseEvent>() else return false
  heard.buttons & 1 == 1
}

fn slide_first_that_fits(directions: [Direction]) -> Direction? {
  for direction in directions {
    if game.slide(direction) { return direction }
  }

  none
}

// A tap picks the top sheet, even over one that was picked by name.
pub fn pick_if_tapped(event: PointerEvent) {
  if drag_by(event) is some(drag) and not drag.has_pulled {
    if game.desk.layers_at(drag.anchor.square()).last() is some(top) { game.pick(top, :by_place) }
  }
}

pub fn let_go(event: PointerEvent) {
  if @hold?.pointer == event.id { @hold = none }
}

// Each desk has its own picture, which won't hear the release of a pointer that was on the last.
task let_go_of_last_desk {
  restart on game.number

  @hold = none
}
