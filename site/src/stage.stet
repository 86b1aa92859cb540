// How the bubble and the desk share their room, and where that is on the screen.
import browser
import page
import ./game
import ./hush
import ./speech

// A hushed stage is as wide as the grown desk even while the bubble is out, so the panel stays put.
pub data Layout { is_hushed: Bool, is_desk_grown: Bool }

// These two change with their words. The bubble would push the desk, and the panel would change how
// far the page can be scrolled, or bring a scroll bar.
pub data Heights { bubble: F64, panel: F64 }

// A desk that shifts ends the drag that's on it. So the layout that a pointer came down on is kept
// until it lifts.
data Pin { pointer: Int, layout: Layout, heights: Heights }

var pin: Pin? = none

pub live layout = @pin?.layout
  else Layout { is_hushed: hush.is_on, is_desk_grown: not speech.contents.has_words() }

pub live is_pinned = @pin is not none
pub live pinned_heights = @pin?.heights

pub fn pin_under(pointer: Int) {
  heights = Heights { bubble: height_of(".speech"), panel: height_of("aside") }
  @pin = Pin { pointer, layout: @layout, heights }
}

fn height_of(selector: Str) -> F64 { page.rect(selector)?.height else panic("no {selector}") }

pub fn unpin(pointer: Int) {
  if @pin?.pointer == pointer { @pin = none }
}

// Each desk has its own picture, which won't hear the release of a pointer that was on the last.
task unpin_new_desk {
  restart on game.number

  @pin = none
}

// Whether the page has yet to be scrolled for something that the player asked for.
var owes_reply_a_view = false

// The bubble sticks to the top of a page that's scrolled, where it may cover the desk.
pub fn show_reply() { @owes_reply_a_view = true }

task scroll_back_for_reply {
  run while @owes_reply_a_view and not @is_pinned

  await next_draw()
  if speech.contents.is_reply() {
    document.element(".desk-place").scroll_into_view(block: :nearest)
  }

  @owes_reply_a_view = false
}
