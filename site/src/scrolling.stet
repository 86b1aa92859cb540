// Scrolls the page back for a hint or an answer. The bubble sticks to the top of a page that's
// scrolled, where it may cover the desk that it's talking about.
import browser
import ./dragging
import ./speech

// Whether the page has yet to be scrolled for something that the player asked for.
var owes_reply_a_view = false

pub fn show_reply() { @owes_reply_a_view = true }

task scroll_back_for_reply {
  run while @owes_reply_a_view and not dragging.is_holding

  await next_draw()
  if speech.contents.is_reply() {
    document.element(".desk-place").scroll_into_view(block: :nearest)
  }

  @owes_reply_a_view = false
}
