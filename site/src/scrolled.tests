// That what a player asks for is seen along with the desk, wherever the page was scrolled.
import test_tabs { BrowserTab, becomes_true, css }
import ./helpers { open_touch_screen, said, scroll_to_bottom, slide_all }

with test_tabs

const board = css(".board")
const question = css(".controls .ask")

fn expect_bubble_and_desk(tab: BrowserTab, height: Int) {
  (bubble, desk) = (tab.bounding_box(css(".speech")), tab.bounding_box(board))
  expect 0.0 <= bubble.y and bubble.y + bubble.height <= desk.y
  expect desk.y + desk.height <= F64(height)
}

fn await_reply(tab: BrowserTab) {
  expect becomes_true(60s, () => not said(tab).contains("Hang on."))
}

test "a hint and an answer are seen with the whole desk, on a phone that was scrolled down" {
  set_time_limit(120s)
  tab = open_touch_screen(360, 640, 15)
  if each(true, false) { tab.tap("Hush") }
  scroll_to_bottom(tab)
  tab.tap("Hint")
  await_reply(tab)
  expect said(tab).starts_with("Slide Budget 1 left")
  expect_bubble_and_desk(tab, 640)

  slide_all(tab, "Lunch menu left")
  scroll_to_bottom(tab)
  tab.tap(question)
  await_reply(tab)
  expect said(tab) == "Move 1, Lunch menu left, lost both par and the desk."
  expect_bubble_and_desk(tab, 640)
}
