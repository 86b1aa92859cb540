// Opens the page, and reads back what it shows.
import test_tabs { BrowserTab, becomes_true, css, open_blank_tab }

// Where the picture puts the element that a selector finds, as "x,y" in squares.
pub fn drawn_at(tab: BrowserTab, selector: Str, text: Str = "") -> Text {
  target = if text.is_empty() { css(selector) } else { css(selector, text: text) }
  style = tab.attribute(target, "style") else panic("{selector} has no style")
  pixels = style.replace("translate:", "").replace("px", "").replace(";", "").trim()
  squares = pixels.split(' ').list().map(it => (it.to_int() else panic("{style}")).floor_div(100))
  "{squares[0]},{squares.get(1) else 0}"  // The browser leaves out a y of 0.
}

pub fn sheet_at(tab: BrowserTab, name: Str) -> Text { drawn_at(tab, ".sheet", text: name) }

// All that's in the stapler's speech bubble.
pub fn said(tab: BrowserTab) -> Text { tab.texts(css(".speech p")).join("") }

pub const edge_excuse = "That's the edge of the desk. It doesn't count as a move."
pub const lost_warning = "The desk can't be finished now. You did ask me to say."

// Returns what the stapler says once it has finished thinking.
pub fn await_reply(tab: BrowserTab) -> ignorable Text {
  expect becomes_true(30s, () => not said(tab).contains("Hang on."))
  said(tab)
}

// `key` is H for a hint, or Q for what went wrong.
pub fn reply_to(tab: BrowserTab, key: Str) -> ignorable Text {
  tab.press(key)
  await_reply(tab)
}

pub fn offers(tab: BrowserTab) -> List<Text> { tab.texts(css(".speech button")) }

pub fn has_bubble(tab: BrowserTab) -> Bool { tab.is_visible(css(".speech")) }

pub fn picked(tab: BrowserTab) -> List<Text> { tab.texts(css(".layers [aria-pressed=true] .name")) }

pub fn figures(tab: BrowserTab) -> Text {
  (names, values) = (tab.texts(css(".figures dt")), tab.texts(css(".figures dd")))
  List.filled_by(names.size, i => "{names[i]} {values[i]}").join(", ")
}

// Opens a desk in a window that's wide enough to show the trail all the time.
pub fn open_wide(desk: Int) -> BrowserTab {
  tab = open_blank_tab()
  tab.set_reduced_motion(true)
  tab.resize(1366, 720)
  tab.visit("/?desk={desk}")
  tab
}

pub fn open_touch_screen(width: Int, height: Int, desk: Int, browser: Str = "tab") -> BrowserTab {
  tab = open_blank_tab(browser: browser)
  tab.add_touch_screen()
  tab.set_reduced_motion(true)
  tab.resize(width, height)
  tab.visit("/?desk={desk}")
  tab
}

pub fn trail(tab: BrowserTab) -> List<Text> { tab.texts(css(".trail li")) }

// Clicks a move in the trail, by its number. "Start" is 0.
pub fn choose(tab: BrowserTab, move: Int) { tab.click(css("#entry-{move}")) }

pub fn scroll_to_bottom(tab: BrowserTab) { tab.scroll_by(css("aside"), 0.0, 2000.0) }
