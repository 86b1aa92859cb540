import test_tabs { BrowserTab, becomes_true, css, open_tab }
import ../helpers/games { press_all, spoils_desk_15 }
import ../helpers/pages { choose, figures, open_touch_screen, open_wide, reply_to, sheet_at, trail }

with test_tabs

fn undone(tab: BrowserTab) -> List<Text> { tab.texts(css(".trail .undone .move")) }
fn present(tab: BrowserTab) -> List<Text> { tab.texts(css(".trail [aria-current=step] .move")) }

test "the trail lists the moves that weren't refused, and choosing one goes back to it" {
  tab = open_wide(1)
  press_all(tab, "up right left down right")
  expect trail(tab) == [
    "Start",
    "1. Budget 1 right",
    "2. Budget 1 left",
    "3. Budget 1 down Bit Budget 2 alone.",
    "4. Budget 1 right",
  ]
  expect present(tab) == ["4. Budget 1 right"] and undone(tab) == []

  choose(tab, 1)
  expect figures(tab) == "Moves 1, Par 3, Best –, Bite in 2" and tab.count(css(".staple")) == 0
  expect present(tab) == ["1. Budget 1 right"]
  expect undone(tab) == ["2. Budget 1 left", "3. Budget 1 down", "4. Budget 1 right"]

  choose(tab, 3)
  expect tab.count(css(".sheet:has(.crumpled)", text: "Budget 2")) == 1
  expect tab.count(css(".staple")) == 1 and tab.count(css(".biting")) == 0

  choose(tab, 1)
  tab.press("right")
  two_moves: List<Text> = ["Start", "1. Budget 1 right", "2. Budget 1 right"]
  expect trail(tab) == two_moves and tab.is_disabled("Redo")
  tab.click("Restart")
  expect trail(tab) == ["Start"]
  tab.click("Undo")
  expect trail(tab) == two_moves
}

test "a bite names every sheet in the jaws, or says that there were none" {
  tab = open_wide(15)
  press_all(tab, spoils_desk_15)
  expect trail(tab)[3] == "3. Budget 2 up Bit Minutes 1, Budget 1, Pitch 1 and Lunch menu."
  tab.visit("/?desk=1")
  press_all(tab, "right s right w left")
  expect trail(tab)[3] == "3. Budget 1 left Bit nothing."
}

test "the keyboard opens the trail, chooses an entry and closes it, and the arrows still slide" {
  tab = open_tab("/?desk=1")
  tab.resize(1000, 720)
  press_all(tab, "right right")
  expect trail(tab) == []
  tab.press_in("Trail", "enter")
  expect tab.is_focused("2. Budget 1 right")
  press_all(tab, "shift+tab enter")
  expect figures(tab).starts_with("Moves 1,")
  press_all(tab, "down escape")
  expect sheet_at(tab, "Budget 1") == "1,1" and trail(tab) == [] and tab.is_focused("Trail")
}

fn shows(tab: BrowserTab, entry: Str) -> Bool {
  (list, row) = (tab.bounding_box(css(".trail ol")), tab.bounding_box(css(entry)))
  list.y <= row.y and row.y + row.height <= list.y + list.height
}

fn shows_the_present(tab: BrowserTab) -> Bool { shows(tab, "[aria-current=step]") }

test "the trail follows the present position, and never scrolls the page" {
  set_time_limit(120s)
  tab = open_wide(1)
  tab.resize(1366, 400)
  for _ in 0..15 { press_all(tab, "right left") }
  for steps in [0, 28] {
    for _ in 0..steps { tab.press("z") }
    expect becomes_true(1s, () => shows_the_present(tab))
    expect tab.bounding_box(css("html")).y == 0.0
  }
}

test "a long trail opens at the present position" {
  set_time_limit(120s)
  tab = open_tab("/?desk=1")
  tab.resize(360, 640)
  for _ in 0..40 { press_all(tab, "right left") }
  tab.click("Trail")
  expect becomes_true(1s, () => present(tab) == ["80. Budget 1 left"])
  expect tab.is_focused("80. Budget 1 left") and shows_the_present(tab)
}

test "a long trail opens at the move that's blamed, if there's one" {
  set_time_limit(120s)
  tab = open_touch_screen(360, 640, 1)
  for _ in 0..20 { press_all(tab, "right left") }
  expect figures(tab).starts_with("Moves 40,")
  expect reply_to(tab, "q") == "Move 2, Budget 1 left, lost par. The desk isn't lost."
  tab.tap("Trail")
  expect becomes_true(1s, () => shows(tab, "#entry-2")) and tab.is_focused(css("#entry-2"))
  expect not tab.bounding_box(css("#entry-40")).overlaps(tab.bounding_box(css(".trail ol")))
}
