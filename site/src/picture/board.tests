import test_tabs { BrowserTab, css, open_blank_tab, open_tab }
import ../helpers/games { press_all, slide_all }
import ../helpers/pages { drawn_at, figures, said, sheet_at }

with test_tabs

// The square under the middle of an element, as the browser has really laid it out.
fn square_under(tab: BrowserTab, selector: Str) -> (Int, Int) {
  (desk, box) = (tab.bounding_box(css(".board .leather")), tab.bounding_box(css(selector)))
  side = desk.height / 5.0
  x = (box.x + box.width / 2.0 - desk.x) / side
  y = (box.y + box.height / 2.0 - desk.y) / side
  (x.floor().to_int_clamped(-9, 9), y.floor().to_int_clamped(-9, 9))
}

test "a staple appears in the jaws, and travels with its sheet" {
  tab = open_blank_tab()
  tab.set_reduced_motion(true)
  tab.visit("/?desk=1")
  press_all(tab, "s up left up")
  expect square_under(tab, ".jaws rect") == (3, 2) and square_under(tab, ".staple") == (3, 2)
  press_all(tab, "down left")
  expect square_under(tab, ".staple") == (2, 3)
  expect square_under(tab, ".board .mug") == (5, 0)
  expect drawn_at(tab, ".hidden-edge:nth-child(2 of .hidden-edge)") == "1,1"
}

test "a mug is shoved as far as the edge" {
  tab = open_tab("/?desk=3")
  press_all(tab, "down down down")
  expect sheet_at(tab, "Budget 1") == "0,2" and drawn_at(tab, ".mug:nth-child(1 of .mug)") == "0,4"
  expect said(tab).starts_with("That would put a mug on the floor.")
}

test "an eraser falls off the desk, and undo brings it back" {
  tab = open_tab("/?desk=4")
  tab.press("right")
  expect drawn_at(tab, ".eraser:has(.fallen)") == "6,1"
  tab.press("z")
  expect tab.count(css(".fallen")) == 0 and tab.count(css(".board .eraser")) == 2
}

test "a hint's arrow stands on the side that should lead" {
  tab = open_tab("/")
  press_all(tab, "down right h")
  expect tab.count(css(".arrow.right")) == 1
  expect tab.attribute(css("g:has(> .arrow)"), "transform") == "translate(300 200)"
}

test "the stapler lunges at a bite, but not when that bite is undone" {
  tab = open_tab("/")
  press_all(tab, "right left right")
  expect tab.count(css(".biting")) == 1
  tab.press("z")
  expect tab.count(css(".biting")) == 0
}

// How many one-sheet staples and how many joining ones show on a sheet.
fn staples_in(tab: BrowserTab, name: Str) -> (Int, Int) {
  position = tab.texts(css(".sheet")).find(name) else panic("there's no {name}")
  staple = ".sheet:nth-child({position + 1} of .sheet) .staple"
  (tab.count(css("{staple} .crumpled")), tab.count(css("{staple} .joining")))
}

test "a staple through one sheet keeps its look once that sheet has been joined to another" {
  tab = open_tab("/?desk=1")
  slide_all(tab, "Budget 1 right, Budget 1 left, Budget 1 down")
  expect staples_in(tab, "Budget 2") == (1, 0) and staples_in(tab, "Budget 1") == (0, 0)
  slide_all(tab, "Budget 1 right, Budget 2 up, Budget 1 right")
  expect said(tab).starts_with("All filed.")
  expect staples_in(tab, "Budget 2") == (1, 0) and staples_in(tab, "Budget 1") == (0, 1)
}

test "a menu that was bitten alone doesn't look stapled to the report under it" {
  tab = open_tab("/?desk=13")
  slide_all(tab, "Minutes 2 left, Budget 1 up, Budget 2 left")
  slide_all(tab, "Budget 1 left, Lunch menu down, Lunch menu left")
  slide_all(tab, "Budget 1 left, Budget 2 right, Lunch menu left")
  slide_all(tab, "Budget 1 left, Minutes 2 right, Budget 1 left")
  slide_all(tab, "Budget 1 up, Budget 1 down, Minutes 1 down")
  expect said(tab).starts_with("All filed.") and figures(tab).starts_with("Moves 15,")
  expect staples_in(tab, "Lunch menu") == (2, 0) and staples_in(tab, "Minutes 1") == (0, 1)
}
