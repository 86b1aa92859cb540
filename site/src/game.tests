import test_tabs { css, open_tab }
import ./helpers/games { press_all, spoils_desk_1 }
import ./helpers/pages { figures, said, sheet_at }

with test_tabs

test "undo takes back a bite with its move, and redo makes both again" {
  tab = open_tab("/")
  expect tab.is_disabled("Undo") and tab.is_disabled("Redo") and tab.is_disabled("Restart")
  press_all(tab, spoils_desk_1)
  tab.click("Take it back")
  expect figures(tab).starts_with("Moves 2,") and sheet_at(tab, "Lunch menu") == "1,2"
  expect tab.count(css(".staple")) == 0 and not said(tab).contains("spoiled")
  tab.click("Redo")
  expect tab.count(css(".staple")) == 1 and said(tab).contains("spoiled")
}

test "undo skips refused moves, and stops at the start" {
  tab = open_tab("/")
  press_all(tab, "right up up z")
  expect figures(tab).starts_with("Moves 0,") and tab.is_disabled("Undo")
  tab.press("z")
  expect sheet_at(tab, "Budget 1") == "0,0"
}

test "a new move after an undo leaves nothing to redo" {
  tab = open_tab("/")
  press_all(tab, "right ctrl+z")
  expect not tab.is_disabled("Redo")
  press_all(tab, "down y")
  expect tab.is_disabled("Redo") and sheet_at(tab, "Budget 1") == "0,1"
}

test "a restart can be undone, even if it was pressed twice" {
  tab = open_tab("/")
  press_all(tab, "right right r r")
  expect figures(tab).starts_with("Moves 0,") and sheet_at(tab, "Budget 1") == "0,0"
  tab.click("Undo")
  expect figures(tab).starts_with("Moves 2,") and sheet_at(tab, "Budget 1") == "2,0"
}
