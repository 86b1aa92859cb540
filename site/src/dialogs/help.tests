import test_tabs { css, open_tab }
import ../helpers { figures }

with test_tabs

test "the help lists the keys, and the game doesn't hear them until it's closed" {
  tab = open_tab("/")
  tab.click("How to play")
  expect tab.has_text(css("dialog dl"), "Pick the next sheet down")
  tab.press("right")
  tab.press("escape")
  expect figures(tab).starts_with("Moves 0,")
  tab.press("right")
  expect figures(tab).starts_with("Moves 1,")
}
