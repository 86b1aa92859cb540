import test_tabs { css, open_tab }
import ../helpers/games { files_desk_1, press_all }
import ../helpers/pages { figures, sheet_at }

with test_tabs

test "the pile is listed from the top, and says what's in the jaws and what's stapled" {
  tab = open_tab("/")
  expect tab.texts(css(".layers li")) == ["Budget 1", "Budget 2 in the jaws", "Lunch menu"]
  expect tab.texts(css(".reports li")) == ["Budget: 2 pieces"]
  press_all(tab, files_desk_1)
  expect tab.texts(css(".layers li"))
    == ["Budget 1 stapled in the jaws", "Budget 2 stapled in the jaws", "Lunch menu"]
  expect tab.texts(css(".reports li")) == ["Budget: done"]
}

test "a sheet that's picked from the list is the one that the buttons slide" {
  tab = open_tab("/")
  tab.click("Lunch menu")
  expect tab.texts(css(".layers [aria-pressed=true]")) == ["Lunch menu"]
  tab.click("Slide up")
  tab.click("Slide right")
  expect sheet_at(tab, "Lunch menu") == "1,2" and sheet_at(tab, "Budget 1") == "0,0"
  expect figures(tab) == "Moves 2, Par 3, Best –, Bite in 1"
  tab.click("Slide right")
  expect tab.texts(css(".reports li")) == ["Budget: spoiled"] and tab.is_disabled("Slide left")
}
