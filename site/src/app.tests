import test_tabs { css, open_tab }
import ./helpers/games { files_desk_1, press_all }
import ./helpers/pages { drawn_at, sheet_at }

with test_tabs

test "the first desk is drawn from the bottom of the pile up" {
  tab = open_tab("/")
  expect tab.texts(css(".sheet")) == ["Lunch menu", "Budget 2", "Budget 1"]
  expect tab.count(css(".mug")) == 1 and tab.texts(css(".jaws")) == ["3"]
}

test "the arrow keys slide the highlighted sheet, and the stapler counts down to its bite" {
  tab = open_tab("/")
  tab.press("right")
  expect sheet_at(tab, "Budget 1") == "1,0" and drawn_at(tab, ".highlight") == "1,0"
  expect tab.texts(css(".jaws")) == ["2"]
  tab.press("right")
  expect tab.texts(css(".jaws")) == ["1"] and tab.count(css(".staple")) == 0
  tab.press("down")
  expect sheet_at(tab, "Budget 1") == "2,1" and sheet_at(tab, "Budget 2") == "3,2"
  expect tab.count(css(".staple")) == 1 and tab.count(css(".biting")) == 1
}

test "a move that's blocked doesn't count" {
  tab = open_tab("/")
  press_all(tab, "left up left")
  expect sheet_at(tab, "Budget 1") == "0,0" and tab.texts(css(".jaws")) == ["3"]
}

test "S and W go round the pile, and the pile keeps its order" {
  tab = open_tab("/")
  press_all(tab, "s s up")
  expect sheet_at(tab, "Lunch menu") == "0,2"
  press_all(tab, "s w up")
  expect sheet_at(tab, "Lunch menu") == "0,1"
  expect tab.texts(css(".sheet")) == ["Lunch menu", "Budget 2", "Budget 1"]
}

test "the picture is described in words" {
  tab = open_tab("/")
  tab.press("down")
  expect tab.attribute(css(".board"), "aria-label")
    == "A desk of 6 columns and 5 rows. "
      + "Jaws: column 4, row 3. Budget 1: columns 1 to 2, rows 2 to 3. "
      + "Budget 2: columns 4 to 5, rows 3 to 5. Lunch menu: columns 1 to 3, rows 4 to 5. "
      + "One mug: column 6, row 1."
}

test "the keys still work once the button that had the focus has gone, or been disabled" {
  tab = open_tab("/")
  tab.press("right")
  tab.click("Undo")
  press_all(tab, files_desk_1)
  tab.click("Next desk")
  tab.press("down")
  expect sheet_at(tab, "Lunch menu") == "1,1"
}

test "random clicks and keys never break the page" {
  set_time_limit(120s)
  tab = open_tab(each("/?desk=4", "/?desk=15"))
  tab.run_random_steps(80)
}
