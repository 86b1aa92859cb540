import test_tabs { css, open_tab, role }
import ./helpers/games { files_desk_1, press_all, slide_all, spoils_desk_15 }
import ./helpers/pages { picked, said, sheet_at }

with test_tabs

test "a spoiled report is announced by the bite that spoils it, and the game stops" {
  tab = open_tab("/")
  press_all(tab, "w up right")
  expect said(tab).starts_with("I bite on every third move.") and tab.count(css(".stamp")) == 0
  tab.press("right")
  expect tab.texts(role(:alert)) == ["Report spoiled. I've stapled the Budget to the lunch menu."]
  expect tab.texts(css(".stamp")) == ["SPOILED"]
  tab.press("down")
  expect sheet_at(tab, "Lunch menu") == "2,2"
}

test "a finish is measured against par" {
  tab = open_tab("/")
  press_all(tab, files_desk_1)
  expect said(tab) == "All filed. 3 moves, and it can't be done in fewer. I almost felt something."
  expect tab.texts(css(".stamp")) == ["FILED"]
  tab.reload()
  press_all(tab, "right left right")
  expect said(tab) == "Chomp. One sheet, now firmly attached to itself."
  press_all(tab, files_desk_1)
  expect said(tab) == "All filed. 6 moves. It can be done in 3, not that I'm counting."
}

test "a refusal is explained, until the next move" {
  tab = open_tab("/")
  tab.press("left")
  expect said(tab) == "That's the edge of the desk. It doesn't count as a move."
  press_all(tab, "right right right right")
  expect said(tab) == "That would put a mug on the floor. It doesn't count as a move."
  tab.press("left")
  expect not said(tab).contains("doesn't count")
}

test "joining two reports spoils them both" {
  tab = open_tab("/?desk=5")
  press_all(tab, "up down up")
  expect said(tab) == "Report spoiled. I've stapled the Budget to the Minutes."
  expect tab.texts(css(".reports li")) == ["Budget: spoiled", "Minutes: spoiled"]
}

test "a report that still has a loose sheet isn't called whole" {
  tab = open_tab("/?desk=4")
  press_all(tab, "right s right s right")
  expect said(tab) == "Chomp. That's some of the Budget, and it's that shape for good."
  expect tab.texts(css(".reports li")) == ["Budget: 2 pieces"]
}

test "the alert names every set that one bite has mixed" {
  tab = open_tab("/?desk=15")
  press_all(tab, spoils_desk_15)
  expect said(tab)
    == "Report spoiled. I've stapled the Budget to the Minutes and the Pitch and the lunch menu."
}

test "shoving something at the stapler is refused for that reason" {
  tab = open_tab("/?desk=19")
  tab.press("right")
  expect said(tab) == "Don't shove things at me. It doesn't count as a move."
}

test "a bite of nothing is remarked on, and small talk follows it" {
  tab = open_tab("/?desk=1")
  slide_all(tab, "Budget 1 right, Budget 2 right, Budget 1 left")
  expect said(tab) == "Chomp. Nothing there. I bit anyway."
  slide_all(tab, "Budget 1 right")
  expect said(tab) == "Is it five o'clock yet?"
}

test "sheets that were already joined get a second straight staple" {
  tab = open_tab("/?desk=4")
  slide_all(tab, "Budget 1 right, Budget 3 right, Budget 2 right")
  slide_all(tab, "Lunch menu up, Lunch menu up, Budget 2 right")
  expect said(tab) == "Chomp. Those were already stapled. Now they're more so."
  expect tab.count(css(".staple")) == 2 and tab.count(css(".staple .joining")) == 2
  expect tab.texts(css(".reports li")) == ["Budget: 2 pieces"]
}

test "joining two menus is harmless" {
  tab = open_tab("/?desk=299")
  slide_all(tab, "Lunch menu 1 up, Lunch menu 1 up, Lunch menu 1 down")
  expect said(tab) == "Chomp. Two menus, together at last."
  menus: List<Text> = ["Lunch menu 1", "Lunch menu 2"]
  expect picked(tab) == menus
  expect tab.texts(css(".layers li")).filter(row => row.contains("stapled"))
    == menus.map(menu => "{menu} stapled in the jaws")
  expect tab.count(css(".stamp")) == 0 and tab.is_enabled("Slide left")
}
