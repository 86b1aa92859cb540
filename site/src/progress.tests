import test_tabs { css, open_tab }
import ./helpers/games { files_desk_1, files_desk_500, press_all, spoils_desk_1 }
import ./helpers/pages { figures }

with test_tabs

test "the best score only gets better, and outlasts a reload" {
  tab = open_tab("/")
  press_all(tab, "right left right left right left right right down")
  expect figures(tab) == "Moves 9, Par 3, Best 9, Bite in –"
  expect tab.attribute(css(".speech .stars"), "aria-label") == "1 of 3 stars"
  press_all(tab, "r {files_desk_1}")
  expect tab.count(css(".speech .earned")) == 3
  press_all(tab, "r right left down up right right left right down")
  expect figures(tab).starts_with("Moves 9, Par 3, Best 3,")
  tab.reload()
  expect figures(tab) == "Moves 0, Par 3, Best 3, Bite in 3"
}

test "a spoiled desk scores nothing, and doesn't lead on" {
  tab = open_tab("/")
  press_all(tab, "{spoils_desk_1} n")
  expect figures(tab) == "Moves 3, Par 3, Best –, Bite in –" and tab.address() == "/?desk=1"
}

test "the next desk starts afresh, and Back returns to the one before" {
  tab = open_tab("/")
  press_all(tab, files_desk_1)
  tab.click("Next desk")
  expect tab.address() == "/?desk=2" and tab.title() == "Out to lunch · The Bored Stapler"
  expect figures(tab) == "Moves 0, Par 6, Best –, Bite in 3" and tab.is_disabled("Undo")
  tab.back()
  expect tab.texts(css("h2")) == ["First day"]
}

test "a visit begins at the first desk that isn't finished, unless its address names one" {
  set_time_limit(120s)
  first = open_tab("/")
  press_all(first, files_desk_1)
  tab = open_tab(each("/", "/?desk=0", "/?desk=-4", "/?desk=501", "/?desk=lunch"))
  expect tab.address() == "/?desk=2"
  tab.visit("/?desk=7")
  expect tab.texts(css("hgroup p")) == ["Wednesday, desk 7"]
  tab.visit("/?desk=16")
  expect tab.texts(css("hgroup p")) == ["Overtime, desk 16"]
}

test "saved scores that can't be read don't stop the game" {
  tab = open_tab("/")
  tab.store(:local, "best-scores", "[oops")
  tab.reload()
  press_all(tab, files_desk_1)
  expect figures(tab).starts_with("Moves 3, Par 3, Best 3,")
}

test "two tabs that play at the same time keep each other's scores" {
  (one, other) = (open_tab("/?desk=1"), open_tab("/?desk=3"))
  press_all(one, "right right")
  press_all(other, "down s right right w right s left")
  one.press("down")
  press_all(other, "s down")
  expect one.stored(:local, "best-scores") == `{"best":[[1,3],[3,6]]}`
}

test "the last desk is scored under its own number, and leads nowhere" {
  tab = open_tab("/?desk=500")
  press_all(tab, "{files_desk_500} n")
  expect figures(tab) == "Moves 12, Par 12, Best 12, Bite in –"
  expect tab.stored(:local, "best-scores") == `{"best":[[500,12]]}`
  expect tab.address() == "/?desk=500" and not tab.is_visible("Next desk")
}
