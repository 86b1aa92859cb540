import test_tabs { css, open_tab }
import ../helpers/games { files_desk_1_over_par, press_all }
import ../helpers/pages { figures }

with test_tabs

test "the help lists the keys, and the game doesn't hear them until it's closed" {
  tab = open_tab("/")
  tab.click("How to play")
  expect tab.has_text(css("dialog dl"), "Pick the next sheet down")
  tab.press("right")
  tab.press("escape")
  expect figures(tab).starts_with("Moves 0,")
  tab.press("right")
  expect figures(tab).starts_with("Moves 1,")
}

test "the help shows each kind of staple as the desk does, and says which is which" {
  tab = open_tab("/")
  press_all(tab, files_desk_1_over_par)
  tab.click("How to play")
  (straight, crumpled) = (".joining .wire", ".crumpled")
  expect tab.texts(css(".sample:has({straight})"))
    == ["A straight staple went through several sheets, and joins them."]
  expect tab.texts(css(".sample:has({crumpled})"))
    == ["A crumpled staple went through one sheet only, and joins nothing."]
  shapes = [straight, crumpled].map(kind => tab.attribute(css(".board {kind}"), "d"))
  expect [straight, crumpled].map(kind => tab.attribute(css(".sample {kind}"), "d")) == shapes
  expect shapes[0] != shapes[1]
}

test "the help explains the trail, the question and the warning, and gives the question's key" {
  tab = open_tab("/")
  tab.click("How to play")
  for part in ["The paper trail", "What went wrong?", "Warn me"] {
    expect tab.texts(css("dialog li b")).has(part)
  }

  expect tab.has_text(css("dialog dl"), "What went wrong?")
}

test "the help explains Hush, and gives its key" {
  tab = open_tab("/")
  tab.click("How to play")
  expect tab.texts(css("dialog li b")).has("Hush")
  expect tab.has_text(css("dialog dl"), "Hush, on or off")
}
