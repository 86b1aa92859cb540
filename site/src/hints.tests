import test_tabs { becomes_true, css, open_tab, wait }
import ./helpers/games {
  files_desk_1, loses_desk_244, press_all, spoils_desk_1, stumps_on_desk_349,
}
import ./helpers/pages { figures, reply_to, said }

with test_tabs

test "a hint picks a sheet and points the way, but doesn't move it" {
  tab = open_tab("/")
  press_all(tab, "right right up s")
  tab.click("Hint")
  expect said(tab)
    == "Slide Budget 1 down, if you must. There's a finish in 1 move, which makes par."
  expect tab.count(css(".arrow.down")) == 1 and figures(tab).starts_with("Moves 2,")
  expect tab.texts(css(".layers [aria-pressed=true]")) == ["Budget 1"]
  tab.press("left")
  expect tab.count(css(".arrow")) == 0
  expect reply_to(tab, "h").ends_with("There's a finish in 3 moves, which is 3 over par.")
}

test "doing what the hints say makes par" {
  set_time_limit(120s)
  (number, par) = each((4, 9), (10, 15), (299, 9))
  tab = open_tab("/?desk={number}")
  for _ in 0..par {
    hint = reply_to(tab, "h")
    direction = Direction.all.first_where(it => hint.contains(" {it.name}, if you must"))
    tab.press((direction else panic("no hint")).name)
  }

  expect said(tab).starts_with("All filed. {par} moves, and it can't be done in fewer.")
}

test "a hint that's overtaken by a move is dropped" {
  tab = open_tab("/?desk=14")
  tab.press("h")
  expect said(tab).starts_with("Hang on.")
  tab.press("down")
  wait(10s)
  expect said(tab) == "It's a small desk and a long afternoon." and tab.count(css(".arrow")) == 0
}

test "a hint says so if the desk can no longer be finished" {
  tab = open_tab("/?desk=2")
  press_all(tab, "left s right")
  expect reply_to(tab, "h").starts_with("It can't be finished from here.")
  expect tab.count(css(".arrow")) == 0
}

test "asking for a hint once the game has ended does nothing" {
  tab = open_tab("/")
  press_all(tab, each(files_desk_1, spoils_desk_1))
  before = tab.screen()
  tab.press("h")
  expect tab.screen() == before and tab.count(css(".arrow")) == 0
}

test "bumping into the edge while a hint is worked out doesn't hide that the desk is hopeless" {
  set_time_limit(120s)
  tab = open_tab("/?desk=244")
  press_all(tab, "{loses_desk_244} h")
  expect said(tab).starts_with("Hang on.")
  tab.press("down")
  expect said(tab).starts_with("That's the edge of the desk.")
  wait(10s)
  expect said(tab).starts_with("It can't be finished from here.")
}

// After `keys`, the answer takes several frames to find, and the picked sheet can't go `blocked`.
table Answer | desk: Int | blocked: Str | words: Str    | keys: Str {
  route      | 14        | "right"      | "in 18 moves" | "s w"
  hopeless   | 244       | "down"       | "I checked."  | loses_desk_244
  stumped    | 349       | "right"      | "can't see"   | stumps_on_desk_349
}

test "a hint's answer is told, whatever the player tries meanwhile that changes nothing" {
  set_time_limit(120s)
  answer = each(Answer.all)
  tab = open_tab("/?desk={answer.desk}")
  press_all(tab, "{answer.keys} h")
  expect said(tab).starts_with("Hang on.")
  before = figures(tab)
  press_all(tab, each("y n", answer.blocked, "{answer.blocked} h"))
  expect becomes_true(10s, () => said(tab).contains(answer.words))
  expect figures(tab) == before
}
