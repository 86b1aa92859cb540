import test_tabs { BrowserTab, becomes_true, css, role, wait }
import ./helpers/games {
  files_desk_1, files_desk_1_over_par, loses_desk_2, loses_desk_5_by_name, press_all, slide_all,
  stumps_on_desk_349,
}
import ./helpers/pages { choose, edge_excuse, figures, offers, open_wide, reply_to, said }

with test_tabs

fn blamed(tab: BrowserTab) -> List<Text> { tab.texts(css(".trail li:has(.blame)")) }

fn moves(tab: BrowserTab) -> Text { tab.texts(css(".figures dd"))[0] }

test "nothing went wrong in a game that can still make par, or that did" {
  set_time_limit(120s)
  tab = open_wide(1)
  press_all(tab, each("up", "right left down right z z z right r z", files_desk_1))
  expect not offers(tab).has("What went wrong?")
  tab.click("What went wrong?")
  expect becomes_true(5s, () => said(tab).contains("Nothing went wrong."))
  expect not offers(tab).has("Go back") and blamed(tab) == []
}

test "a spoiled report is traced to the moves that lost par and the desk, and Go back mends each" {
  set_time_limit(120s)
  tab = open_wide(5)
  slide_all(tab, loses_desk_5_by_name)
  slide_all(tab, "Budget 1 up, Budget 1 down, Budget 1 right")
  expect offers(tab) == ["What went wrong?", "Take it back"]
  before = (tab.attribute(css(".board"), "aria-label"), figures(tab), tab.texts(role(:alert)))
  tab.click(css(".speech .ask"))
  expect becomes_true(30s, () => offers(tab) == ["Go back", "Take it back"])
  expect tab.texts(css(".speech [role=status]"))
    == ["Move 5, Minutes 1 up, lost par. Move 6, Budget 1 up, lost the desk."]
  expect blamed(tab)
    == ["5. Minutes 1 up Lost par.", "6. Budget 1 up Bit Minutes 1 and Minutes 2. Lost the desk."]
  expect (tab.attribute(css(".board"), "aria-label"), figures(tab), tab.texts(role(:alert)))
    == before
  expect tab.is_visible("Report spoiled.")

  tab.click("Go back")
  expect moves(tab) == "5" and tab.texts(css(".reports li")).has("Minutes: 2 pieces")
  expect tab.texts(css(".undone .move")).map(it => it[..1]) == ["6", "7", "8", "9"]
  expect blamed(tab) == []
  expect reply_to(tab, "h").ends_with("There's a finish in 7 moves, which is 3 over par.")
  expect reply_to(tab, "q") == "Move 5, Minutes 1 up, lost par. The desk isn't lost."
  tab.click("Go back")
  expect moves(tab) == "4"
}

test "a finish over par is traced to the wasted move, and going back costs nothing" {
  set_time_limit(120s)
  tab = open_wide(1)
  press_all(tab, files_desk_1_over_par)
  expect offers(tab) == ["What went wrong?", "Next desk"]
  expect reply_to(tab, "q") == "All filed. Move 2, Budget 1 left, lost par. The desk wasn't lost."
  tab.click("Go back")
  expect figures(tab) == "Moves 1, Par 3, Best 6, Bite in 2"
  press_all(tab, "right down")
  expect tab.count(css(".speech .earned")) == 3
}

test "where a search gives up it can't tell, and Go back leads to where a hint works" {
  set_time_limit(300s)
  tab = open_wide(349)
  press_all(tab, stumps_on_desk_349)
  expect reply_to(tab, "h").starts_with("I can't see a way") and offers(tab) == ["What went wrong?"]
  expect reply_to(tab, "q")
    == "Move 2, Minutes 2 left, lost par. I can't tell whether the desk is lost."
  expect blamed(tab) == ["2. Minutes 2 left Lost par."]
  tab.click("Go back")
  expect reply_to(tab, "h").contains("There's a finish in")
}

test "no answer comes if the game goes on while the stapler is thinking" {
  set_time_limit(300s)
  tab = open_wide(349)
  press_all(tab, "{stumps_on_desk_349} q")
  wait(500ms)
  expect said(tab) == "Hang on. I'm thinking back over it."
  press_all(tab, each("z", "z y", "up", "r"))
  before = said(tab)
  expect not before.contains("Hang on.") and not becomes_true(10s, () => said(tab) != before)
  expect blamed(tab) == [] and offers(tab) == []
}

const both = "Move 2, Lunch menu right, lost both par and the desk."

fn open_with_an_answer() -> BrowserTab {
  tab = open_wide(2)
  press_all(tab, loses_desk_2)
  expect reply_to(tab, "q") == both and blamed(tab).size == 1
  tab
}

type Change = move | undo_and_redo | restart_and_undo | entry | desk

test "any change of position or desk drops the answer and its marks" {
  set_time_limit(120s)
  tab = open_with_an_answer()
  match each(Change.all) {
    :move => press_all(tab, "s left")
    :undo_and_redo => press_all(tab, "z y")
    :restart_and_undo => press_all(tab, "r z")
    :entry => choose(tab, 1)
    :desk => {
      tab.click("Desks")
      tab.click(css("dialog a[href$='desk=3']"))
    }
  }

  wait(1s)
  expect not said(tab).contains("lost") and blamed(tab) == [] and not offers(tab).has("Go back")
}

test "the answer outlasts all that leaves the position as it is" {
  set_time_limit(120s)
  tab = open_with_an_answer()
  press_all(tab, "s w y")
  choose(tab, 2)
  expect said(tab) == both
  tab.press("up")
  expect said(tab) == "{edge_excuse} {both}"
  expect reply_to(tab, "h").starts_with("It can't be finished") and blamed(tab).size == 1
  tab.click(css(".speech .ask"))
  expect said(tab) == both and offers(tab) == ["Go back"]
}

test "a hint that's still being worked out doesn't take the answer's place, or pick a sheet" {
  set_time_limit(120s)
  tab = open_wide(14)
  press_all(tab, "s h")
  picked = tab.texts(css(".layers [aria-pressed=true]"))
  expect said(tab).starts_with("Hang on.") and reply_to(tab, "q").starts_with("Nothing went wrong.")
  wait(2s)
  expect said(tab).starts_with("Nothing went wrong.")
  expect tab.texts(css(".layers [aria-pressed=true]")) == picked
}
