// Which of a hint, an answer, a warning and an excuse the bubble has, when several could be said.
import test_tabs { becomes_true }
import ./helpers/games { loses_desk_2, press_all }
import ./helpers/pages { edge_excuse, figures, lost_warning, offers, open_wide, reply_to, said }

with test_tabs

test "once a refusal has put a hint's words away, an answer is back in place of the warning" {
  set_time_limit(120s)
  tab = open_wide(2)
  tab.click("Warn me")
  press_all(tab, loses_desk_2)
  expect becomes_true(2s, () => said(tab) == lost_warning)
  answer = "Move 2, Lunch menu right, lost both par and the desk."
  expect reply_to(tab, "q") == answer
  expect reply_to(tab, "h").starts_with("It can't be finished from here.")
  tab.press("up")
  expect said(tab) == "{edge_excuse} {answer}" and offers(tab) == ["Go back"]
  tab.click("Hush")
  expect said(tab) == answer and offers(tab) == ["Go back"]
  press_all(tab, "z y")
  expect said(tab) == lost_warning and offers(tab) == ["What went wrong?"]
}

test "a hint's bad news leaves its button after a refusal, until a sheet is picked" {
  set_time_limit(120s)
  tab = open_wide(2)
  greeting = said(tab)
  press_all(tab, loses_desk_2)
  expect reply_to(tab, "h").starts_with("It can't be finished from here.")
  tab.press("up")
  expect said(tab) == edge_excuse and offers(tab) == ["What went wrong?"]
  tab.press("s")
  expect said(tab) == greeting and offers(tab) == []
  tab.click("Warn me")
  expect becomes_true(2s, () => said(tab) == lost_warning) and figures(tab).starts_with("Moves 2,")
}
