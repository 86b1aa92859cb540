// What a hushed stapler says, and when.
import test_tabs { BrowserTab, becomes_true, css, open_tab, role, wait }
import ./helpers/games { press_all, spoils_desk_1 }
import ./helpers/pages {
  figures, has_bubble, lost_warning, offers, open_wide, picked, reply_to, said,
}

with test_tabs

fn open_hushed(desk: Int) -> BrowserTab {
  tab = open_wide(desk)
  tab.click("Hush")
  tab
}

// There's no bubble, and the live regions are still there for a screen reader, with nothing to
// read.
fn is_silent(tab: BrowserTab) -> Bool {
  not has_bubble(tab) and offers(tab) == [] and tab.texts(css(".speech p")) == ["", ""]
}

test "the switch starts off, is kept, and has nothing to do with Mute" {
  tab = open_tab("/")
  tab.click("Mute")
  expect not tab.is_checked("Hush") and has_bubble(tab)
  tab.click("Mute")
  tab.click("Hush")
  tab.reload()
  expect tab.is_checked("Hush") and is_silent(tab)
  expect tab.attribute("Mute", "aria-pressed") == "false"
  tab.click("Hush")
  tab.reload()
  expect has_bubble(tab) and said(tab).starts_with("I bite on every third move.")
}

test "there's no greeting, excuse or Chomp, until the key turns Hush off" {
  tab = open_hushed(1)
  expect is_silent(tab)
  for key in ["up", "right", "left", "down"] {
    tab.press(key)
    expect is_silent(tab)
  }

  expect figures(tab).starts_with("Moves 3,")
  expect tab.count(css(".sheet:has(.crumpled)", showing: "Budget 2")) == 1
  tab.press("b")
  expect not tab.is_checked("Hush") and has_bubble(tab)
  expect said(tab) == "Chomp. One sheet, now firmly attached to itself."
  expect figures(tab).starts_with("Moves 3,") and picked(tab) == ["Budget 1"]
}

test "holding the key down switches Hush once" {
  tab = open_tab("/")
  tab.key_down("b")
  tab.key_repeat("b")
  tab.key_up("b")
  expect tab.is_checked("Hush")
}

test "a warning and then an answer bring the bubble out, until Go back" {
  set_time_limit(120s)
  tab = open_hushed(2)
  tab.click("Warn me")
  tab.press("left")
  wait(2s)
  expect is_silent(tab)
  tab.press("right")
  expect becomes_true(5s, () => has_bubble(tab))
  expect said(tab) == lost_warning and offers(tab) == ["What went wrong?"]
  tab.press("up")
  expect has_bubble(tab) and said(tab) == lost_warning

  answer = "Move 2, Lunch menu right, lost both par and the desk."
  expect reply_to(tab, "q") == answer
  for key in ["b", "b", "up"] {
    tab.press(key)
    expect has_bubble(tab) and said(tab) == answer
  }

  tab.click("Go back")
  wait(2s)
  expect figures(tab).starts_with("Moves 1,") and is_silent(tab)
}

test "the bubble is out while the stapler thinks, and goes if the game moves on" {
  set_time_limit(120s)
  tab = open_hushed(14)
  press_all(tab, "down {each("h", "q")}")
  expect has_bubble(tab) and said(tab).starts_with("Hang on.")
  tab.press("z")
  wait(5s)
  expect is_silent(tab)
}

test "a refused move puts a hint's words away, as it does unhushed, and leaves its arrow" {
  tab = open_hushed(1)
  expect reply_to(tab, "h").starts_with("Slide Budget 1 right") and has_bubble(tab)
  tab.press("up")
  expect is_silent(tab) and tab.count(css(".arrow.right")) == 1
}

test "a spoiled report is still announced, until it's taken back" {
  tab = open_hushed(1)
  press_all(tab, spoils_desk_1)
  expect has_bubble(tab) and offers(tab) == ["What went wrong?", "Take it back"]
  expect tab.texts(role(:alert)) == ["Report spoiled. I've stapled the Budget to the lunch menu."]
  tab.click("Take it back")
  expect is_silent(tab)
}
