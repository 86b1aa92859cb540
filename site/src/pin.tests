// That the game holds the desk still while a sheet is held, and for no longer.
import test_tabs { BrowserTab, becomes_true, css, role, wait }
import ./helpers/games { files_desk_1, press_all, slide_all }
import ./helpers/hands { Hand }
import ./helpers/pages {
  figures, has_bubble, lost_warning, open_touch_screen, open_wide, said, scroll_to_bottom, sheet_at,
}
import ./helpers/phones { Phone, tightest }

with test_tabs

const board = css(".board")

fn open_hushed_phone(desk: Int) -> BrowserTab {
  tab = open_touch_screen(360, 640, desk)
  tab.tap("Hush")
  tab
}

test "a desk that shrank for a hint doesn't grow again until the finger lifts" {
  tab = open_hushed_phone(1)
  grown = tab.bounding_box(board)
  tab.tap("Hint")
  shrunk = tab.bounding_box(board)
  expect shrunk.width < grown.width
  drag = Hand.finger.press(tab, 1, 1)
  for quarters in 0..=8 {
    drag.move_to(1.0 + F64(quarters) / 4.0, 1)
    wait(200ms)
    expect tab.bounding_box(board) == shrunk
  }

  drag.lift()
  expect figures(tab).starts_with("Moves 2,") and sheet_at(tab, "Budget 1") == "2,0"
  expect not has_bubble(tab) and tab.bounding_box(board) == grown
}

test "a drag that spoils a report is announced at once, and the bubble follows when it lifts" {
  tab = open_hushed_phone(1)
  grown = tab.bounding_box(board)
  drag = Hand.finger.press(tab, 1, 5)
  drag.move_to(1, 4)
  drag.move_to(3, 4)
  expect tab.texts(role(:alert)) == ["Report spoiled. I've stapled the Budget to the lunch menu."]
  expect tab.texts(css(".stamp")) == ["SPOILED"] and tab.bounding_box(board) == grown
  drag.lift()
  expect has_bubble(tab) and tab.is_visible("Take it back")
}

test "switching Hush during a drag neither moves the desk nor ends the drag" {
  tab = open_wide(1)
  if each(false, true) { tab.press("b") }
  before = tab.bounding_box(board)
  drag = Hand.mouse.press(tab, 1, 1)
  tab.press("b")
  drag.move_to(2, 1)
  expect tab.bounding_box(board) == before and sheet_at(tab, "Budget 1") == "1,0"
  drag.lift()
  expect tab.bounding_box(board) != before and has_bubble(tab) != tab.is_checked("Hush")
}

test "the desk holds still for a second finger, once the first has lifted" {
  tab = open_hushed_phone(1)
  tab.tap("Hint")
  shrunk = tab.bounding_box(board)
  first = Hand.finger.press(tab, 1, 1)
  second = Hand.second_finger.press(tab, 1, 5)
  first.lift()
  second.move_to(1, 4)
  expect tab.bounding_box(board) == shrunk and sheet_at(tab, "Lunch menu") == "0,2"
  second.lift()
  expect tab.bounding_box(board).width > shrunk.width
}

type Ending = released_off_the_desk | canceled | unheard | taken_away | next_desk

test "however a drag ends, the bubble is free to come out" {
  set_time_limit(120s)
  tab = open_wide(1)
  tab.press("b")
  drag = Hand.mouse.press(tab, 1, 1)
  match each(Ending.all) {
    :released_off_the_desk => {
      drag.move_to(1, -0.4)
      drag.lift()
    }
    :canceled => tab.fire_event(board, "pointercancel")
    :unheard => tab.fire_event(board, "pointermove")
    :taken_away => tab.fire_event(board, "lostpointercapture")
    :next_desk => press_all(tab, "{files_desk_1} n")
  }

  tab.press("h")
  expect has_bubble(tab)
}

test "a drag that spoils the desk leaves it in place, in a window that's scrolled to the bottom" {
  tab = open_wide(12)
  tab.resize(815, 631)
  if each(true, false) { tab.click("Hush") }
  slide_all(tab, "Budget 1 down, Budget 1 up")
  scroll_to_bottom(tab)
  desk = tab.bounding_box(board)
  Hand.mouse.press(tab, 6, 1).move_to(5, 1)
  wait(500ms)
  expect figures(tab).starts_with("Moves 3,") and tab.has_text(role(:alert), "Report spoiled.")
  expect tab.bounding_box(board) == desk
}

test "a drag that files the desk leaves it in place, on a phone that's scrolled to the bottom" {
  set_time_limit(120s)
  tab = open_touch_screen(412, 700, 10)
  if each(true, false) { tab.tap("Hush") }
  slide_all(tab, "Minutes 2 left, Pitch 1 down, Budget 2 down, Minutes 1 left, Minutes 1 up")
  slide_all(tab, "Minutes 2 left, Minutes 2 left, Budget 2 right, Budget 2 down, Minutes 1 right")
  slide_all(tab, "Minutes 1 left, Minutes 1 left, Pitch 1 up, Pitch 2 left")
  tab.tap(css(".layers button", showing: "Minutes 2"))
  scroll_to_bottom(tab)
  desk = tab.bounding_box(board)
  drag = Hand.finger.press(tab, 3, 4)
  drag.move_to(4, 4)
  wait(500ms)
  expect tab.bounding_box(board) == desk
  drag.lift()
  expect said(tab).starts_with("All filed. 15 moves") and tab.count(css(".speech .earned")) == 3
}

test "opening and closing the trail doesn't scroll a short window while a sheet is held" {
  tab = open_wide(5)
  tab.resize(390, 350)
  desk = tab.bounding_box(board)
  Hand.mouse.press(tab, 2, 2)
  for target in [css("#open-trail"), "Close the trail"] {
    tab.fire_event(target, "click")
    expect tab.bounding_box(board) == desk
  }
}

test "a warning waits for a hushed drag to end, and is then in view with the whole desk" {
  set_time_limit(120s)
  phone = Phone(tightest[0], 15)
  tab = phone.tab
  for label in ["Hush", "Warn me"] { tab.tap(label) }
  desk = tab.bounding_box(board)
  drag = Hand.finger.press(tab, 5, 1)
  for column in [4.0, 3.0] {
    drag.move_to(column, 1)
    wait(1s)
    expect tab.bounding_box(board) == desk and not has_bubble(tab)
  }

  drag.lift()
  expect figures(tab).starts_with("Moves 2,") and sheet_at(tab, "Lunch menu") == "0,0"
  expect has_bubble(tab) and said(tab) == lost_warning
  phone.expect_whole_game()
}

test "a warning doesn't end a drag, or move the desk under it" {
  tab = open_wide(2)
  tab.click("Warn me")
  desk = tab.bounding_box(board)
  drag = Hand.mouse.press(tab, 3, 1)
  for column in [2.0, 3.0] { drag.move_to(column, 1) }
  expect becomes_true(2s, () => said(tab).ends_with(lost_warning))
  expect tab.bounding_box(board) == desk
  drag.move_to(4, 1)
  expect sheet_at(tab, "Lunch menu") == "2,0" and figures(tab).starts_with("Moves 3,")
}
