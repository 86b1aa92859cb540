// That the desk holds still under a drag, and for no longer.
import test_tabs { BrowserTab, css, role, wait }
import ./helpers/games { files_desk_1, press_all, slide_all }
import ./helpers/pages {
  Hand, figures, has_bubble, middle_of, open_touch_screen, open_wide, said, scroll_to_bottom,
  sheet_at,
}

with test_tabs

const board = css(".board")

fn open_hushed_phone(desk: Int) -> BrowserTab {
  tab = open_touch_screen(360, 640, desk)
  tab.tap("Hush")
  tab
}

test "a desk that shrank for a hint doesn't grow again until the finger lifts" {
  tab = open_hushed_phone(1)
  grown = tab.bounding_box(board)
  tab.tap("Hint")
  shrunk = tab.bounding_box(board)
  expect shrunk.width < grown.width
  tab.finger_down(board, 50, 50)
  for x in 50..=250 by 25 {
    tab.finger_move(board, F64(x), 50)
    wait(200ms)
    expect tab.bounding_box(board) == shrunk
  }

  tab.finger_up()
  expect figures(tab).starts_with("Moves 2,") and sheet_at(tab, "Budget 1") == "2,0"
  expect not has_bubble(tab) and tab.bounding_box(board) == grown
}

test "a drag that spoils a report is announced at once, and the bubble follows when it lifts" {
  tab = open_hushed_phone(1)
  grown = tab.bounding_box(board)
  tab.finger_down(board, 50, 450)
  tab.finger_move(board, 50, 350)
  tab.finger_move(board, 250, 350)
  expect tab.texts(role(:alert)) == ["Report spoiled. I've stapled the Budget to the lunch menu."]
  expect tab.texts(css(".stamp")) == ["SPOILED"] and tab.bounding_box(board) == grown
  tab.finger_up()
  expect has_bubble(tab) and tab.is_visible("Take it back")
}

test "switching Hush during a drag neither moves the desk nor ends the drag" {
  tab = open_wide(1)
  if each(false, true) { tab.press("b") }
  before = tab.bounding_box(board)
  tab.point_at(board, 50.0, 50.0)
  tab.pointer_down()
  tab.press("b")
  tab.point_at(board, 150.0, 50.0)
  expect tab.bounding_box(board) == before and sheet_at(tab, "Budget 1") == "1,0"
  tab.pointer_up()
  expect tab.bounding_box(board) != before and has_bubble(tab) != tab.is_checked("Hush")
}

test "the desk holds still for a second finger, once the first has lifted" {
  tab = open_hushed_phone(1)
  tab.tap("Hint")
  shrunk = tab.bounding_box(board)
  tab.finger_down(board, 50, 50)
  tab.finger_down(board, 50, 450, finger: 2)
  tab.finger_up()
  tab.finger_move(board, 50, 350, finger: 2)
  expect tab.bounding_box(board) == shrunk and sheet_at(tab, "Lunch menu") == "0,2"
  tab.finger_up(finger: 2)
  expect tab.bounding_box(board).width > shrunk.width
}

type Ending = released_off_the_desk | canceled | unheard | taken_away | next_desk

test "however a drag ends, the bubble is free to come out" {
  set_time_limit(120s)
  tab = open_wide(1)
  tab.press("b")
  tab.point_at(board, 50.0, 50.0)
  tab.pointer_down()
  match each(Ending.all) {
    :released_off_the_desk => {
      tab.point_at(board, 50.0, -90.0)
      tab.pointer_up()
    }
    :canceled => tab.fire_event(board, "pointercancel")
    :unheard => tab.fire_event(board, "pointermove")
    :taken_away => tab.fire_event(board, "lostpointercapture")
    :next_desk => press_all(tab, "{files_desk_1} n")
  }

  tab.press("h")
  expect has_bubble(tab)
}

test "a drag that spoils the desk leaves it in place, in a window that's scrolled to the bottom" {
  (tab, hand) = (open_wide(12), Hand.mouse)
  tab.resize(815, 631)
  if each(true, false) { tab.click("Hush") }
  slide_all(tab, "Budget 1 down, Budget 1 up")
  scroll_to_bottom(tab)
  desk = tab.bounding_box(board)
  hand.press(tab, middle_of(tab, 6, 1))
  hand.move(tab, middle_of(tab, 5, 1))
  wait(500ms)
  expect figures(tab).starts_with("Moves 3,") and tab.has_text(role(:alert), "Report spoiled.")
  expect tab.bounding_box(board) == desk
}

test "a drag that files the desk leaves it in place, on a phone that's scrolled to the bottom" {
  set_time_limit(120s)
  (tab, hand) = (open_touch_screen(412, 700, 10), Hand.finger)
  if each(true, false) { tab.tap("Hush") }
  slide_all(tab, "Minutes 2 left, Pitch 1 down, Budget 2 down, Minutes 1 left, Minutes 1 up")
  slide_all(tab, "Minutes 2 left, Minutes 2 left, Budget 2 right, Budget 2 down, Minutes 1 right")
  slide_all(tab, "Minutes 1 left, Minutes 1 left, Pitch 1 up, Pitch 2 left")
  tab.tap(css(".layers button", showing: "Minutes 2"))
  scroll_to_bottom(tab)
  desk = tab.bounding_box(board)
  hand.press(tab, middle_of(tab, 3, 4))
  hand.move(tab, middle_of(tab, 4, 4))
  wait(500ms)
  expect tab.bounding_box(board) == desk
  hand.lift(tab)
  expect said(tab).starts_with("All filed. 15 moves") and tab.count(css(".speech .earned")) == 3
}

test "opening and closing the trail doesn't scroll a short window while a sheet is held" {
  (tab, hand) = (open_wide(5), Hand.mouse)
  tab.resize(390, 350)
  desk = tab.bounding_box(board)
  hand.press(tab, middle_of(tab, 2, 2))
  for target in [css("#open-trail"), "Close the trail"] {
    tab.fire_event(target, "click")
    expect tab.bounding_box(board) == desk
  }
}
