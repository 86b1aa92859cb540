// Which moves a drag makes, and what ends it.
import test_tabs { BrowserTab, css, open_blank_tab, open_tab, wait }
import ./helpers/games { press_all }
import ./helpers/hands { Hand }
import ./helpers/pages { figures, open_touch_screen, open_wide, picked, said, sheet_at, trail }

with test_tabs

test "a drag makes a move for each square, and none once it's let go" {
  tab = open_tab("/")
  drag = Hand.mouse.press(tab, 1, 1)
  drag.move_to(3, 1.2)
  expect sheet_at(tab, "Budget 1") == "2,0" and figures(tab).starts_with("Moves 2,")
  drag.lift()
  drag.move_to(3, 2.2)
  expect figures(tab).starts_with("Moves 2,")
}

test "a sheet follows a drag down, and back up" {
  tab = open_tab("/")
  drag = Hand.mouse.press(tab, 1, 1)
  drag.move_to(1, 2)
  expect sheet_at(tab, "Budget 1") == "0,1"
  drag.move_to(1, 1)
  expect sheet_at(tab, "Budget 1") == "0,0" and figures(tab).starts_with("Moves 2,")
}

test "a shaky hand spends no moves" {
  tab = open_tab("/")
  drag = Hand.mouse.press(tab, 1.4, 1.4)
  for column in [1.6, 1.3, 1.9, 2.1, 1.9, 2.1, 1.9] { drag.move_to(column, 1.4) }
  expect sheet_at(tab, "Budget 1") == "1,0" and figures(tab).starts_with("Moves 1,")
}

test "a sheet that's dragged against the edge slides along it" {
  tab = open_tab("/")
  drag = Hand.mouse.press(tab, 2, 2.4)
  drag.move_to(2.8, 0.6)
  expect sheet_at(tab, "Budget 1") == "1,0" and figures(tab).starts_with("Moves 1,")
  expect said(tab).starts_with("That's the edge of the desk.")
}

test "dragging the bare desk moves nothing" {
  tab = open_tab("/")
  drag = Hand.mouse.press(tab, 3, 1)
  drag.move_to(5, 1)
  expect figures(tab).starts_with("Moves 0,")
}

test "a key that's pressed during a drag ends it" {
  tab = open_tab("/")
  drag = Hand.mouse.press(tab, 1, 1)
  tab.press("s")
  drag.move_to(2, 1)
  expect figures(tab).starts_with("Moves 0,")
}

test "a drag takes the top sheet, unless one under it was picked from the list" {
  tab = open_tab("/")
  tab.click("Lunch menu")
  press_all(tab, "right")
  drag = Hand.mouse.press(tab, 4, 4)
  drag.move_to(3, 4)
  drag.lift()
  expect sheet_at(tab, "Lunch menu") == "0,3" and sheet_at(tab, "Budget 2") == "3,2"

  tab.press("right")
  Hand.mouse.press(tab, 4, 4).lift()
  expect picked(tab) == ["Budget 2"]
  Hand.mouse.press(tab, 2, 4).lift()
  expect picked(tab) == ["Lunch menu"]
  Hand.mouse.press(tab, 4, 4).move_to(5, 4)
  expect sheet_at(tab, "Budget 2") == "4,2" and sheet_at(tab, "Lunch menu") == "1,3"
}

test "a finger drags, until the browser cancels the touch" {
  tab = open_blank_tab()
  tab.add_touch_screen()
  tab.visit("/")
  Hand.finger.press(tab, 1, 1).move_to(2, 1)
  tab.cancel_touch()
  Hand.mouse.hover(tab).move_to(3, 1)
  expect sheet_at(tab, "Budget 1") == "1,0"
}

test "a drag stops at a bite that joins sheets, and the next one brings them all" {
  tab = open_tab("/?desk=5")
  press_all(tab, "right right right up down")
  drag = Hand.mouse.press(tab, 5, 5)
  drag.move_to(2, 5)
  drag.lift()
  expect sheet_at(tab, "Budget 2") == "2,2" and figures(tab).starts_with("Moves 6,")
  expect said(tab) == "Chomp. That's all of the Budget. Now get it out of my mouth."
  expect tab.texts(css(".reports li")) == ["Budget: done", "Minutes: 2 pieces"]

  Hand.mouse.press(tab, 4, 5).move_to(3, 5)
  expect sheet_at(tab, "Budget 2") == "1,2" and sheet_at(tab, "Budget 1") == "0,2"
  expect picked(tab) == ["Budget 1", "Budget 2"]
}

test "only the latest finger drags" {
  tab = open_blank_tab()
  tab.add_touch_screen()
  tab.visit("/")
  first = Hand.finger.press(tab, 1, 1)
  second = Hand.second_finger.press(tab, 1, 5)
  first.move_to(2, 1)
  first.lift()
  expect figures(tab).starts_with("Moves 0,")
  second.move_to(1, 4)
  expect sheet_at(tab, "Lunch menu") == "0,2" and figures(tab).starts_with("Moves 1,")
}

// A test's own mouse never loses a release, as a real one does to a context menu. So this makes the
// next thing that the page would hear.
fn move_with_no_button_down(tab: BrowserTab) { tab.fire_event(css(".board"), "pointermove") }

test "a sheet doesn't follow a mouse whose button came up unheard" {
  tab = open_tab("/")
  Hand.mouse.press(tab, 4, 4)
  move_with_no_button_down(tab)
  expect sheet_at(tab, "Budget 2") == "3,2" and figures(tab).starts_with("Moves 0,")
}

type Ending = released | released_off_the_desk | canceled | unheard

test "however a drag ends, the pointer changes nothing more until it's pressed again" {
  set_time_limit(120s)
  (ending, squares) = (each(Ending.all), each(0, 1))
  tab = open_tab("/")
  drag = Hand.mouse.press(tab, 4, 4)
  column = F64(4 - squares)
  drag.move_to(column, 4)
  before = (tab.attribute(css(".board"), "aria-label"), figures(tab), picked(tab))
  match ending {
    :released => drag.lift()
    :released_off_the_desk => {
      drag.move_to(column, 6)
      drag.lift()
    }
    :canceled => tab.fire_event(css(".board"), "pointercancel")
    :unheard => move_with_no_button_down(tab)
  }

  for (across, down) in [(1.0, 1.0), (6.0, 1.0), (6.0, 5.0), (1.0, 5.0)] {
    drag.move_to(across, down)
    expect (tab.attribute(css(".board"), "aria-label"), figures(tab), picked(tab)) == before
  }

  if ending is :canceled | :unheard { drag.lift() }
  Hand.mouse.press(tab, 1, 1).move_to(2, 1)
  expect sheet_at(tab, "Budget 1") == "1,0" and figures(tab).starts_with("Moves {squares + 1},")
}

test "turning the wheel with a sheet held makes no move, and the next drag does" {
  tab = open_wide(15)
  tab.resize(1366, 600)
  drag = Hand.mouse.press(tab, 4, 3)
  tab.scroll_by(css(".board"), 0.0, 100.0)
  drag.move_to(4, 3, stir: 1.0)
  drag.lift()
  expect figures(tab).starts_with("Moves 0,") and trail(tab) == ["Start"]

  Hand.mouse.press(tab, 4, 3).move_to(4, 4)
  expect figures(tab).starts_with("Moves 1,") and sheet_at(tab, "Minutes 1") == "2,3"
}

test "turning a phone with a sheet held makes no move" {
  tab = open_touch_screen(375, 667, 15)
  drag = Hand.finger.press(tab, 4, 3)
  tab.resize(667, 375)
  drag.move_to(4, 3, stir: 1.0)
  drag.lift()
  expect figures(tab).starts_with("Moves 0,")
}

type Upset =
  | wheel
  | end_key
  | wheel_and_back
  | turn
  | turn_and_back
  | wider
  | shorter
  | taller
  | idle_wheel

// Returns whether the desk was ever somewhere else in the window.
fn Upset.shifts_desk(self, tab: BrowserTab, width: Int, height: Int) -> Bool {
  before = tab.bounding_box(css(".board"))
  match self {
    :wheel | :wheel_and_back => tab.scroll_by(css(".board"), 0.0, 30.0)
    :idle_wheel => tab.scroll_by(css(".board"), 0.0, -30.0)
    :end_key => tab.press("end")
    :turn | :turn_and_back => tab.resize(height, width)
    :wider => tab.resize(width + 40, height)
    :shorter => tab.resize(width, height - 20)
    :taller => tab.resize(width, height + 20)
  }

  wait(500ms)
  has_shifted = tab.bounding_box(css(".board")) != before
  if self == :wheel_and_back { tab.scroll_by(css(".board"), 0.0, -30.0) }
  if self == :turn_and_back { tab.resize(width, height) }
  has_shifted
}

test "a drag ends with no further move if the desk shifts under it, and otherwise goes on" {
  set_time_limit(300s)
  (hand, width, height) = each((Hand.finger, 375, 667), (Hand.mouse, 1366, 600))
  tab = if hand == :finger { open_touch_screen(width, height, 15) } else { open_wide(15) }
  for upset in Upset.all {
    for made in 0..=1 {
      tab.resize(width, height)
      tab.scroll_by(css(".board"), 0.0, -2000.0)
      tab.press("r")
      (drag, row) = (hand.press(tab, 4, 3), F64(3 + made))
      drag.move_to(4, row)
      has_shifted = upset.shifts_desk(tab, width, height)
      drag.move_to(4, row, stir: 1.0)
      expect (upset, sheet_at(tab, "Minutes 1")) == (upset, "2,{2 + made}")
      drag.move_to(5, row)
      drag.lift()
      if has_shifted {
        expect (upset, sheet_at(tab, "Minutes 1")) == (upset, "2,{2 + made}")
        again = hand.press(tab, 4, row + 1.0)
        again.move_to(5, row + 1.0)
        again.lift()
      }

      expect (upset, sheet_at(tab, "Minutes 1")) == (upset, "3,{2 + made}")
      expect figures(tab).starts_with("Moves {made + 1},")
    }
  }
}
