import test_tabs { BrowserTab, css, open_blank_tab, open_tab, wait }
import ./helpers/games { press_all }
import ./helpers/pages {
  Hand, figures, middle_of, open_touch_screen, open_wide, picked, said, sheet_at, trail,
}

with test_tabs

// x and y are in squares.
fn point(tab: BrowserTab, x: F64, y: F64) { tab.point_at(css(".board"), x * 100.0, y * 100.0) }

fn press_at(tab: BrowserTab, x: F64, y: F64) {
  point(tab, x, y)
  tab.pointer_down()
}

test "a drag makes a move for each square, and none once it's let go" {
  tab = open_tab("/")
  press_at(tab, 0.5, 0.5)
  point(tab, 2.5, 0.7)
  expect sheet_at(tab, "Budget 1") == "2,0" and figures(tab).starts_with("Moves 2,")
  tab.pointer_up()
  point(tab, 2.5, 1.7)
  expect figures(tab).starts_with("Moves 2,")
}

test "a sheet follows a drag down, and back up" {
  tab = open_tab("/")
  press_at(tab, 0.5, 0.5)
  point(tab, 0.5, 1.5)
  expect sheet_at(tab, "Budget 1") == "0,1"
  point(tab, 0.5, 0.5)
  expect sheet_at(tab, "Budget 1") == "0,0" and figures(tab).starts_with("Moves 2,")
}

test "a shaky hand spends no moves" {
  tab = open_tab("/")
  press_at(tab, 0.9, 0.9)
  for x in [1.1, 0.8, 1.4, 1.6, 1.4, 1.6, 1.4] { point(tab, x, 0.9) }
  expect sheet_at(tab, "Budget 1") == "1,0" and figures(tab).starts_with("Moves 1,")
}

test "a sheet that's dragged against the edge slides along it" {
  tab = open_tab("/")
  press_at(tab, 1.5, 1.9)
  point(tab, 2.3, 0.1)
  expect sheet_at(tab, "Budget 1") == "1,0" and figures(tab).starts_with("Moves 1,")
  expect said(tab).starts_with("That's the edge of the desk.")
}

test "dragging the bare desk moves nothing" {
  tab = open_tab("/")
  press_at(tab, 2.5, 0.5)
  point(tab, 4.5, 0.5)
  expect figures(tab).starts_with("Moves 0,")
}

test "a key that's pressed during a drag ends it" {
  tab = open_tab("/")
  press_at(tab, 0.5, 0.5)
  tab.press("s")
  point(tab, 1.5, 0.5)
  expect figures(tab).starts_with("Moves 0,")
}

test "a drag takes the top sheet, unless one under it was picked from the list" {
  tab = open_tab("/")
  tab.click("Lunch menu")
  press_all(tab, "right")
  press_at(tab, 3.5, 3.5)
  point(tab, 2.5, 3.5)
  tab.pointer_up()
  expect sheet_at(tab, "Lunch menu") == "0,3" and sheet_at(tab, "Budget 2") == "3,2"

  tab.press("right")
  press_at(tab, 3.5, 3.5)
  tab.pointer_up()
  expect picked(tab) == ["Budget 2"]
  press_at(tab, 1.5, 3.5)
  tab.pointer_up()
  expect picked(tab) == ["Lunch menu"]
  press_at(tab, 3.5, 3.5)
  point(tab, 4.5, 3.5)
  expect sheet_at(tab, "Budget 2") == "4,2" and sheet_at(tab, "Lunch menu") == "1,3"
}

test "a finger drags, until the browser cancels the touch" {
  tab = open_blank_tab()
  tab.add_touch_screen()
  tab.visit("/")
  tab.finger_down(css(".board"), 50, 50)
  tab.finger_move(css(".board"), 150, 50)
  tab.cancel_touch()
  point(tab, 2.5, 0.5)
  expect sheet_at(tab, "Budget 1") == "1,0"
}

test "a drag stops at a bite that joins sheets, and the next one brings them all" {
  tab = open_tab("/?desk=5")
  press_all(tab, "right right right up down")
  press_at(tab, 4.5, 4.5)
  point(tab, 1.5, 4.5)
  tab.pointer_up()
  expect sheet_at(tab, "Budget 2") == "2,2" and figures(tab).starts_with("Moves 6,")
  expect said(tab) == "Chomp. That's all of the Budget. Now get it out of my mouth."
  expect tab.texts(css(".reports li")) == ["Budget: done", "Minutes: 2 pieces"]

  press_at(tab, 3.5, 4.5)
  point(tab, 2.5, 4.5)
  expect sheet_at(tab, "Budget 2") == "1,2" and sheet_at(tab, "Budget 1") == "0,2"
  expect picked(tab) == ["Budget 1", "Budget 2"]
}

test "only the latest finger drags" {
  tab = open_blank_tab()
  tab.add_touch_screen()
  tab.visit("/")
  tab.finger_down(css(".board"), 50, 50)
  tab.finger_down(css(".board"), 50, 450, finger: 2)
  tab.finger_move(css(".board"), 150, 50)
  tab.finger_up()
  expect figures(tab).starts_with("Moves 0,")
  tab.finger_move(css(".board"), 50, 350, finger: 2)
  expect sheet_at(tab, "Lunch menu") == "0,2" and figures(tab).starts_with("Moves 1,")
}

// A test's own mouse never loses a release, as a real one does to a context menu. So this makes the
// next thing that the page would hear.
fn move_with_no_button_down(tab: BrowserTab) { tab.fire_event(css(".board"), "pointermove") }

test "a sheet doesn't follow a mouse whose button came up unheard" {
  tab = open_tab("/")
  press_at(tab, 3.5, 3.5)
  move_with_no_button_down(tab)
  expect sheet_at(tab, "Budget 2") == "3,2" and figures(tab).starts_with("Moves 0,")
}

type Ending = released | released_off_the_desk | canceled | unheard

test "however a drag ends, the pointer changes nothing more until it's pressed again" {
  set_time_limit(120s)
  (ending, squares) = (each(Ending.all), each(0, 1))
  tab = open_tab("/")
  press_at(tab, 3.5, 3.5)
  x = 3.5 - F64(squares)
  point(tab, x, 3.5)
  before = (tab.attribute(css(".board"), "aria-label"), figures(tab), picked(tab))
  match ending {
    :released => tab.pointer_up()
    :released_off_the_desk => {
      point(tab, x, 5.5)
      tab.pointer_up()
    }
    :canceled => tab.fire_event(css(".board"), "pointercancel")
    :unheard => move_with_no_button_down(tab)
  }

  for (across, down) in [(0.5, 0.5), (5.5, 0.5), (5.5, 4.5), (0.5, 4.5)] {
    point(tab, across, down)
    expect (tab.attribute(css(".board"), "aria-label"), figures(tab), picked(tab)) == before
  }

  if ending is :canceled | :unheard { tab.pointer_up() }
  press_at(tab, 0.5, 0.5)
  point(tab, 1.5, 0.5)
  expect sheet_at(tab, "Budget 1") == "1,0" and figures(tab).starts_with("Moves {squares + 1},")
}

test "turning the wheel with a sheet held makes no move, and the next drag does" {
  (tab, hand) = (open_wide(15), Hand.mouse)
  tab.resize(1366, 600)
  (x, y) = middle_of(tab, 4, 3)
  hand.press(tab, (x, y))
  tab.scroll_by(css(".board"), 0.0, 100.0)
  hand.move(tab, (x + 1.0, y))
  hand.lift(tab)
  expect figures(tab).starts_with("Moves 0,") and trail(tab) == ["Start"]

  hand.press(tab, middle_of(tab, 4, 3))
  hand.move(tab, middle_of(tab, 4, 4))
  expect figures(tab).starts_with("Moves 1,") and sheet_at(tab, "Minutes 1") == "2,3"
}

test "turning a phone with a sheet held makes no move" {
  (tab, hand) = (open_touch_screen(375, 667, 15), Hand.finger)
  (x, y) = middle_of(tab, 4, 3)
  hand.press(tab, (x, y))
  tab.resize(667, 375)
  hand.move(tab, (x + 1.0, y))
  hand.lift(tab)
  expect figures(tab).starts_with("Moves 0,")
}

type Upset =
  | wheel
  | end_key
  | wheel_and_back
  | turn
  | turn_and_back
  | wider
  | shorter
  | taller
  | idle_wheel

// Returns whether the desk was ever somewhere else in the window.
fn Upset.shifts_desk(self, tab: BrowserTab, width: Int, height: Int) -> Bool {
  before = tab.bounding_box(css(".board"))
  match self {
    :wheel | :wheel_and_back => tab.scroll_by(css(".board"), 0.0, 30.0)
    :idle_wheel => tab.scroll_by(css(".board"), 0.0, -30.0)
    :end_key => tab.press("end")
    :turn | :turn_and_back => tab.resize(height, width)
    :wider => tab.resize(width + 40, height)
    :shorter => tab.resize(width, height - 20)
    :taller => tab.resize(width, height + 20)
  }

  wait(500ms)
  has_shifted = tab.bounding_box(css(".board")) != before
  if self == :wheel_and_back { tab.scroll_by(css(".board"), 0.0, -30.0) }
  if self == :turn_and_back { tab.resize(width, height) }
  has_shifted
}

test "a drag ends with no further move if the desk shifts under it, and otherwise goes on" {
  set_time_limit(300s)
  (hand, width, height) = each((Hand.finger, 375, 667), (Hand.mouse, 1366, 600))
  tab = if hand == :finger { open_touch_screen(width, height, 15) } else { open_wide(15) }
  for upset in Upset.all {
    for made in 0..=1 {
      tab.resize(width, height)
      tab.scroll_by(css(".board"), 0.0, -2000.0)
      tab.press("r")
      (reached, onward) = (middle_of(tab, 4, 3 + made), middle_of(tab, 5, 3 + made))
      hand.press(tab, middle_of(tab, 4, 3))
      hand.move(tab, reached)
      has_shifted = upset.shifts_desk(tab, width, height)
      hand.move(tab, (reached.0 + 1.0, reached.1))
      expect (upset, sheet_at(tab, "Minutes 1")) == (upset, "2,{2 + made}")
      hand.move(tab, onward)
      hand.lift(tab)
      if has_shifted {
        expect (upset, sheet_at(tab, "Minutes 1")) == (upset, "2,{2 + made}")
        hand.press(tab, middle_of(tab, 4, 4 + made))
        hand.move(tab, middle_of(tab, 5, 4 + made))
        hand.lift(tab)
      }

      expect (upset, sheet_at(tab, "Minutes 1")) == (upset, "3,{2 + made}")
      expect figures(tab).starts_with("Moves {made + 1},")
    }
  }
}
