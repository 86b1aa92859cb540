// That nothing sticks out of its frame or is too large for the screen, even one that has to be
// scrolled. It's tried with a mouse and with a touch screen, whose buttons are larger.
import test_tabs { BrowserTab, css, open_blank_tab, open_tab }
import ./helpers/games { files_desk_1, press_all, spoils_desk_1 }
import ./helpers/phones { fingertip }

with test_tabs

// These include the widths on either side of where the panel moves under the desk.
const screens = [(320, 640), (390, 844), (736, 414), (740, 360), (820, 1180), (1180, 820)]

fn open_on_either_device(address: Str) -> BrowserTab {
  tab = open_blank_tab()
  if each(false, true) { tab.add_touch_screen() }
  tab.set_reduced_motion(true)
  tab.visit(address)
  tab
}

// Names what sticks out of the side of `frame`, of all that `parts` finds in it.
fn sticking_out(tab: BrowserTab, frame: Str, parts: Str) -> List<Text> {
  (outer, boxes) = (tab.bounding_box(css(frame)), tab.bounding_boxes(css("{frame} :is({parts})")))
  expect not boxes.is_empty()
  boxes
    .filter(box => box.x < outer.x or box.x + box.width > outer.x + outer.width)
    .map(
      box => "{box.x} to {box.x + box.width} in {frame}, at {outer.x} to {outer.x + outer.width}"
    )
}

fn expect_fit(tab: BrowserTab) {
  for (width, height) in screens {
    tab.resize(width, height)
    expect sticking_out(tab, ".controls", "button") == []
    expect sticking_out(tab, "aside", "button, li, dd, h2") == []
    expect sticking_out(tab, ".speech", "p, button, .stars") == []
    expect not tab.overflows_horizontally(css("html"))
    buttons = tab.bounding_boxes(css("button"))
    for i, button in buttons { expect not buttons[..i].any(other => other.overlaps(button)) }
    for label in ["Undo", "Redo", "Restart", "Hint", "Trail", css(".controls .ask")] {
      expect not tab.overflows_horizontally(label)
    }
  }
}

test "the fullest desk fits every screen" { expect_fit(open_on_either_device("/?desk=15")) }

test "the toolbar has room for both switches, and a hushed desk fits every screen" {
  tab = open_on_either_device("/?desk=15")
  tab.click("Hush")
  for (width, height) in screens {
    tab.resize(width, height)
    expect sticking_out(tab, ".office > header", "h1, label, button") == []
    expect tab.bounding_box(css(".office > header")).height <= fingertip
    expect not tab.overflows_horizontally(css("html, h1, label"))
  }
}

test "a spoiled desk and a finished one fit every screen" {
  set_time_limit(120s)
  tab = open_on_either_device("/?desk=1")
  press_all(tab, spoils_desk_1)
  expect tab.is_visible("Take it back")
  expect_fit(tab)
  press_all(tab, "r s {files_desk_1}")
  expect tab.is_visible("Next desk")
  expect_fit(tab)
}

test "on a touch screen the controls are large enough for a finger, and stay in two rows" {
  tab = open_blank_tab()
  tab.add_touch_screen()
  tab.visit("/")
  for (width, height) in screens {
    tab.resize(width, height)
    expect tab.bounding_boxes(css(".controls button"))
      .all(it => min(it.width, it.height) >= fingertip)
    expect tab.bounding_box(css(".controls")).height < 3.0 * fingertip
  }
}

test "the dialogs fit every screen" {
  set_time_limit(120s)
  tab = open_on_either_device("/")
  tab.click(each("Desks", "How to play"))
  for (width, height) in screens {
    tab.resize(width, height)
    box = tab.bounding_box(css("dialog"))
    expect box.x >= 0.0 and box.x + box.width <= F64(width)
    expect not tab.overflows_horizontally(css("dialog"))
  }
}

test "a phone that's held sideways can be scrolled past the desk to the controls" {
  tab = open_blank_tab()
  tab.add_touch_screen()
  tab.visit("/")
  tab.resize(667, 375)
  for _ in 0..3 {
    scrolled = -tab.bounding_box(css("html")).y
    tab.finger_down(css("html"), 40.0, scrolled + 350.0)
    tab.finger_move(css("html"), 40.0, scrolled + 50.0)
    tab.finger_up()
  }

  undo = tab.bounding_box("Undo")
  expect undo.y + undo.height <= 375.0
}

// A finger on the desk drags paper, so the page can only be scrolled from somewhere else. These
// desks have the three sizes that there are.
test "the whole desk can be seen at once, and leaves a finger room to scroll" {
  set_time_limit(120s)
  tab = open_on_either_device("/?desk={each(1, 7, 15)}")
  if each(false, true) { tab.click("Hush") }
  for width in [320, 390, 568, 667, 736, 740, 932, 1400] {
    for height in [280, 375, 480, 640, 900] {
      if max(width, height) < 480 { continue }  // No phone is that small both ways.
      tab.resize(width, height)
      desk = tab.bounding_box(css(".board"))
      (spare_width, spare_height) = (F64(width) - desk.width, F64(height) - desk.height)
      expect spare_width >= 0.0 and spare_height >= 0.0
      expect max(spare_width / 2.0, spare_height) >= fingertip
    }
  }
}

test "the fullest desk fits a small phone, and a laptop without scrolling" {
  tab = open_tab("/?desk=15")
  tab.resize(340, 700)
  expect not tab.overflows_horizontally(css("html"))
  tab.resize(1366, 720)
  expect tab.bounding_box(css("html")).height <= 720.0
}

test "a long name with both of its notes still fits a small phone" {
  tab = open_tab("/")
  tab.resize(340, 700)
  press_all(tab, spoils_desk_1)
  expect not tab.overflows_horizontally(css("html"))
}
