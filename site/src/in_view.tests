// That a player with a touch screen can see what the stapler says, and the game that it's about.
import test_tabs { BoundingBox, BrowserTab, becomes_true, css, open_blank_tab }
import ./helpers { said }

with test_tabs

data Phone { tab: BrowserTab, width: Int, height: Int }

fn Phone.new(screen: (Int, Int), desk: Int) -> Phone {
  tab = open_blank_tab()
  tab.add_touch_screen()
  tab.set_reduced_motion(true)
  tab.resize(screen.0, screen.1)
  tab.visit("/?desk={desk}")
  Phone { tab, width: screen.0, height: screen.1 }
}

fn Phone.shows(self, box: BoundingBox) -> Bool {
  0.0 <= box.x <= F64(@width) - box.width and 0.0 <= box.y <= F64(@height) - box.height
}

fn Phone.expect_bubble(self) {
  expect @tab.bounding_boxes(css(".speech, .speech *")).filter(box => not @shows(box)) == []
}

// The bubble, the desk, the controls and the pile are all on the screen, with none over another.
fn Phone.expect_whole_game(self) {
  @expect_bubble()
  boxes = @tab.bounding_boxes(css(".speech, .board, .controls button, .layers button"))
  expect boxes.filter(box => not @shows(box)) == []
  for i, box in boxes { expect boxes[..i].filter(other => other.overlaps(box)) == [] }
}

fn ask_about_a_hopeless_desk(screen: (Int, Int)) -> Phone {
  phone = Phone(screen, 15)
  phone.tab.tap(css(".layers button", showing: "Lunch menu"))
  phone.tab.tap("Slide left")
  phone.tab.tap("Hint")
  expect becomes_true(30s, () => said(phone.tab).starts_with("It can't be finished from here."))
  phone
}

test "a hint's bad news is seen along with the desk, the controls and all seven sheets" {
  set_time_limit(120s)
  phone = ask_about_a_hopeless_desk(each((360, 640), (667, 375), (844, 390)))
  expect phone.tab.count(css(".layers button")) == 7
  phone.expect_whole_game()
}

test "a phone that's held sideways shows the news of a spoiled report, and the whole desk" {
  phone = Phone((667, 375), 2)
  phone.tab.tap(css(".layers button", showing: "Lunch menu"))
  for label in ["Slide left", "Slide right", "Slide left"] { phone.tab.tap(label) }
  expect said(phone.tab) == "Report spoiled. I've stapled the Budget to the lunch menu."
  expect phone.shows(phone.tab.bounding_box("Take it back"))
  phone.expect_whole_game()
}

test "a phone that's too small for the whole game still shows a hint's words" {
  set_time_limit(120s)
  ask_about_a_hopeless_desk((320, 568)).expect_bubble()
}
