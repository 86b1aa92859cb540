// That an unscrolled touch screen shows all at once: the bubble, the desk, and the controls and the
// pile or else the trail.
import random
import test_tabs { becomes_true, css, wait }
import ./helpers/games { loses_desk_5, press_all }
import ./helpers/pages { figures, offers, said, sheet_at }
import ./helpers/phones { Phone, Standing, large_enough, tightest }
import ./rules/catalog { level_numbered }
import ./rules/grid { Direction }
import ./rules/solver { Search }
import ./search_limit { max_positions }

with test_tabs

fn ask_about_a_hopeless_desk(screen: (Int, Int)) -> Phone {
  phone = Phone(screen, 15)
  phone.tab.tap(css(".layers button", showing: "Lunch menu"))
  phone.tab.tap("Slide left")
  phone.tab.tap("Hint")
  expect becomes_true(30s, () => said(phone.tab).starts_with("It can't be finished from here."))
  phone
}

test "a hint's bad news is seen along with the desk, the controls and all seven sheets" {
  set_time_limit(120s)
  phone = ask_about_a_hopeless_desk(each((360, 640), (667, 375), (844, 390)))
  expect phone.tab.count(css(".layers button")) == 7
  phone.expect_whole_game()
}

test "the answer is seen along with the whole game, and the trail along with the desk" {
  set_time_limit(120s)
  phone = ask_about_a_hopeless_desk(each(tightest))
  tab = phone.tab
  tab.tap(css(".speech .ask"))
  expect becomes_true(30s, () => offers(tab) == ["Go back"])
  expect said(tab) == "Move 1, Lunch menu left, lost both par and the desk."
  phone.expect_whole_game()
  wait(1s)  // Any sooner, and the page takes a tap in the same place for half of a double tap.
  tab.tap("Go back")
  expect figures(tab).starts_with("Moves 0,") and sheet_at(tab, "Lunch menu") == "2,0"

  tab.tap("Trail")
  tab.scroll_by(css(".trail"), 0.0, 2000.0)
  tab.tap(css(".trail li button", showing: "1. Lunch menu left"))
  expect sheet_at(tab, "Lunch menu") == "1,0"
  phone.expect_trail()
  tab.tap("Close the trail")
  phone.expect_whole_game()
}

test "a phone that's held sideways shows the news of a spoiled report, and the whole desk" {
  phone = Phone((667, 375), 2)
  phone.tab.tap(css(".layers button", showing: "Lunch menu"))
  for label in ["Slide left", "Slide right", "Slide left"] { phone.tab.tap(label) }
  expect said(phone.tab) == "Report spoiled. I've stapled the Budget to the lunch menu."
  expect phone.shows(phone.tab.bounding_box("Take it back"))
  phone.expect_whole_game()
}

test "a phone that's too small for the whole game still shows a hint's words" {
  set_time_limit(120s)
  ask_about_a_hopeless_desk((320, 568)).expect_bubble()
}

test "the whole game is in view on every screen that's large enough" {
  set_time_limit(300s)
  var phone = Phone.at(each(Standing.all))
  for (width, height) in large_enough() {
    phone.resize(width, height)
    phone.expect_whole_game()
  }
}

test "the open trail leaves the bubble and the whole desk in view, on the same screens" {
  set_time_limit(300s)
  var phone = Phone.at(each(Standing.refused, :spoiled, :answered))
  phone.tab.tap("Trail")
  for (width, height) in large_enough() {
    phone.resize(width, height)
    phone.expect_trail()
  }
}

// The longest that the stapler can say at once is a refusal and then an answer that names two
// moves.
test "a long answer and a warning each fit the bubble, so the desk stays where it is" {
  set_time_limit(300s)
  var phone = Phone(tightest[0], 5)
  phone.tab.tap("Warn me")
  screens = tightest + [(540, 768), (920, 560), (920, 768), (1366, 768)]
  desks = phone.places_on(screens, ".board")
  press_all(phone.tab, "{loses_desk_5} down down")
  expect becomes_true(30s, () => said(phone.tab).ends_with("You did ask me to say."))
  expect said(phone.tab).starts_with("That's the edge")
    and phone.places_on(screens, ".board") == desks
  phone.tab.press("q")
  expect becomes_true(30s, () => said(phone.tab).ends_with("lost the desk."))
  phone.tab.press("down")
  expect said(phone.tab).starts_with("That's the edge")
    and phone.places_on(screens, ".board") == desks
}

test "every desk's greeting is in view with the whole game" {
  set_time_limit(300s)

  // Overtime has four greetings and five sets of sheets, which come round in turn.
  var phone = Phone(tightest[0], each(1..=20))
  for (width, height) in tightest {
    phone.resize(width, height)
    phone.expect_whole_game()
  }
}

// Nothing may move either, or a finger that's ready for its next tap would miss.
fn Phone.tap_in_place(self, target: Str) {
  places = css(".board, .controls button, .layers button")
  before = @tab.bounding_boxes(places)
  if not @tab.is_disabled(target) { @tab.tap(target) }
  @expect_whole_game()
  expect @tab.bounding_boxes(places) == before
}

const controls_question = css(".controls .ask")

fn pile_button(sheet: Int) -> Text { css(".layers li:nth-last-child({sheet + 1}) button") }

test "the whole game stays in view through drawn taps, and then all the way to a finish" {
  set_time_limit(300s)
  number = each(4, 10, 299)
  (phone, start) = (Phone(each(tightest), number), level_numbered(number).start)
  var rng = random.stream(number, phone.width)
  slides = Direction.all.map(direction => "Slide {direction.name}")
  targets = slides
    + slides
    + ["Undo", "Redo", controls_question]
    + List.filled_by(start.sheets.size, i => pile_button(i))
  for _ in 0..25 { phone.tap_in_place(targets[rng.below(targets.size)]) }

  phone.tap_in_place("Restart")
  phone.tap_in_place("Hint")
  var search = Search(start)
  :found(route) = search.advance(max_positions) else panic("desk {number} has no finish")
  for move in route {
    phone.tap_in_place(pile_button(move.sheet))
    phone.tap_in_place("Slide {move.direction.name}")
  }

  expect said(phone.tab).starts_with("All filed.")
}

test "the open trail leaves a hushed desk in view" {
  set_time_limit(300s)
  var phone = Phone(tightest[0], 15)
  for label in ["Hush", "Trail"] { phone.tab.tap(label) }
  for (width, height) in large_enough() {
    phone.resize(width, height)
    phone.expect_trail()
  }
}
