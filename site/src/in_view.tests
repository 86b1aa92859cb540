// That a player with a touch screen can see what the stapler says, and the game that it's about.
import random
import test_tabs { BoundingBox, BrowserTab, becomes_true, css, wait }
import ./helpers/games {
  files_desk_1, files_desk_1_over_par, loses_desk_5, press_all, spoils_desk_15,
}
import ./helpers/hands { Hand, grid_on }
import ./helpers/pages {
  figures, has_bubble, lost_warning, offers, open_touch_screen, said, sheet_at,
}
import ./rules/catalog { level_numbered }
import ./rules/grid { Direction }
import ./rules/solver { Search }

with test_tabs

// The smallest screens that have to show the whole game, upright and sideways.
const tightest: List<(Int, Int)> = [(360, 640), (667, 375)]

const too_small: List<(Int, Int)> = [(320, 480), (360, 560), (568, 280), (640, 300), (740, 280)]

// The pixels that a fingertip needs, each way.
const finger = 44.0

data Phone { tab: BrowserTab, width: Int, height: Int }

fn Phone.new(screen: (Int, Int), desk: Int) -> Phone {
  Phone { tab: open_touch_screen(screen.0, screen.1, desk), width: screen.0, height: screen.1 }
}

fn Phone.resize(edit self, width: Int, height: Int) {
  (@width, @height) = (width, height)
  @tab.resize(width, height)
}

fn Phone.shows(self, box: BoundingBox) -> Bool {
  0.0 <= box.x <= F64(@width) - box.width and 0.0 <= box.y <= F64(@height) - box.height
}

fn Phone.expect_bubble(self) {
  expect @tab.bounding_boxes(css(".speech, .speech *")).filter(box => not @shows(box)) == []
}

// The bubble, the desk, the controls and the pile are all on the screen, with none over another.
fn Phone.expect_whole_game(self) {
  @expect_bubble()
  boxes = @tab.bounding_boxes(css(".speech, .board, .controls button, .layers button, label"))
  expect boxes.filter(box => not @shows(box)) == []
  for i, box in boxes { expect boxes[..i].filter(other => other.overlaps(box)) == [] }
  expect @tab.bounding_boxes(css("main button")).filter(it => min(it.width, it.height) < finger)
    == []
  expect not @tab.overflows_horizontally(css("html, .speech, .layers button"))
}

fn ask_about_a_hopeless_desk(screen: (Int, Int)) -> Phone {
  phone = Phone(screen, 15)
  phone.tab.tap(css(".layers button", showing: "Lunch menu"))
  phone.tab.tap("Slide left")
  phone.tab.tap("Hint")
  expect becomes_true(30s, () => said(phone.tab).starts_with("It can't be finished from here."))
  phone
}

test "a hint's bad news is seen along with the desk, the controls and all seven sheets" {
  set_time_limit(120s)
  phone = ask_about_a_hopeless_desk(each((360, 640), (667, 375), (844, 390)))
  expect phone.tab.count(css(".layers button")) == 7
  phone.expect_whole_game()
}

// The bubble, unless it's hushed, the desk and the open trail are all on the screen, with none over
// another.
fn Phone.expect_trail(self) {
  @expect_bubble()
  boxes = @tab.bounding_boxes(css(".speech, .board, .trail"))
  expect boxes.size == (if @tab.is_checked("Hush") { 2 } else { 3 })
  expect boxes.filter(box => not @shows(box)) == []
  for i, box in boxes { expect boxes[..i].filter(other => other.overlaps(box)) == [] }
  expect @tab.bounding_box(css(".trail ol")).height >= 4.0 * finger
  expect @tab.bounding_boxes(css("main button")).filter(it => min(it.width, it.height) < finger)
    == []
}

test "the answer is seen along with the whole game, and the trail along with the desk" {
  set_time_limit(120s)
  phone = ask_about_a_hopeless_desk(each(tightest))
  tab = phone.tab
  tab.tap(css(".speech .ask"))
  expect becomes_true(30s, () => offers(tab) == ["Go back"])
  expect said(tab) == "Move 1, Lunch menu left, lost both par and the desk."
  phone.expect_whole_game()
  wait(1s)  // Any sooner, and the page takes a tap in the same place for half of a double tap.
  tab.tap("Go back")
  expect figures(tab).starts_with("Moves 0,") and sheet_at(tab, "Lunch menu") == "2,0"

  tab.tap("Trail")
  tab.scroll_by(css(".trail"), 0.0, 2000.0)
  tab.tap(css(".trail li button", showing: "1. Lunch menu left"))
  expect sheet_at(tab, "Lunch menu") == "1,0"
  phone.expect_trail()
  tab.tap("Close the trail")
  phone.expect_whole_game()
}

test "a phone that's held sideways shows the news of a spoiled report, and the whole desk" {
  phone = Phone((667, 375), 2)
  phone.tab.tap(css(".layers button", showing: "Lunch menu"))
  for label in ["Slide left", "Slide right", "Slide left"] { phone.tab.tap(label) }
  expect said(phone.tab) == "Report spoiled. I've stapled the Budget to the lunch menu."
  expect phone.shows(phone.tab.bounding_box("Take it back"))
  phone.expect_whole_game()
}

test "a phone that's too small for the whole game still shows a hint's words" {
  set_time_limit(120s)
  ask_about_a_hopeless_desk((320, 568)).expect_bubble()
}

// These have each size of desk, the tallest pile, the longest names and the longest announcement.
table Standing | desk: Int | words: Str          | keys: Str {
  refused      | 7         | "shoved onto paper" | "right right"
  advised      | 299       | "if you must"       | "s right right w w right s s right h"
  spoiled      | 15        | "and the Pitch and" | spoils_desk_15
  finished     | 1         | "almost felt"       | files_desk_1
  over_par     | 1         | "The desk wasn't"   | "{files_desk_1_over_par} q"
  answered     | 5         | "lost the desk"     | "{loses_desk_5} up down right q"
}

fn Phone.at(standing: Standing) -> Phone {
  phone = Phone(tightest[0], standing.desk)
  press_all(phone.tab, standing.keys)
  expect becomes_true(30s, () => said(phone.tab).contains(standing.words))
  phone
}

// The sizes include those on either side of each change of layout.
fn large_enough() -> List<(Int, Int)> {
  var screens = List<(Int, Int)>()
  for width in [360, 412, 540, 639, 640, 667, 736, 737, 844, 920, 1024, 1247, 1248, 1366] {
    for height in [375, 430, 560, 639, 640, 641, 768, 769, 1024] {
      if tightest.any(((across, down)) => width >= across and height >= down) {
        screens.push((width, height))
      }
    }
  }

  screens
}

test "the whole game is in view on every screen that's large enough" {
  set_time_limit(300s)
  var phone = Phone.at(each(Standing.all))
  for (width, height) in large_enough() {
    phone.resize(width, height)
    phone.expect_whole_game()
  }
}

test "the open trail leaves the bubble and the whole desk in view, on the same screens" {
  set_time_limit(300s)
  var phone = Phone.at(each(Standing.refused, :spoiled, :answered))
  phone.tab.tap("Trail")
  for (width, height) in large_enough() {
    phone.resize(width, height)
    phone.expect_trail()
  }
}

// The longest that the stapler can say at once is a refusal and then an answer that names two
// moves.
test "a long answer and a warning each fit the bubble, so the desk stays where it is" {
  set_time_limit(300s)
  var phone = Phone(tightest[0], 5)
  phone.tab.tap("Warn me")
  screens = tightest + [(540, 768), (920, 560), (920, 768), (1366, 768)]
  desks = phone.desk_on(screens)
  press_all(phone.tab, "{loses_desk_5} down down")
  expect becomes_true(30s, () => said(phone.tab).ends_with("You did ask me to say."))
  expect said(phone.tab).starts_with("That's the edge") and phone.desk_on(screens) == desks
  phone.tab.press("q")
  expect becomes_true(30s, () => said(phone.tab).ends_with("lost the desk."))
  phone.tab.press("down")
  expect said(phone.tab).starts_with("That's the edge") and phone.desk_on(screens) == desks
}

fn Phone.desk_on(edit self, screens: [(Int, Int)]) -> List<BoundingBox> {
  screens.map(((width, height)) => {
    @resize(width, height)
    @expect_whole_game()
    @tab.bounding_box(css(".board"))
  })
}

test "the bubble is in full view wherever the page is scrolled to, on a screen of any size" {
  set_time_limit(300s)
  var phone = Phone.at(each(Standing.all))
  for (width, height) in too_small + tightest {
    phone.resize(width, height)
    for distance in [-2000.0, 40.0, 80.0, 160.0, 2000.0] {
      phone.tab.scroll_by(css(".speech"), 0.0, distance)
      phone.expect_bubble()
    }
  }
}

test "every desk's greeting is in view with the whole game" {
  set_time_limit(300s)

  // Overtime has four greetings and five sets of sheets, which come round in turn.
  var phone = Phone(tightest[0], each(1..=20))
  for (width, height) in tightest {
    phone.resize(width, height)
    phone.expect_whole_game()
  }
}

// Nothing may move either, or a finger that's ready for its next tap would miss.
fn Phone.tap_in_place(self, target: Str) {
  places = css(".board, .controls button, .layers button")
  before = @tab.bounding_boxes(places)
  if not @tab.is_disabled(target) { @tab.tap(target) }
  @expect_whole_game()
  expect @tab.bounding_boxes(places) == before
}

const controls_question = css(".controls .ask")

fn pile_button(sheet: Int) -> Text { css(".layers li:nth-last-child({sheet + 1}) button") }

test "the whole game stays in view through drawn taps, and then all the way to a finish" {
  set_time_limit(300s)
  number = each(4, 10, 299)
  (phone, start) = (Phone(each(tightest), number), level_numbered(number).start)
  var rng = random.stream(number, phone.width)
  slides = Direction.all.map(direction => "Slide {direction.name}")
  targets = slides
    + slides
    + ["Undo", "Redo", controls_question]
    + List.filled_by(start.sheets.size, i => pile_button(i))
  for _ in 0..25 { phone.tap_in_place(targets[rng.below(targets.size)]) }

  phone.tap_in_place("Restart")
  phone.tap_in_place("Hint")
  var search = Search(start)
  :found(route) = search.advance(50_000) else panic("desk {number} has no finish")
  for move in route {
    phone.tap_in_place(pile_button(move.sheet))
    phone.tap_in_place("Slide {move.direction.name}")
  }

  expect said(phone.tab).starts_with("All filed.")
}

test "Hush makes the fullest desk's squares wide enough for a finger, with all still in view" {
  var phone = Phone(tightest[0], 15)
  tab = copy phone.tab
  tab.tap("Hush")
  for _ in 0..2 {
    expect not has_bubble(tab) and grid_on(tab).side >= 42.0
    phone.expect_whole_game()
    tab.reload()
  }

  tab.tap("Hush")
  expect has_bubble(tab) and said(tab) == "The last desk of the week. I'd say I'll miss you."
  phone.resize(667, 375)
  unhushed = grid_on(tab).side
  tab.tap("Hush")
  expect not has_bubble(tab) and grid_on(tab).side >= unhushed
  phone.expect_whole_game()
}

test "no button moves as a hushed bubble comes and goes, for a hint and a finish" {
  phone = Phone(each(tightest), 1)
  tab = phone.tab
  tab.tap("Hush")
  places = css(".controls button, .layers button")
  before = tab.bounding_boxes(places)
  for (target, words) in [
    ("Hint", "Slide Budget 1 right"),
    ("Slide right", ""),
    ("Slide right", ""),
    ("Slide down", "All filed."),
  ] {
    tab.tap(target)
    expect said(tab).starts_with(words) and has_bubble(tab) == not words.is_empty()
    phone.expect_whole_game()
    expect tab.bounding_boxes(places) == before
  }

  expect tab.count(css(".speech .earned")) == 3
  tab.tap("Next desk")
  expect tab.address() == "/?desk=2" and not has_bubble(tab)
}

test "a warning waits for a hushed drag to end, and is then in view with the whole desk" {
  set_time_limit(120s)
  phone = Phone(tightest[0], 15)
  tab = phone.tab
  for label in ["Hush", "Warn me"] { tab.tap(label) }
  desk = tab.bounding_box(css(".board"))
  drag = Hand.finger.press(tab, 5, 1)
  for column in [4.0, 3.0] {
    drag.move_to(column, 1)
    wait(1s)
    expect tab.bounding_box(css(".board")) == desk and not has_bubble(tab)
  }

  drag.lift()
  expect figures(tab).starts_with("Moves 2,") and sheet_at(tab, "Lunch menu") == "0,0"
  expect has_bubble(tab) and said(tab) == lost_warning
  phone.expect_whole_game()
}

// The boxes of the desk, and of what `buttons` finds, on each screen.
fn Phone.places_on(
  edit self,
  screens: [(Int, Int)],
  buttons: Str,
) -> List<(BoundingBox, List<BoundingBox>)> {
  screens.map(((width, height)) => {
    @resize(width, height)
    if large_enough().has((width, height)) { @expect_whole_game() }
    (@tab.bounding_box(css(".board")), @tab.bounding_boxes(css(buttons)))
  })
}

test "on every screen, a hushed game is as much in view, and no button moves for the bubble" {
  set_time_limit(300s)
  standing = each(Standing.advised, :spoiled, :over_par, :answered)
  var phone = Phone.at(standing)

  // An ended game only loses its bubble by changing, which may rewrap the reports above the pile.
  (key, buttons) = if standing == :advised {
    ("s", ".controls button, .layers button")
  } else {
    ("z", ".controls button")
  }

  screens = large_enough() + too_small
  phone.tab.press("b")
  expect has_bubble(phone.tab)
  out = phone.places_on(screens, buttons)
  phone.tab.press(key)
  expect not has_bubble(phone.tab)
  for i, (desk, boxes) in phone.places_on(screens, buttons) {
    expect (screens[i], boxes) == (screens[i], out[i].1) and desk.width >= out[i].0.width
  }
}

test "on every screen, a hushed desk takes the bubble's room, or else all the width there is" {
  set_time_limit(300s)
  var phone = Phone(tightest[0], each(7, 15))
  tab = copy phone.tab
  for (width, height) in large_enough() + too_small {
    phone.resize(width, height)
    (bubble, usual) = (tab.bounding_box(css(".speech")), tab.bounding_box(css(".board")))
    tab.press("b")
    desk = tab.bounding_box(css(".board"))
    spare = F64(width) - desk.width
    panel = tab.bounding_box(css("aside"))
    beside = if panel.x > desk.x + desk.width { panel.width } else { 0.0 }

    // The margins and the gap come to 72 pixels beside the panel, and 16 over it.
    is_full_width = spare - beside <= (if beside > 0.0 { 72.0 } else { 16.0 })
    expect desk.width >= usual.width and (is_full_width or (desk.y - bubble.y).abs() < 1.0)
    tab.press("b")
  }
}

test "the open trail leaves a hushed desk in view" {
  set_time_limit(300s)
  var phone = Phone(tightest[0], 15)
  for label in ["Hush", "Trail"] { phone.tab.tap(label) }
  for (width, height) in large_enough() {
    phone.resize(width, height)
    phone.expect_trail()
  }
}
