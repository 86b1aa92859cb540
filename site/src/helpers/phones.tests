// Touch screens of many sizes, and what it means for the game to be in view on one.
import test_tabs { BoundingBox, BrowserTab, becomes_true, css }
import ./games { files_desk_1, files_desk_1_over_par, loses_desk_5, press_all, spoils_desk_15 }
import ./pages { open_touch_screen, said }

// The pixels that a fingertip needs, each way.
pub const fingertip = 44.0

// The smallest screens that have to show the whole game, upright and sideways.
pub const tightest: List<(Int, Int)> = [(360, 640), (667, 375)]

pub const too_small: List<(Int, Int)> = [(320, 480), (360, 560), (568, 280), (640, 300), (740, 280)]

// The sizes include those on either side of each change of layout.
pub fn large_enough() -> List<(Int, Int)> {
  var screens = List<(Int, Int)>()
  for width in [360, 412, 540, 639, 640, 667, 736, 737, 844, 920, 1024, 1247, 1248, 1366] {
    for height in [375, 430, 560, 639, 640, 641, 768, 769, 1024] {
      if is_large_enough(width, height) { screens.push((width, height)) }
    }
  }

  screens
}

fn is_large_enough(width: Int, height: Int) -> Bool {
  tightest.any(((across, down)) => width >= across and height >= down)
}

// These have each size of desk, the tallest pile, the longest names and the longest announcement.
pub table Standing | desk: Int | words: Str          | keys: Str {
  refused          | 7         | "shoved onto paper" | "right right"
  advised          | 299       | "if you must"       | "s right right w w right s s right h"
  spoiled          | 15        | "and the Pitch and" | spoils_desk_15
  finished         | 1         | "almost felt"       | files_desk_1
  over_par         | 1         | "The desk wasn't"   | "{files_desk_1_over_par} q"
  answered         | 5         | "lost the desk"     | "{loses_desk_5} up down right q"
}

pub data Phone { tab: BrowserTab, width: Int, height: Int }

pub fn Phone.new(screen: (Int, Int), desk: Int) -> Phone {
  Phone { tab: open_touch_screen(screen.0, screen.1, desk), width: screen.0, height: screen.1 }
}

pub fn Phone.at(standing: Standing) -> Phone {
  phone = Phone(tightest[0], standing.desk)
  press_all(phone.tab, standing.keys)
  expect becomes_true(30s, () => said(phone.tab).contains(standing.words))
  phone
}

pub fn Phone.resize(edit self, width: Int, height: Int) {
  (@width, @height) = (width, height)
  @tab.resize(width, height)
}

pub fn Phone.shows(self, box: BoundingBox) -> Bool {
  0.0 <= box.x <= F64(@width) - box.width and 0.0 <= box.y <= F64(@height) - box.height
}

pub fn Phone.expect_bubble(self) {
  expect @tab.bounding_boxes(css(".speech, .speech *")).filter(box => not @shows(box)) == []
}

// The bubble, if it's out, the desk and `rest` are on the screen, with none over another, and every
// button has room for a finger. Returns how many things that is.
fn Phone.expect_in_view(self, rest: Str) -> ignorable Int {
  @expect_bubble()
  boxes = @tab.bounding_boxes(css(".speech, .board, {rest}"))
  expect boxes.filter(box => not @shows(box)) == []
  for i, box in boxes { expect boxes[..i].filter(other => other.overlaps(box)) == [] }
  buttons = @tab.bounding_boxes(css("main button"))
  expect buttons.filter(it => min(it.width, it.height) < fingertip) == []
  boxes.size
}

pub fn Phone.expect_whole_game(self) {
  @expect_in_view(".controls button, .layers button, label")
  expect not @tab.overflows_horizontally(css("html, .speech, .layers button"))
}

pub fn Phone.expect_trail(self) {
  expect @expect_in_view(".trail") == (if @tab.is_checked("Hush") { 2 } else { 3 })
  expect @tab.bounding_box(css(".trail ol")).height >= 4.0 * fingertip
}

// The boxes of what `selector` finds on each screen. Those that are large enough have to show the
// whole game.
pub fn Phone.places_on(edit self, screens: [(Int, Int)], selector: Str) -> List<List<BoundingBox>> {
  screens.map(((width, height)) => {
    @resize(width, height)
    if is_large_enough(width, height) { @expect_whole_game() }
    @tab.bounding_boxes(css(selector))
  })
}
