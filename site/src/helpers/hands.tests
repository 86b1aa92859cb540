// Drags, by mouse or finger. Columns and rows count from 1, and whole ones are a square's middle.
import test_tabs { BrowserTab, css }

pub type Hand = mouse | finger | second_finger

// The desk's top left corner in the window, and the side of a square, in pixels.
pub data Grid { x: F64, y: F64, side: F64 }

pub fn grid_on(tab: BrowserTab) -> Grid {
  lines = tab.bounding_boxes(css(".board .grid")).filter(line => line.height > line.width)
  side = lines[1].x - lines[0].x
  Grid { x: lines[0].x - side, y: lines[0].y, side }
}

// A hand aims by where the desk was as the drag began, and doesn't follow it if it shifts.
pub type Drag { tab: BrowserTab, hand: Hand, grid: Grid }

// By itself, this is for a mouse that moves with no button down.
pub fn Hand.hover(self, tab: BrowserTab) -> Drag { Drag { tab, hand: self, grid: grid_on(tab) } }

pub fn Hand.press(self, tab: BrowserTab, column: F64, row: F64) -> ignorable Drag {
  drag = @hover(tab)
  if self == :mouse {
    drag.move_to(column, row)
    expect tab.count(css(".board:hover")) == 1
    tab.pointer_down()
  } else {
    (x, y) = drag.place_of(column, row)
    tab.finger_down(whole_page, x, y, finger: @number())
  }

  drag
}

// `stir` is how many pixels to the right of that place to go.
pub fn Drag.move_to(self, column: F64, row: F64, stir: F64 = 0.0) {
  (x, y) = @place_of(column, row)
  if @hand == :mouse {
    @tab.point_at(whole_page, x + stir, y)
  } else {
    @tab.finger_move(whole_page, x + stir, y, finger: @hand.number())
  }
}

pub fn Drag.lift(self) {
  if @hand == :mouse { @tab.pointer_up() } else { @tab.finger_up(finger: @hand.number()) }
}

fn Hand.number(self) -> Int {
  if self == :second_finger { 2 } else { 1 }
}

// A step that aimed at the desk itself would first scroll it into view.
const whole_page = css("html")

fn Drag.place_of(self, column: F64, row: F64) -> (F64, F64) {
  page = @tab.bounding_box(whole_page)
  (@grid.x + (column - 0.5) * @grid.side - page.x, @grid.y + (row - 0.5) * @grid.side - page.y)
}
