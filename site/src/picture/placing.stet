// Where the picture is on the player's screen.
import browser
import page

// `angle` is how far the screen has been turned. The rest are in pixels, as they've been zoomed.
pub type Placing { x: F64, y: F64, width: F64, angle: Int }

pub fn Placing.now() -> Placing {
  board = page.rect(".board") else panic("there's always a desk")
  seen = window.visual_viewport else panic("the page is in a window")
  Placing {
    x: (board.x - seen.offset_left) * seen.scale,
    y: (board.y - seen.offset_top) * seen.scale,
    width: board.width * seen.scale,
    angle: window.screen.orientation.angle,
  }
}

// Less than half a pixel is only the browser's rounding.
pub fn Placing.has_shifted(self) -> Bool {
  now = Placing.now()
  now.angle != @angle or [now.x - @x, now.y - @y, now.width - @width].any(it => it.abs() >= 0.5)
}
