// Turns the pointer's position into squares and directions.
import ../rules/desk { Surface }
import ../rules/grid { Direction, Square }
import ./scale { picture_width, side_margin, top_margin, unit }

// How far the pointer has to go, in squares, before the sheet follows. It's over half a square so
// that a shaky hand can't spend moves going back and forth.
const slack = 0.65

// A place on the desk, measured in squares.
pub data Point { x: F64, y: F64 }

// `event` is one that the whole picture has heard.
pub fn point_under(event: PointerEvent, surface: Surface) -> Point {
  scale = F64(picture_width(surface)) / event.width
  Point {
    x: (event.x * scale - F64(side_margin)) / F64(unit),
    y: (event.y * scale - F64(top_margin)) / F64(unit),
  }
}

pub fn Point.square(self) -> Square {
  Square { x: @x.floor().to_int_clamped(-1, 99), y: @y.floor().to_int_clamped(-1, 99) }
}

pub fn Point.step(self, direction: Direction) -> Point {
  Point { x: @x + F64(direction.dx), y: @y + F64(direction.dy) }
}

// The ways that the pointer is pulling a sheet that's held at `anchor`, with the strongest first.
pub fn pulls(anchor: Point, pointer: Point) -> List<Direction> {
  (across, down) = (pointer.x - anchor.x, pointer.y - anchor.y)
  var found = List<Direction>()
  if across.abs() >= slack {
    found.push(if across > 0.0 { :right } else { :left })
  }

  if down.abs() >= slack {
    found.push(if down > 0.0 { :down } else { :up })
  }

  if down.abs() > across.abs() { found.reversed() } else { found }
}
