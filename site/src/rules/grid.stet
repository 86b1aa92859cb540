// Squares and rectangles on the desk. x counts from the left and y from the top, both from 0.

pub data Square { x: Int, y: Int }

// x and y are those of the top left square.
pub data Area { x: Int, y: Int, width: Int, height: Int }

pub table Direction | dx: Int | dy: Int {
  up                | 0       | -1
  down              | 0       | 1
  left              | -1      | 0
  right             | 1       | 0
}

// A step is one square, and is never diagonal.
claim every direction: Direction { direction.dx.abs() + direction.dy.abs() == 1 }

pub fn Square.step(self, direction: Direction) -> Square {
  claim result == match direction {
    :up => Square { ..self, y: @y - 1 }
    :down => Square { ..self, y: @y + 1 }
    :left => Square { ..self, x: @x - 1 }
    :right => Square { ..self, x: @x + 1 }
  }

  Square { x: @x + direction.dx, y: @y + direction.dy }
}

pub fn Square.step_back(self, direction: Direction) -> Square {
  claim result.step(direction) == self

  Square { x: @x - direction.dx, y: @y - direction.dy }
}

pub fn Area.step(self, direction: Direction) -> Area {
  claim Square { x: result.x, y: result.y } == Square { x: @x, y: @y }.step(direction)
  claim result.width == @width and result.height == @height

  Area { ..self, x: @x + direction.dx, y: @y + direction.dy }
}

pub fn Area.covers(self, square: Square) -> Bool {
  claim result == (0 <= square.x - @x <= @width - 1 and 0 <= square.y - @y <= @height - 1)

  @x <= square.x < @x + @width and @y <= square.y < @y + @height
}

pub fn Area.contains(self, inner: Area) -> Bool {
  claim if inner.width > 0 and inner.height > 0 {
    (right, bottom) = (inner.x + inner.width - 1, inner.y + inner.height - 1)
    result == (@x <= inner.x <= right < @x + @width and @y <= inner.y <= bottom < @y + @height)
  }

  @x <= inner.x
    and inner.x + inner.width <= @x + @width
    and @y <= inner.y
    and inner.y + inner.height <= @y + @height
}

// The fewest steps after which this area would cover the square.
pub fn Area.steps_to(self, square: Square) -> Int {
  claim (result == 0) == @covers(square)

  gap(square.x, @x, @x + @width - 1) + gap(square.y, @y, @y + @height - 1)
}

fn gap(point: Int, first: Int, last: Int) -> Int { max(first - point, 0) + max(point - last, 0) }
