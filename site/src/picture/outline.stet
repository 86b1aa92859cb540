// Traces the edge of a bundle, however awkward its shape.
import ../rules/desk { Desk }
import ../rules/grid { Direction, Square }
import ../rules/pile { bundle_covers }
import ./scale { unit }

// An SVG path round the sheet at `picked` and all that's stapled to it. It's measured from that
// sheet's corner, so it stays the same while the bundle slides.
pub fn outline(desk: Desk, picked: Int) -> Text {
  sheet = desk.sheets[picked]
  var path = ""
  for y in 0..desk.surface.height {
    for x in 0..desk.surface.width {
      square = Square { x, y }
      if not bundle_covers(desk.sheets, sheet.bundle, square) { continue }
      for side in Direction.all {
        if not bundle_covers(desk.sheets, sheet.bundle, square.step(side)) {
          path.add(edge(x - sheet.area.x, y - sheet.area.y, side))
        }
      }
    }
  }

  path
}

fn edge(x: Int, y: Int, side: Direction) -> Text {
  match side {
    :up => "M{x * unit} {y * unit}h{unit}"
    :down => "M{x * unit} {(y + 1) * unit}h{unit}"
    :left => "M{x * unit} {y * unit}v{unit}"
    :right => "M{(x + 1) * unit} {y * unit}v{unit}"
  }
}
