// What things are called.
import ./rules/desk { Desk }
import ./rules/grid { Area, Square }

// Sheets are numbered within their set, from the top of the pile down.
pub fn sheet_name(desk: Desk, position: Int) -> Text {
  topic = desk.sheets[position].topic
  if desk.sheets.count(sheet => sheet.topic == topic) == 1 { return topic.title }
  "{topic.title} {desk.sheets[position..].count(sheet => sheet.topic == topic)}"
}

// The picture in words, for a screen reader. Columns and rows count from 1.
pub fn describe(desk: Desk) -> Text {
  surface = desk.surface
  var text = "A desk of {surface.width} columns and {surface.height} rows."
  text.add(" Jaws: {place(surface.jaws)}.")
  for i, sheet in reverse desk.sheets { text.add(" {sheet_name(desk, i)}: {extent(sheet.area)}.") }
  for thing in desk.things {
    if surface.area().covers(thing.square) {
      text.add(" One {thing.kind.name}: {place(thing.square)}.")
    }
  }

  text
}

fn place(square: Square) -> Text { "column {square.x + 1}, row {square.y + 1}" }

fn extent(area: Area) -> Text {
  "columns {area.x + 1} to {area.x + area.width}, rows {area.y + 1} to {area.y + area.height}"
}

pub const days = ["Monday", "Tuesday", "Wednesday", "Thursday", "Friday"]
pub const desks_per_day = 3

pub fn day_of(desk: Int) -> Str { days.get((desk - 1) / desks_per_day) else "Overtime" }
