// What things are called.
import ./rules/desk { Desk }
import ./rules/grid { Area, Square }
import ./rules/route { Move }

// Sheets are numbered within their set, from the top of the pile down.
pub fn sheet_name(desk: Desk, position: Int) -> Text {
  topic = desk.sheets[position].topic
  if desk.sheets.count(sheet => sheet.topic == topic) == 1 { return topic.title }
  "{topic.title} {desk.sheets[position..].count(sheet => sheet.topic == topic)}"
}

pub fn move_name(desk: Desk, move: Move) -> Text {
  "{sheet_name(desk, move.sheet)} {move.direction.name}"
}

// The sheets in the jaws, from the top down.
pub fn bitten_names(desk: Desk) -> Text {
  names = desk.layers_at(desk.surface.jaws).reversed().map(layer => sheet_name(desk, layer))
  match names {
    [] => "nothing"
    [only] => "{only} alone"
    else => "{names[..names.size - 1].join(", ")} and {names[names.size - 1]}"
  }
}

// The picture in words, for a screen reader. Columns and rows count from 1.
pub fn describe(desk: Desk) -> Text {
  surface = desk.surface
  var text = "A desk of {surface.width} columns and {surface.height} rows."
  text.add(" Jaws: {place(surface.jaws)}.")
  for i, sheet in reverse desk.sheets { text.add(" {sheet_name(desk, i)}: {extent(sheet.area)}.") }
  for thing in desk.things {
    if surface.area().covers(thing.square) {
      text.add(" One {thing.kind.name}: {place(thing.square)}.")
    }
  }

  text
}

fn place(square: Square) -> Text { "column {square.x + 1}, row {square.y + 1}" }

fn extent(area: Area) -> Text {
  "columns {area.x + 1} to {area.x + area.width}, rows {area.y + 1} to {area.y + area.height}"
}

pub const days = ["Monday", "Tuesday", "Wednesday", "Thursday", "Friday"]
pub const desks_per_day = 3

pub fn day_of(desk: Int) -> Str { days.get((desk - 1) / desks_per_day) else "Overtime" }
