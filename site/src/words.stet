// What things are called.
import ./rules/desk { Desk }

// Sheets are numbered within their set, from the top of the pile down.
pub fn sheet_name(desk: Desk, position: Int) -> Text {
  topic = desk.sheets[position].topic
  if desk.sheets.count(sheet => sheet.topic == topic) == 1 { return topic.title }
  "{topic.title} {desk.sheets[position..].count(sheet => sheet.topic == topic)}"
}

pub const days = ["Monday", "Tuesday", "Wednesday", "Thursday", "Friday"]
pub const desks_per_day = 3

pub fn day_of(desk: Int) -> Str { days.get((desk - 1) / desks_per_day) else "Overtime" }
