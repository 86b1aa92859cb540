// Slow and plain searches, to compare the solver with. They share only the rules with it.
import ./clutter { Thing }
import ./desk { Desk }
import ./grid { Direction }
import ./pile { Sheet }

// Tries every game of up to `limit` moves, but for those that plainly have too few moves left.
pub fn has_finish_within(start: Desk, limit: Int) -> Bool {
  var waiting = Deque<Desk>(), seen = Set<(List<Sheet>, List<Thing>, Int)>()
  waiting.push_back(start)
  while waiting.pop_front() is some(desk) {
    if desk.outcome() == :finished { return true }
    for sheet in 0..desk.sheets.size {
      for direction in Direction.all {
        next = desk.after(sheet, direction) catch _ { continue }
        if next.moves + distance_to_go(next) > limit { continue }
        if seen.add((next.sheets, next.things, next.moves % 3)) { waiting.push_back(next) }
      }
    }
  }

  false
}

// A loose sheet of a report can't be stapled to the rest until it has been slid to the jaws.
fn distance_to_go(desk: Desk) -> Int {
  jaws = desk.surface.jaws
  desk.sheets.sum(sheet => {
    is_loose = desk.sheets.count(other => other.bundle == sheet.bundle) == 1
    is_wanted = sheet.topic != :lunch and desk.sheets.count(other => other.topic == sheet.topic) > 1
    (x, y, width, height) = (sheet.area.x, sheet.area.y, sheet.area.width, sheet.area.height)
    across = (jaws.x - jaws.x.clamp(x, x + width - 1)).abs()
    down = (jaws.y - jaws.y.clamp(y, y + height - 1)).abs()
    if is_loose and is_wanted { across + down } else { 0 }
  })
}
