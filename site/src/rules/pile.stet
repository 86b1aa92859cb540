// The sheets on a desk, as a list from the bottom of the pile to the top.
import ./grid { Area, Direction, Square }

// The sets that a sheet can belong to. Each one but the lunch menu is a report to assemble.
pub table Topic | title: Str {
  budget        | "Budget"
  minutes       | "Minutes"
  pitch         | "Pitch"
  lunch         | "Lunch menu"
}

// Sheets are stapled together if their `bundle` is the same. A loose sheet is a bundle of one.
pub data Sheet { topic: Topic, area: Area, bundle: Int }

pub fn are_joined(sheets: [Sheet], a: Int, b: Int) -> Bool { sheets[a].bundle == sheets[b].bundle }

pub fn bundle_covers(sheets: [Sheet], bundle: Int, square: Square) -> Bool {
  sheets.any(sheet => sheet.bundle == bundle and sheet.area.covers(square))
}

pub fn slid(sheets: [Sheet], bundle: Int, direction: Direction) -> List<Sheet> {
  claim result.size == sheets.size
  claim every i, sheet in sheets {
    area = if sheet.bundle == bundle { sheet.area.step(direction) } else { sheet.area }
    result[i] == Sheet { ..sheet, area }
  }

  sheets.map(sheet => {
    if sheet.bundle == bundle { Sheet { ..sheet, area: sheet.area.step(direction) } } else { sheet }
  })
}

// Drives a staple through every sheet that covers `jaws`.
pub fn bitten(sheets: [Sheet], jaws: Square) -> List<Sheet> {
  claim result.size == sheets.size
  claim every i, sheet in sheets {
    result[i].topic == sheet.topic and result[i].area == sheet.area
  }

  // Two sheets end up joined just if they already were, or if each was in the jaws or was stapled
  // to one that was.
  claim every a in 0..sheets.size {
    every b in 0..sheets.size {
      are_caught = bundle_covers(sheets, sheets[a].bundle, jaws)
        and bundle_covers(sheets, sheets[b].bundle, jaws)
      are_joined(result, a, b) == (are_joined(sheets, a, b) or are_caught)
    }
  }

  lowest = sheets.first_where(sheet => sheet.area.covers(jaws)) else return sheets
  sheets.map(sheet => {
    is_caught = bundle_covers(sheets, sheet.bundle, jaws)
    if is_caught { Sheet { ..sheet, bundle: lowest.bundle } } else { sheet }
  })
}
