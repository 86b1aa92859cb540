part of guess

// The guess in exact arithmetic, and the proof that no move takes more than one off it.

pub spec fn guess(sheets: [Sheet], jaws: Square, moves_since_bite: Int) -> Int {
  opaque

  claim if 0 <= moves_since_bite < 3 { result >= 0 }
  claim if every topic: Topic { not is_scattered(sheets, topic) } { result == 0 }

  if reports_left(sheets) == 0 { return 0 }
  first_bite = 3 - moves_since_bite
  first_bite
    + 3 * max(reports_left(sheets) - 1, (slides_left(sheets, jaws) - first_bite).ceil_div(3))
}

spec fn reports_left(sheets: [Sheet]) -> Int {
  Topic.all.count(topic => is_scattered(sheets, topic))
}

spec fn slides_left(sheets: [Sheet], jaws: Square) -> Int {
  travel(sheets, jaws, sheets.size) + visitors(sheets, jaws) - 1
}

// How many sets are in the jaws, or have to go there.
spec fn visitors(sheets: [Sheet], jaws: Square) -> Int {
  Topic.all.count(topic => is_scattered(sheets, topic) or is_over(sheets, jaws, topic))
}

spec fn is_scattered(sheets: [Sheet], topic: Topic) -> Bool {
  topic != :lunch and any a in 0..sheets.size {
    any b in 0..sheets.size {
      sheets[a].topic == topic and sheets[b].topic == topic and sheets[a].bundle != sheets[b].bundle
    }
  }
}

spec fn is_over(sheets: [Sheet], jaws: Square, topic: Topic) -> Bool {
  any i in 0..sheets.size {
    sheets[i].topic == topic and distance(sheets[i].area, jaws) == 0
  }
}

spec fn distance(area: Area, to: Square) -> Int {
  claim result >= 0

  max(area.x - to.x, 0)
    + max(to.x - area.x - area.width + 1, 0)
    + max(area.y - to.y, 0)
    + max(to.y - area.y - area.height + 1, 0)
}

// The distance to the jaws from a sheet, or from one of the first `count` that's stapled to it.
spec fn nearest(sheets: [Sheet], jaws: Square, sheet: Int, count: Int) -> Int {
  require 0 <= sheet < sheets.size and 0 <= count <= sheets.size
  claim 0 <= result <= distance(sheets[sheet].area, jaws)
  claim every i in 0..count {
    if sheets[i].bundle == sheets[sheet].bundle { result <= distance(sheets[i].area, jaws) }
  }

  claim any i in 0..sheets.size {
    sheets[i].bundle == sheets[sheet].bundle and result == distance(sheets[i].area, jaws)
  }

  if count == 0 { return distance(sheets[sheet].area, jaws) }
  (rest, last) = (nearest(sheets, jaws, sheet, count - 1), sheets[count - 1])
  if last.bundle == sheets[sheet].bundle { min(rest, distance(last.area, jaws)) } else { rest }
}

spec fn is_lowest(sheets: [Sheet], sheet: Int) -> Bool {
  require 0 <= sheet < sheets.size

  every below in 0..sheet { sheets[below].bundle != sheets[sheet].bundle }
}

// A bundle's way to the jaws is charged to its lowest sheet.
spec fn share(sheets: [Sheet], jaws: Square, sheet: Int) -> Int {
  require 0 <= sheet < sheets.size

  is_charged = is_lowest(sheets, sheet) and is_scattered(sheets, sheets[sheet].topic)
  if is_charged { nearest(sheets, jaws, sheet, sheets.size) } else { 0 }
}

// The slides that bring the bundles of the first `count` sheets to the jaws.
spec fn travel(sheets: [Sheet], jaws: Square, count: Int) -> Int {
  require 0 <= count <= sheets.size

  if count == 0 {
    0
  } else {
    travel(sheets, jaws, count - 1) + share(sheets, jaws, count - 1)
  }
}

spec fn is_unspoiled(sheets: [Sheet]) -> Bool {
  every a in 0..sheets.size {
    every b in 0..sheets.size {
      if sheets[a].bundle == sheets[b].bundle { sheets[a].topic == sheets[b].topic }
    }
  }
}

// All that the proof needs to know of a slide: one bundle comes at most one step nearer.
spec fn is_slide(before: [Sheet], after: [Sheet], jaws: Square, picked: Int) -> Bool {
  0 <= picked < before.size and after.size == before.size and every i in 0..before.size {
    (from, to) = (distance(before[i].area, jaws), distance(after[i].area, jaws))
    after[i].topic == before[i].topic
      and after[i].bundle == before[i].bundle
      and if before[i].bundle == before[picked].bundle { from <= to + 1 } else { from == to }
  }
}

// And of a bite: nothing moves, and bundles only merge if they touch the jaws.
spec fn is_bite(before: [Sheet], after: [Sheet], jaws: Square) -> Bool {
  after.size == before.size
    and (every i in 0..before.size {
      after[i].topic == before[i].topic and after[i].area == before[i].area
    })
    and every a in 0..before.size {
      every b in 0..before.size {
        (after[a].bundle == after[b].bundle)
          == (before[a].bundle == before[b].bundle
            or (nearest(before, jaws, a, before.size) == 0
              and nearest(before, jaws, b, before.size) == 0))
      }
    }
}

proof fn slide_keeps_reports(before: [Sheet], after: [Sheet], jaws: Square, picked: Int) {
  require is_slide(before, after, jaws, picked)
  claim every topic: Topic { is_scattered(after, topic) == is_scattered(before, topic) }
}

proof fn slide_saves_one_step(
  before: [Sheet],
  after: [Sheet],
  jaws: Square,
  picked: Int,
  count: Int,
) {
  require is_slide(before, after, jaws, picked)
    and is_unspoiled(before)
    and 0 <= count <= before.size

  spec is_counted = any i in 0..count { before[i].bundle == before[picked].bundle }
  spec saving = if is_counted and is_scattered(before, before[picked].topic) { 1 } else { 0 }
  claim travel(before, jaws, count) <= travel(after, jaws, count) + saving

  if count > 0 {
    last = count - 1
    slide_saves_one_step(before, after, jaws, picked, last)
    slide_keeps_reports(before, after, jaws, picked)
    step = if before[last].bundle == before[picked].bundle { 1 } else { 0 }
    prove nearest(before, jaws, last, before.size) <= nearest(after, jaws, last, after.size) + step
  }
}

// A slide brings a bundle nearer or takes a set out of the jaws, and only one of those counts.
proof fn slide_saves_one(before: [Sheet], after: [Sheet], jaws: Square, picked: Int) {
  require is_slide(before, after, jaws, picked) and is_unspoiled(before)
  claim reports_left(after) == reports_left(before)
  claim slides_left(before, jaws) <= slides_left(after, jaws) + 1

  slide_keeps_reports(before, after, jaws, picked)
  slide_saves_one_step(before, after, jaws, picked, before.size)
  prove every topic: Topic {
    if topic != before[picked].topic { is_over(after, jaws, topic) == is_over(before, jaws, topic) }
  }
}

proof fn bite_saves_no_step(before: [Sheet], after: [Sheet], jaws: Square, count: Int) {
  require is_bite(before, after, jaws) and 0 <= count <= before.size
  claim travel(before, jaws, count) <= travel(after, jaws, count)

  if count > 0 {
    last = count - 1
    bite_saves_no_step(before, after, jaws, last)
    if share(before, jaws, last) > 0 {
      prove every i in 0..before.size {
        (after[i].bundle == after[last].bundle) == (before[i].bundle == before[last].bundle)
      }

      prove is_lowest(after, last)
      prove nearest(before, jaws, last, before.size) <= nearest(after, jaws, last, after.size)
    }
  }
}

proof fn bite_gathers_in_jaws(before: [Sheet], after: [Sheet], jaws: Square, topic: Topic) {
  require is_bite(before, after, jaws) and is_unspoiled(after)
  claim if is_scattered(before, topic) { is_scattered(after, topic) or is_over(after, jaws, topic) }
  claim is_over(after, jaws, topic) == is_over(before, jaws, topic)
}

// A report that a bite gathers is in the jaws, so it still has to leave them.
proof fn bite_saves_one_report(before: [Sheet], after: [Sheet], jaws: Square) {
  require is_bite(before, after, jaws) and is_unspoiled(after)
  claim reports_left(before) <= reports_left(after) + 1
  claim slides_left(before, jaws) <= slides_left(after, jaws)
  claim if reports_left(after) == 0 { slides_left(after, jaws) <= 0 }

  bite_saves_no_step(before, after, jaws, before.size)
  prove every a: Topic {
    every b: Topic {
      if is_over(after, jaws, a) and is_over(after, jaws, b) { a == b }
    }
  }

  prove every topic: Topic {
    (if is_scattered(before, topic) { is_scattered(after, topic) or is_over(after, jaws, topic) })
      and is_over(after, jaws, topic) == is_over(before, jaws, topic)
  } by {
    bite_gathers_in_jaws(before, after, jaws, topic)
  }
}

proof fn bitten_is_a_bite(before: [Sheet], after: [Sheet], jaws: Square) {
  require bitten(before, jaws) == after
  claim is_bite(before, after, jaws)

  prove every i in 0..before.size {
    bundle_covers(before, before[i].bundle, jaws) == (nearest(before, jaws, i, before.size) == 0)
  }
}

proof fn guess_falls_by_one(desk: Desk, move: Move, next: Desk) {
  require made(desk, move) == next
  require next.outcome() != :spoiled
  claim guess(desk.sheets, desk.surface.jaws, desk.moves % 3)
    <= guess(next.sheets, next.surface.jaws, next.moves % 3) + 1

  (jaws, moved) =
    (desk.surface.jaws, slid(desk.sheets, desk.sheets[move.sheet].bundle, move.direction))

  // A move is a slide, and then perhaps a bite.
  prove is_slide(desk.sheets, moved, jaws, move.sheet)
  slide_saves_one(desk.sheets, moved, jaws, move.sheet)
  if next.moves % 3 == 0 {
    bitten_is_a_bite(moved, next.sheets, jaws)
    bite_saves_one_report(moved, next.sheets, jaws)
  } else {
    prove next.sheets == moved
  }
}
