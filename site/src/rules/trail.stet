// The moves of one game, and the position after each.
import ./desk { Desk }
import ./grid { Direction }
import ./play { Play }
import ./route { Move, made }

// `move` is the one that led to `play`, and is none at the start.
pub data Entry { play: Play, move: Move? }

// `at` is the index of the present position. The entries after it have been undone.
pub type Trail { pub readonly entries: List<Entry>, pub readonly at: Int }
  claim 0 <= @at < @entries.size
  // Each entry is exactly what its move made of the one before, staples and all.
  claim every i in 1..@entries.size { follows(@entries[i - 1].play, @entries[i]) }

pub spec fn follows(before: Play, entry: Entry) -> Bool {
  move = entry.move else return false
  if not (0 <= move.sheet < before.desk.sheets.size) { return false }
  if not (before.after(move.sheet, move.direction) returns _) { return false }
  next = before.after(move.sheet, move.direction) catch _ { return false }
  next == entry.play and made(before.desk, move) returns _ and made(before.desk, move) == next.desk
}

pub fn Trail.new(start: Desk) -> Trail {
  claim result.entries == [Entry { play: Play(start), move: none }]

  Trail { entries: [Entry { play: Play(start), move: none }], at: 0 }
}

pub fn Trail.present(self) -> read Play { @entries[@at].play }

// Makes a move in place of any that were undone, or fails with the desk's Refusal.
pub fn Trail.slide(edit self, picked: Int, direction: Direction) {
  require 0 <= picked < @present().desk.sheets.size
  claim succeeds == ((old self).present().after(picked, direction) succeeds)
  claim if fails { self == old self }
  claim if succeeds {
    @at == old @at + 1
      and @entries.size == @at + 1
      and @entries[@at].move == Move { sheet: picked, direction }
      and every i in 0..@at { @entries[i] == (old @entries)[i] }
  }

  play = @present().after(picked, direction)
  @entries.truncate(@at + 1)
  @entries.push(Entry { play, move: Move { sheet: picked, direction } })
  @at += 1
}

pub fn Trail.go_to(edit self, entry: Int) {
  require 0 <= entry < @entries.size
  claim @at == entry and @entries == old @entries

  @at = entry
}

pub fn Trail.drop_oldest(edit self) {
  require @at > 0
  claim @at == old @at - 1 and @entries == (old @entries)[1..]

  @entries.remove(0)
  @at -= 1
}
