// The player's best scores.
import json { Json }

// The fewest moves in which each desk has been finished, by the desk's number.
pub type Record { best: Map<Int, Int> = Map() }
pub Record is Json

pub fn Record.new() -> Record {
  claim every desk: Int { result.best_on(desk) is none }

  Record {}
}

pub fn Record.best_on(self, desk: Int) -> Int? { @best.get(desk) }

pub fn Record.note_finish(edit self, desk: Int, moves: Int) {
  claim @best_on(desk) == min(moves, (old self).best_on(desk) else moves)

  // No score is ever lost, or replaced by a worse one.
  claim every other, before in old @best { @best_on(other) is some(now) and now <= before }

  // No other desk's score is changed, or made up.
  claim every other: Int {
    other == desk or @best_on(other) == (old self).best_on(other)
  }

  @best[desk] = min(moves, @best.get(desk) else moves)
}

// Desks are numbered from 1.
pub fn Record.first_unfinished(self, from: Int = 1) -> Int {
  claim result >= from and @best_on(result) is none
  claim every skipped in from..result { @best_on(skipped) is not none }

  var desk = from
  while @best.has(desk) { desk += 1 }
  desk
}
