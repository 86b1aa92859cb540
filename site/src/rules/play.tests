import ./level { level, sheet }

const papers = [sheet(:budget, at: (0, 0)), sheet(:budget, at: (1, 0)), sheet(:budget, at: (3, 1))]
const start = level("", "", plan: [".....", ".X...", ".....", "....."], papers: papers).start

fn played(moves: [(Int, Direction)]) -> Play {
  var play = Play(start)
  for (picked, direction) in moves { play = play.after(picked, direction) }
  play
}

const stalling: List<(Int, Direction)> = [(2, :up), (2, :down), (2, :up)]

test "a staple shows on the top sheet, at the square that was bitten" {
  expect played(stalling[..2]).staples == [] and played(stalling[..2]).bite is none
  expect played(stalling).staples == [Staple { move: 3, sheet: 1, dx: 0, dy: 1, is_joining: true }]
  expect played(stalling).bite == :joined
}

test "a bite is forgotten on the next move, but its staple stays" {
  play = played(stalling + [(0, Direction.down)])
  expect play.bite is none and play.staples.size == 1
}

test "a bite may join nothing new" {
  expect played(stalling + [(2, Direction.down), (2, :up), (2, :down)]).bite == :joined_again
  expect played([(1, :right), (2, :up), (2, :down)]).bite == :one_sheet
  missed = played([(1, :right), (0, :right), (0, :right)])
  expect missed.bite == :empty and missed.staples == []
}

test "a staple's kind goes by the sheets in the jaws, and not by what they were already joined to" {
  again = played(stalling + [(2, Direction.down), (2, :up), (2, :down)])
  expect again.staples.map(it => it.is_joining) == [true, true]
  off_the_end = played(stalling + [(0, Direction.right), (2, :down), (2, :up)])
  expect off_the_end.bite == :one_sheet
  expect off_the_end.staples.map(it => it.is_joining) == [true, false]
}
