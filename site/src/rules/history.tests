import extra/undo
import ./catalog { level_numbered }
import ./play { Play }

const start = level_numbered(1).start

type Pick = Int where 0 <= it < 3
type Limit = Int where 1 <= it <= 8
type Step = slide(Pick, Direction) | undo | redo | restart_desk | choose(u8)

fn numbers(history: History) -> List<Int> { history.trail.entries.map(it => it.play.desk.moves) }

// The model is extra/undo, which keeps a plain list of steps.
test "Undo, Redo and the trail go where a plain list of steps does" (
  steps: List<Step>,
  limit: Limit,
) {
  var history = History(start, max_steps: limit)
  var model = undo.History<Play>.new(max_steps: limit), play = Play(start)
  for step in steps {
    match step {
      :slide(picked, direction) => {
        history.slide(picked, direction) catch _ {}
        model.change(edit play, it => it = it.after(picked, direction)) catch _ {}
      }
      :undo => expect history.undo() == model.undo(edit play)
      :redo => expect history.redo() == model.redo(edit play)
      :restart_desk => {
        if play.desk.moves > 0 { history.restart_from(start) }
        model.change(edit play, it => it = Play(start))
      }
      :choose(number) => {
        entry = Int(number) % history.trail.entries.size
        if history.later.last() is some(undone) and entry > undone.from { continue }  // See below.
        for _ in entry..history.trail.at { expect model.undo(edit play) }
        for _ in history.trail.at..entry { expect model.redo(edit play) }
        _ = history.go_to(entry)
      }
    }

    expect history.trail.present() == play
    expect (history.can_undo(), history.can_redo()) == (model.can_undo(), model.can_redo())
  }
}

fn shuffled(moves: Int) -> History {
  var history = History(start)
  for i in 0..moves {
    history.slide(2, if i % 2 == 0 { :right } else { :left })
  }

  history
}

test "undoing a restart brings back the undone moves too, and choosing one leaves the restart behind" {
  var history = shuffled(4)
  before = copy history.trail.entries
  expect history.go_to(1)
  history.restart_from(start)
  expect numbers(history) == [0]
  expect history.undo() and history.trail.entries == before and history.trail.at == 1
  expect history.redo() and numbers(history) == [0]
  expect history.undo() and history.go_to(2) and history.trail.present() == before[2].play
  expect history.undo() and history.redo() and history.trail.present() == before[2].play
  expect history.go_to(4) and not history.can_redo()
}

test "the last 1,000 steps are kept, and a restart is one of them" {
  var history = shuffled(1010)
  expect numbers(history) == List.filled_by(1001, i => 10 + i)
  history.restart_from(start)
  expect history.undo() and numbers(history) == List.filled_by(1000, i => 11 + i)
  expect history.go_to(0) and not history.can_undo()
}
