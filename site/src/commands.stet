// The keys. One list feeds both the page's key handler and its help.
import widgets/shortcuts { Command }
import ./game
import ./hints
import ./hush
import ./question
import ./rules/grid { Direction }

pub type Action =
  | slide(Direction)
  | next_sheet
  | previous_sheet
  | undo
  | redo
  | restart_desk
  | hint
  | question
  | next_desk
  | hush

pub const commands: List<Command<Action>> = [
  Command { id: :slide(:up), label: "Slide up", keys: "up" },
  Command { id: :slide(:down), label: "Slide down", keys: "down" },
  Command { id: :slide(:left), label: "Slide left", keys: "left" },
  Command { id: :slide(:right), label: "Slide right", keys: "right" },
  Command { id: :next_sheet, label: "Pick the next sheet down", keys: "s" },
  Command { id: :previous_sheet, label: "Pick the next sheet up", keys: "w" },
  Command { id: :undo, label: "Undo", keys: "z" },
  Command { id: :redo, label: "Redo", keys: "y" },
  Command { id: :restart_desk, label: "Restart", keys: "r" },
  Command { id: :hint, label: "Hint", keys: "h" },
  Command { id: :question, label: "What went wrong?", keys: "q" },
  Command { id: :next_desk, label: "Next desk, once this one is filed", keys: "n" },
  Command { id: :hush, label: "Hush, on or off", keys: "b" },
]

// People try these without being told, so the help leaves them out.
const habits: List<Command<Action>> = [
  Command { id: :undo, label: "Undo", keys: "mod+z" },
  Command { id: :redo, label: "Redo", keys: "mod+shift+z" },
]

var listener = shortcuts.Listener()

pub fn press(event: KeyEvent) {
  chosen = @listener.press(event, commands + habits) else return
  match chosen {
    :slide(direction) => game.slide(direction)
    :next_sheet => game.pick((game.picked - 1).floor_mod(game.desk.sheets.size), :by_name)
    :previous_sheet => game.pick((game.picked + 1) % game.desk.sheets.size, :by_name)
    :undo => game.undo()
    :redo => game.redo()
    :restart_desk => game.restart_desk()
    :hint => hints.ask()
    :question => question.ask()
    :next_desk => game.go_to_next_desk()
    :hush => if not event.repeat { hush.set(not hush.is_on) }
  }
}
