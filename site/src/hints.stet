// Hints, which the solver works out from wherever the game stands.
import ./game
import ./recent
import ./remarks { Advice }
import ./rules/grid { Direction }
import ./rules/solver { Search }
import ./scrolling
import ./search_limit { max_positions, positions_per_frame }

pub live arrow: Direction? = if recent.hint is some(:route(moves)) {
  moves[0].direction
} else {
  none
}

pub action ask() {
  restart if running

  if game.outcome != :playing { return }
  var search = Search(game.desk)
  give(:thinking)
  for _ in 0..max_positions by positions_per_frame {
    match search.advance(positions_per_frame) {
      :searching => _ = await Window.next_frame()
      :hopeless(_) => return give(:hopeless)
      :found(moves) => {
        game.pick(moves[0].sheet, :by_name)
        return give(:route(moves))
      }
    }

    // The player has gone on without waiting.
    if recent.hint is none { return }
  }

  give(:stumped)
}

fn give(take advice: Advice) {
  recent.note(:hint_given(advice))
  scrolling.show_reply()
}
