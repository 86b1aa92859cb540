// Hints, which the solver works out from wherever the game stands.
import ./game
import ./remarks { Advice }
import ./rules/grid { Direction }
import ./rules/solver { Search }
import ./search_limit { max_positions, positions_per_frame }
import ./stage

// Advice is only good for the version of the game that it was given for.
var latest: (Int, Advice)? = none

pub live advice: Advice? = if @latest is some((version, given)) and version == game.version {
  given
} else {
  none
}

pub live arrow: Direction? = if @advice is some(:route(moves)) { moves[0].direction } else { none }

pub action ask() {
  restart if running

  if game.outcome != :playing { return }
  var search = Search(game.desk)
  give(:thinking)
  for _ in 0..max_positions by positions_per_frame {
    match search.advance(positions_per_frame) {
      :searching => _ = await Window.next_frame()
      :hopeless(_) => return give(:hopeless)
      :found(moves) => {
        game.hold(moves[0].sheet)
        return give(:route(moves))
      }
    }

    // The player has gone on without waiting.
    if @advice is none { return }
  }

  give(:stumped)
}

pub fn dismiss() { @latest = none }

fn give(take given: Advice) {
  game.forget_refusal()  // Or the stapler would go on explaining that instead.
  @latest = (game.version, given)
  stage.show_reply()
}
