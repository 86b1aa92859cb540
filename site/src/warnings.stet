// "Warn me", which has the stapler check each position without being asked.
import storage
import ./game
import ./hints { effort_per_frame, patience }
import ./rules/solver { Search }

live saved = storage.slot("warn-me", false)

pub live is_on = @saved.value

pub fn set(is_wanted: Bool) { @saved.set(is_wanted) }

// The player is in the middle of moving, so on a slow device this gives way sooner than a hint
// does.
const effort_per_look = 20
const time_per_frame = 8ms

var lost_at: game.Position? = none

// No move can save a desk that's lost, so a warning stands until the next jump.
pub live is_warning = @is_on and game.outcome == :playing and @lost_at?.jumps == game.position.jumps

task check {
  run while @is_on and game.outcome == :playing and game.desk.moves > 0 and not @is_warning
  restart on game.position

  position = game.position
  var search = Search(game.desk), resumed = Clock.monotonic()
  for tried in 0..effort_per_frame * patience by effort_per_look {
    if tried % effort_per_frame == 0 or Clock.monotonic() - resumed > time_per_frame {
      _ = await Window.next_frame()
      resumed = Clock.monotonic()
    }

    match search.advance(effort_per_look) {
      :searching => {}
      :found(_) => return
      :hopeless => {
        @lost_at = position
        return
      }
    }
  }
}
