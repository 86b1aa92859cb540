// "Warn me", which has the stapler check each position without being asked.
import storage
import ./game
import ./rules/lost { LostDesks }
import ./rules/solver { Search }
import ./search_limit { max_positions, positions_per_frame }

live saved = storage.slot("warn-me", false)

pub live is_on = @saved.value

pub fn set(is_wanted: Bool) { @saved.set(is_wanted) }

// The player is in the middle of moving, so this also looks at the clock, and on a slow device
// gives way sooner than a hint does.
const positions_per_look = 20
const time_per_frame = 8ms

var lost = LostDesks()

pub live is_warning = @is_on and game.outcome == :playing and @lost.dooms(game.history.trail)

// The position that a search began from may drop off the trail, while the warning stands.
task remember {
  run while @is_warning
  restart on game.position

  @lost.keep_present(game.history.trail)
}

task forget_last_desk {
  restart on game.number

  @lost = LostDesks()
}

task check {
  run while @is_on and game.outcome == :playing and game.desk.moves > 0 and not @is_warning
  restart on game.position

  var search = Search(game.desk), resumed = Clock.monotonic()
  for tried in 0..max_positions by positions_per_look {
    if tried % positions_per_frame == 0 or Clock.monotonic() - resumed > time_per_frame {
      _ = await Window.next_frame()
      resumed = Clock.monotonic()
    }

    match search.advance(positions_per_look) {
      :searching => {}
      :found(_) => return
      :hopeless(start) => return @lost.add(start)
    }
  }
}
