// "What went wrong?", which is asked about one position and lasts as long as the game stays there.
import ./game
import ./recent
import ./rules/inquest { Inquest, Verdict }
import ./scrolling
import ./search_limit { max_positions, positions_per_frame }

var asked_at: game.Position? = none
var found: Verdict? = none

pub live is_asked = @asked_at == game.position

// This is none while the stapler is thinking.
pub live verdict: Verdict? = if @is_asked { @found } else { none }

pub live has_way_back = @verdict is some(verdict) and verdict.way_back != :needless

pub fn ask() {
  recent.note(:question_asked)
  scrolling.show_reply()
  if @is_asked { return }
  @asked_at = game.position
  @found = none
  think()
}

action think() {
  restart if running

  var inquest = Inquest(game.history.trail, game.level.par, max_positions)
  while @is_asked and @found is none {
    @found = inquest.advance(positions_per_frame)
    if @found is not none { scrolling.show_reply() }
    _ = await Window.next_frame()
  }
}

pub fn go_back() {
  way_back = @verdict?.way_back else return
  @asked_at = none
  match way_back {
    :entry(entry) => game.go_to(entry)
    :restart_desk => game.restart_desk()
    :needless => {}
  }
}
