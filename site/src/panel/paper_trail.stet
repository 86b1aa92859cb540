// The game's moves as a list, in which choosing one puts the game as it was just after it.
import browser
import icons { Icon }
import page
import ../dragging
import ../game
import ../question
import ../rules/trail { Entry }
import ../words { bitten_names, move_name }

// A wide window has room to show the trail all the time, and ignores this.
pub var is_open = false

// The number of the move to keep in view, which is the present one unless another is to blame.
live spotlight: Int = match (question.verdict?.desk, question.verdict?.par) {
  (some(:lost_by(i)), _) | (_, some(:lost_by(i))) => game.history.trail.entries[i].play.desk.moves
  else => game.desk.moves
}

pub fn open() {
  @is_open = true
  focus("entry-{@spotlight}")
}

fn close() {
  @is_open = false
  focus("open-trail")
}

// The page scrolls to whatever gets the focus, which it mustn't while a sheet is held.
fn focus(id: Str) {
  if not dragging.is_holding { Window.focus(id) }
}

// This scrolls the list alone. If the page moved too, so would the desk, under a drag.
fn bring_into_view(move: Int) {
  list = document.get_element_by_id("entries") else return
  (some(frame), some(row)) = (page.rect("#entries"), page.rect("#entry-{move}")) else return
  above = min(row.y - frame.y, 0.0)
  below = max(row.y + row.height - frame.y - frame.height, 0.0)
  list.scroll_by(0, above.floor() + below.ceil())
}

pub view PaperTrail() {
  task follow_spotlight {
    restart on @spotlight, @is_open, game.position

    await next_draw()
    bring_into_view(@spotlight)
  }

  <section class="trail" class.open={@is_open} on.keydown.escape={close()}>
    <header>
      <h3 id="trail">"The paper trail"</h3>
      <button class="ghost icon" aria-label="Close the trail" on.click={close()}>
        <Icon name={icons.x}/>
      </button>
    </header>
    <ol id="entries" aria-labelledby="trail">
      for i, entry in game.history.trail.entries key entry.play.desk.moves {
        <li>
          <button
            id="entry-{entry.play.desk.moves}"
            class="plain"
            class.undone={i > game.history.trail.at}
            aria-current={if i == game.history.trail.at { "step" } else { "false" }}
            on.click={game.go_to(i)}
          >
            <Story entry={entry}/>
            if question.verdict?.par == :lost_by(i) { <b class="blame par">" Lost par."</b> }
            if question.verdict?.desk == :lost_by(i) { <b class="blame desk">" Lost the desk."</b> }
            if i > game.history.trail.at { <span class="sr-only">" Undone."</span> }
          </button>
        </li>
      }
    </ol>
  </section>
}

view Story(entry: Entry) {
  live desk = entry.play.desk

  <span class="move">
    if entry.move is some(move) { "{@desk.moves}. {move_name(@desk, move)}" } else { "Start" }
  </span>
  if entry.play.bite is not none { <small class="bite">" Bit {bitten_names(@desk)}."</small> }
}
