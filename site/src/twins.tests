// Plays the same games on two phones, of which only one is ever hushed, and compares them.
import random { Rng }
import test_tabs { BrowserTab, css, wait }
import ./helpers/hands { Hand }
import ./helpers/pages { await_reply, figures, has_bubble, offers, open_touch_screen, picked, said }
import ./rules/catalog { level_numbered }
import ./rules/desk { Surface }

with test_tabs

// A drag goes through these columns and rows.
type Step = key(Text) | drag(List<(Int, Int)>)

const keys: List<Text> = ["up", "down", "left", "right", "s", "z", "z", "y", "r", "h", "h", "q"]

fn draw_step(edit rng: Rng, surface: Surface) -> Step {
  if rng.below(3) > 0 { return :key(keys[rng.below(keys.size)]) }
  :drag(List.filled_by(3, _ => (rng.below(surface.width) + 1, rng.below(surface.height) + 1)))
}

fn take_step(tab: BrowserTab, step: Step) {
  match step {
    :key(key) => tab.press(key)
    :drag(squares) => {
      desk = tab.bounding_box(css(".board"))
      drag = Hand.finger.press(tab, F64(squares[0].0), F64(squares[0].1))
      for i, (column, row) in squares {
        if i > 0 { drag.move_to(F64(column), F64(row)) }
        wait(100ms)
        expect tab.bounding_box(css(".board")) == desk
      }

      drag.lift()
    }
  }
}

// All that a player can see of the game. The trail is closed on a phone, so this opens it.
fn game_on(tab: BrowserTab) -> List<Text> {
  seen = [tab.attribute(css(".board"), "aria-label") else "", figures(tab)] + picked(tab)
  tab.fire_event(css("#open-trail"), "click")
  moves = tab.texts(css(".trail li")) + tab.texts(css(".trail [aria-current=step]"))
  tab.fire_event("Close the trail", "click")
  expect not moves.is_empty()
  seen + moves
}

// How a hint, an answer, a warning and the end of a game begin.
const openings: List<Text> = [
  "Slide ", "It can't be", "Move ", "Nothing went", "The desk can't", "All filed", "Report spoiled",
]

fn without_chatter(words: Str) -> Text {
  (first, after_excuse) = words.cut_text("It doesn't count as a move.")
  rest = (after_excuse else first).trim()
  if openings.any(opening => rest.starts_with(opening)) { rest } else { "" }
}

test "Hush changes nothing in a drawn game, and takes only the chatter out of what's said" {
  set_time_limit(300s)
  number = each(1, 2, 3, 5)
  surface = level_numbered(number).start.surface
  usual = open_touch_screen(360, 640, number)
  hushed = open_touch_screen(360, 640, number, browser: "other")
  for tab in [usual, hushed] { tab.tap("Warn me") }
  hushed.tap("Hush")

  var rng = random.stream(number, 0), spoken = 0
  steps = List.filled_by(40, _ => draw_step(edit rng, surface))
  for step in steps {
    for tab in [usual, hushed] { take_step(tab, step) }
    wait(500ms)
    for tab in [usual, hushed] { await_reply(tab) }
    if rng.below(3) == 0 {
      hushed.press("b")
      expect has_bubble(hushed) and said(hushed) == said(usual)
      hushed.press("b")
    }

    words = without_chatter(said(usual))
    expect said(hushed) == words and has_bubble(hushed) == not words.is_empty()
    expect offers(hushed) == (if words.is_empty() { [] } else { offers(usual) })
    expect game_on(hushed) == game_on(usual)
    if has_bubble(hushed) { spoken += 1 }
  }

  expect 0 < spoken < steps.size
}
