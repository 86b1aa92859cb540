import random { Rng }
import sim { always }
import test_tabs { BrowserTab, becomes_true, css, wait }
import ./helpers/games {
  loses_desk_2, loses_desk_244, loses_desk_5_by_name, parse_moves, pick, press_all, slide_all,
}
import ./helpers/pages {
  choose, edge_excuse, figures, has_bubble, lost_warning, offers, open_touch_screen, open_wide,
  picked, reply_to, said,
}
import ./rules/brute_force { has_finish_within }
import ./rules/catalog { level_numbered }
import ./rules/desk { Desk }
import ./rules/grid { Direction }
import ./rules/history { History }
import ./words { sheet_name }

with test_tabs

fn is_warned(tab: BrowserTab) -> Bool { becomes_true(2s, () => said(tab).ends_with(lost_warning)) }

fn open_with_warnings(desk: Int) -> BrowserTab {
  tab = open_wide(desk)
  tab.click("Warn me")
  tab
}

test "the switch starts off and is kept, and then a lost desk is told unasked" {
  set_time_limit(120s)
  tab = open_wide(2)
  press_all(tab, loses_desk_2)
  expect not tab.is_checked("Warn me") and not is_warned(tab)
  tab.click("Warn me")
  tab.reload()
  expect tab.is_checked("Warn me")
  tab.press("left")
  expect not is_warned(tab) and offers(tab) == []
  tab.press("right")
  expect is_warned(tab) and offers(tab) == ["What went wrong?"]
  expect picked(tab) == ["Lunch menu"]
  expect reply_to(tab, "q") == "Move 2, Lunch menu right, lost both par and the desk."
  tab.press("left")
  expect said(tab) == "Report spoiled. I've stapled the Budget to the lunch menu."
  tab.click("Take it back")
  expect figures(tab).starts_with("Moves 2,") and is_warned(tab)
}

test "losing par brings no warning, and a bite that loses the desk does" {
  set_time_limit(120s)
  tab = open_with_warnings(5)
  moves = loses_desk_5_by_name.split_text(", ")
  for move in moves[..5] {
    slide_all(tab, move)
    before = said(tab)
    expect not is_warned(tab) and said(tab) == before
  }

  slide_all(tab, moves[5])
  expect is_warned(tab)
}

test "a warning stands through more moves and refusals, until the desk is saved or it's turned off" {
  set_time_limit(120s)
  tab = open_with_warnings(15)
  press_all(tab, "w left")
  expect is_warned(tab)
  tab.press("right")
  expect figures(tab).starts_with("Moves 2,") and said(tab) == lost_warning
  tab.press("up")
  expect said(tab) == "{edge_excuse} {lost_warning}"
  if each(false, true) { press_all(tab, "z z") } else { tab.click("Warn me") }
  expect not is_warned(tab) and offers(tab) == []
}

test "a check that's overtaken by a restart brings no warning" {
  set_time_limit(120s)
  tab = open_with_warnings(244)
  press_all(tab, loses_desk_244)
  expect not said(tab).ends_with(lost_warning)
  tab.press("r")
  expect not becomes_true(10s, () => said(tab).ends_with(lost_warning))
  tab.press("z")
  expect becomes_true(30s, () => said(tab).ends_with(lost_warning))
}

test "a warning is back once a refusal has put a hint's words away" {
  set_time_limit(120s)
  tab = open_with_warnings(2)
  is_hushed = each(true, false)
  if is_hushed { tab.click("Hush") }
  press_all(tab, loses_desk_2)
  expect is_warned(tab) and reply_to(tab, "h").starts_with("It can't be finished from here.")
  tab.press("up")
  excuse = if is_hushed { "" } else { "{edge_excuse} " }
  expect has_bubble(tab)
    and said(tab) == excuse + lost_warning
    and offers(tab) == ["What went wrong?"]
  tab.press("z")
  expect not said(tab).ends_with(lost_warning) and not is_warned(tab)
}

test "a warning doesn't blink on the way between two positions that were warned of" {
  set_time_limit(120s)
  tab = open_touch_screen(360, 640, 15)
  for label in ["Hush", "Warn me"] { tab.tap(label) }
  slide_all(tab, "Lunch menu left")
  expect is_warned(tab)
  tab.press("left")
  desk = tab.bounding_box(css(".board"))
  for label in ["Undo", "Redo", "Undo"] {
    always(
      () => said(tab) == lost_warning and tab.bounding_box(css(".board")) == desk,
      () => {
        tab.tap(label)
        wait(500ms)
      },
    )
  }

  tab.tap("Undo")
  expect figures(tab).starts_with("Moves 0,") and not has_bubble(tab)
}

type Step = slide(Direction) | pick(Text) | undo | redo | restart_desk | entry | hint | question

// Up is often refused, and comes three times so that it often follows a hint.
const steps: List<Step> = [
  :slide(:up), :slide(:up), :slide(:up), :slide(:down), :slide(:left), :pick("Budget 1"), :undo,
  :undo, :undo, :redo, :redo, :entry, :entry, :hint, :hint, :question,
]

// A drawn game soon wanders off or is spoiled, so each round begins again and loses the desk.
fn draw_rounds(edit rng: Rng, opening: Str) -> List<Step> {
  var losing: List<Step> = [:restart_desk]
  for (name, direction) in parse_moves(opening) { losing.extend([:pick(name), :slide(direction)]) }
  List.filled(8, losing).flat_map(it => it + List.filled_by(14, _ => steps[rng.below(steps.size)]))
}

// `entry` is the one to choose, if it's that step.
fn Step.take_in(self, edit history: History, start: Desk, sheet: Int, entry: Int) {
  match self {
    :slide(direction) => history.slide(sheet, direction) catch _ {}
    :undo => _ = history.undo()
    :redo => _ = history.redo()
    :restart_desk => if history.trail.at > 0 { history.restart_from(start) }
    :entry => _ = history.go_to(entry)
    :pick(_) | :hint | :question => {}
  }
}

fn Step.take_on(self, tab: BrowserTab, entry: Int) {
  match self {
    :slide(direction) => tab.press(direction.name)
    :pick(name) => pick(tab, name)
    :undo => tab.press("z")
    :redo => tab.press("y")
    :restart_desk => tab.press("r")
    :entry => choose(tab, entry)
    :hint => tab.press("h")
    :question => tab.press("q")
  }
}

test "in a drawn game, a position that was warned of is lost, and is never again without news" {
  set_time_limit(300s)
  (number, is_hushed, opening) = each(
    (15, true, "Lunch menu left, Lunch menu left"),
    (5, false, "{loses_desk_5_by_name}, Budget 1 up, Budget 1 down"),
  )
  (tab, start) = (open_with_warnings(number), level_numbered(number).start)
  if is_hushed { tab.click("Hush") }
  var rng = random.stream(number, 0), history = History(start), warned = List<Desk>()
  var has_hint = false, has_answer = false, returns = 0
  names = List.filled_by(start.sheets.size, i => sheet_name(start, i))
  for step in draw_rounds(edit rng, opening) {
    before = copy history.trail.present().desk
    entry = rng.below(history.trail.entries.size)
    step.take_in(edit history, start, names.find(picked(tab)[0]) else panic("no such sheet"), entry)
    desk = copy history.trail.present().desk
    has_moved = desk != before
    if has_moved and warned.has(before) and warned.has(desk) {
      always(() => tab.is_visible(css(".speech.warned")), () => step.take_on(tab, entry))
      if step is not :slide(_) { returns += 1 }
    } else {
      step.take_on(tab, entry)
    }

    has_hint =
      step == :hint or (has_hint and not has_moved and step is not :slide(_) | :pick(_) | :question)
    has_answer = step == :question or (has_answer and not has_moved)

    if warned.has(desk) {
      words = said(tab)
      is_hint = words.starts_with("It can't be finished")
      is_answer = words.contains(" lost ") or words.contains("thinking back")
      expect has_bubble(tab) and (is_hint or words.contains("my job")) == has_hint
      if not has_hint {
        expect if has_answer { is_answer } else { words.ends_with(lost_warning) }
      }
    }

    wait(200ms)
    if said(tab).ends_with(lost_warning) and not warned.has(desk) {
      expect not has_finish_within(desk, 1000)
      warned.push(desk)
    }
  }

  expect returns >= 5
}
