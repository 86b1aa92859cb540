// Plays the same games on the page and on a plain model, and compares all that the page shows after
// every key. The model moves by Desk.after, which is proved, and works out the rest by itself.
import random { Rng }
import test_tabs { BoundingBox, BrowserTab, css, role }
import ./helpers/pages { choose, figures, open_wide, said, trail }
import ./rules/catalog { DeskNumber, level_numbered }
import ./rules/desk { Desk, Outcome }
import ./rules/grid { Area, Direction }
import ./rules/level { Level }
import ./rules/pile { Sheet, Topic }
import ./rules/solver { Search }

with test_tabs

// The sheet that a staple shows on, how far it is from that sheet's corner, and how many sheets it
// went through.
data Mark { sheet: Int, dx: Int, dy: Int, depth: Int }

// `line` is the position's entry in the trail. After a restart, `shelved` has the lines that had
// been undone in the game before.
data Position {
  desk: Desk,
  staples: List<Mark> = [],
  line: Text = "Start",
  shelved: List<Text> = [],
}

data Model {
  level: Level,
  now: Position,
  picked: Int,
  past: List<Position> = [],
  future: List<Position> = [],
  best: Int? = none,
}

fn Model.new(level: Level) -> Model {
  Model { level, now: Position { desk: level.start }, picked: level.start.sheets.size - 1 }
}

fn Model.go_to(edit self, take next: Position) {
  @past.push(replace(edit @now, next))
  @future.clear()
}

fn Model.slide(edit self, direction: Direction) {
  desk = @now.desk.after(@picked, direction) catch _ { return }
  var staples = copy @now.staples
  jaws = desk.surface.jaws
  if desk.moves % 3 == 0 and desk.sheets.find_last_where(it => it.area.covers(jaws)) is some(top) {
    (area, depth) = (desk.sheets[top].area, desk.sheets.count(it => it.area.covers(jaws)))
    staples.push(Mark { sheet: top, dx: jaws.x - area.x, dy: jaws.y - area.y, depth })
  }

  if desk.outcome() == :finished { @best = min(desk.moves, @best else desk.moves) }
  var line = "{desk.moves}. {names(desk)[@picked]} {direction.name}"
  if desk.moves % 3 == 0 { line.add(" Bit {caught(desk)}.") }
  @go_to(Position { desk, staples, line })
}

fn Model.undo(edit self) {
  if @past.pop() is some(before) { @future.push(replace(edit @now, before)) }
}

fn Model.redo(edit self) {
  if @future.pop() is some(after) { @past.push(replace(edit @now, after)) }
}

fn Model.restart(edit self) {
  if @now.desk.moves > 0 {
    @go_to(Position { desk: @level.start, shelved: @undone_lines() })
  }
}

// The undone moves that Redo comes to before any restart.
fn Model.redoable(self) -> List<Position> {
  @future[(@future.find_last_where(it => it.desk.moves == 0) else -1) + 1..].reversed()
}

fn Model.undone_lines(self) -> List<Text> {
  restart = @future.last_where(it => it.desk.moves == 0)
  @redoable().map(it => it.line) + (restart?.shelved else [])
}

fn caught(desk: Desk) -> Text {
  var found = List<Text>()
  for i, name in reverse names(desk) {
    if desk.sheets[i].area.covers(desk.surface.jaws) { found.push(name) }
  }

  last = found.pop() else return "nothing"
  if found.is_empty() { "{last} alone" } else { "{found.join(", ")} and {last}" }
}

fn bundle_of(desk: Desk, sheet: Sheet) -> List<Sheet> {
  desk.sheets.filter(other => other.bundle == sheet.bundle)
}

fn is_mixed_up(desk: Desk, topic: Topic) -> Bool {
  desk.sheets.any(
    it => it.topic == topic and bundle_of(desk, it).any(other => other.topic != topic)
  )
}

// The sheets' names, from the bottom of the pile up.
fn names(desk: Desk) -> List<Text> {
  var found = List<Text>(), seen = List<Topic>()
  for sheet in reverse desk.sheets {
    seen.push(sheet.topic)
    is_alone = desk.sheets.count(it => it.topic == sheet.topic) == 1
    number = seen.count(topic => topic == sheet.topic)
    found.push(if is_alone { sheet.topic.title } else { "{sheet.topic.title} {number}" })
  }

  found.reversed()
}

fn expect_announcement(tab: BrowserTab, model: Model) {
  (desk, par) = (model.now.desk, model.level.par)
  mixed = Topic.all
    .filter(topic => is_mixed_up(desk, topic))
    .map(topic => if topic == :lunch { "the lunch menu" } else { "the {topic.title}" })
  alert = tab.texts(role(:alert)).join("")
  if not mixed.is_empty() {
    expect alert == "Report spoiled. I've stapled {mixed[0]} to {mixed[1..].join(" and ")}."
    expect said(tab) == alert and tab.texts(css(".stamp")) == ["SPOILED"]
    expect tab.texts(css(".speech button")) == ["What went wrong?", "Take it back"]
  } else if desk.outcome() == :finished {
    stars = if desk.moves == par { 3 } else if desk.moves == par + 3 { 2 } else { 1 }
    expect alert == "" and said(tab).starts_with("All filed. {desk.moves} moves")
    expect tab.texts(css(".speech button")).has("What went wrong?") == (desk.moves > par)
    expect tab.texts(css(".stamp")) == ["FILED"] and tab.count(css(".speech .earned")) == stars
  } else {
    expect alert == "" and not said(tab).is_empty() and not said(tab).starts_with("All filed.")
    expect tab.count(css(".stamp, .speech button, .speech .stars")) == 0
  }
}

// The squares that the browser has really drawn each element on. One that's smaller than a square
// is on the square under its middle.
fn drawn(tab: BrowserTab, grid: (BoundingBox, Int), selector: Str) -> List<Area> {
  (leather, columns) = grid
  side = leather.width / F64(columns)
  target = css(".board {selector}")
  if tab.count(target) == 0 { return [] }
  tab.bounding_boxes(target).map(box => {
    (width, height) = (max(nearest(box.width / side), 1), max(nearest(box.height / side), 1))
    x = nearest((box.x + box.width / 2.0 - leather.x) / side - F64(width) / 2.0)
    y = nearest((box.y + box.height / 2.0 - leather.y) / side - F64(height) / 2.0)
    Area { x, y, width, height }
  })
}

fn nearest(squares: F64) -> Int { squares.round().to_int() else panic("{squares} squares") }

fn square(x: Int, y: Int) -> Area { Area { x, y, width: 1, height: 1 } }

fn frame_of(sheets: [Sheet]) -> Area {
  xs = sheets.flat_map(it => [it.area.x, it.area.x + it.area.width]).sorted()
  ys = sheets.flat_map(it => [it.area.y, it.area.y + it.area.height]).sorted()
  Area { x: xs[0], y: ys[0], width: xs[xs.size - 1] - xs[0], height: ys[ys.size - 1] - ys[0] }
}

fn squares_of(staples: [Mark], areas: [Area]) -> List<Area> {
  staples.map(it => square(areas[it.sheet].x + it.dx, areas[it.sheet].y + it.dy))
}

fn expect_drawing(tab: BrowserTab, model: Model) {
  desk = model.now.desk
  grid = (tab.bounding_box(css(".board .leather")), desk.surface.width)
  areas = desk.sheets.map(it => it.area)
  expect tab.texts(css(".sheet")) == names(desk)
  expect drawn(tab, grid, ".sheet .page") == areas and drawn(tab, grid, ".hidden-edge") == areas
  expect drawn(tab, grid, ".jaws rect") == [square(desk.surface.jaws.x, desk.surface.jaws.y)]

  staples = model.now.staples.sorted_by(it => it.sheet)
  expect drawn(tab, grid, ".staple") == squares_of(staples, areas)
  expect drawn(tab, grid, ".crumpled") == squares_of(staples.filter(it => it.depth == 1), areas)
  expect drawn(tab, grid, ".joining") == squares_of(staples.filter(it => it.depth > 1), areas)

  standing = desk.things.filter(it => desk.surface.area().covers(it.square))
  expect drawn(tab, grid, ".mug .body:not(.fallen)")
    == standing.filter(it => it.kind == :mug).map(it => square(it.square.x, it.square.y))
  expect drawn(tab, grid, ".eraser .body:not(.fallen)")
    == standing.filter(it => it.kind == :eraser).map(it => square(it.square.x, it.square.y))

  if desk.outcome() == :playing {
    expect drawn(tab, grid, ".highlight") == [frame_of(bundle_of(desk, desk.sheets[model.picked]))]
    expect tab.texts(css(".jaws")) == ["{3 - desk.moves % 3}"]
  } else {
    expect tab.count(css(".highlight, .jaws text")) == 0
  }
}

fn report_line(desk: Desk, topic: Topic) -> Text? {
  bundles = Set.of(desk.sheets.filter(it => it.topic == topic).map(it => it.bundle))
  if topic == :lunch or bundles.size == 0 { return none }
  if is_mixed_up(desk, topic) { return "{topic.title}: spoiled" }
  if bundles.size == 1 { "{topic.title}: done" } else { "{topic.title}: {bundles.size} pieces" }
}

fn expect_panel(tab: BrowserTab, model: Model) {
  desk = model.now.desk
  is_over = desk.outcome() != :playing
  best = model.best.map(moves => "{moves}") else "–"
  bite = if is_over { "–" } else { "{3 - desk.moves % 3}" }
  expect figures(tab) == "Moves {desk.moves}, Par {model.level.par}, Best {best}, Bite in {bite}"
  expect tab.texts(css(".reports li")) == Topic.all.filter_map(topic => report_line(desk, topic))

  var rows = List<Text>(), picked = List<Text>()
  for i, name in reverse names(desk) {
    sheet = desk.sheets[i]
    stapled = if bundle_of(desk, sheet).size > 1 { " stapled" } else { "" }
    caught = if sheet.area.covers(desk.surface.jaws) { " in the jaws" } else { "" }
    rows.push("{name}{stapled}{caught}")
    if sheet.bundle == desk.sheets[model.picked].bundle { picked.push(name) }
  }

  expect tab.texts(css(".layers li")) == rows
  expect tab.texts(css(".layers [aria-pressed=true] .name")) == picked
  expect ["Undo", "Redo", "Restart", "Hint"].map(label => tab.is_disabled(label))
    == [model.past.is_empty(), model.future.is_empty(), desk.moves == 0, is_over]
}

fn expect_trail(tab: BrowserTab, model: Model) {
  made = model.past[model.past.size - model.now.desk.moves..].map(it => it.line)
  undone = model.undone_lines().map(line => "{line} Undone.")
  expect trail(tab) == made + [model.now.line] + undone
  expect tab.texts(css(".trail [aria-current=step]")) == [model.now.line]
  expect tab.texts(css(".trail .undone")) == undone
}

fn expect_same(tab: BrowserTab, model: Model) {
  expect_announcement(tab, model)
  expect_drawing(tab, model)
  expect_panel(tab, model)
  expect_trail(tab, model)
}

// Single moves seldom end a game, so `wander` slides a sheet three times, and `solve` finishes.
// `choose` counts round the entries of the trail that Undo or Redo would come to.
type Step =
  | slide(Direction)
  | wander(Int, Direction, Direction, Direction)
  | solve
  | undo
  | redo
  | restart_desk
  | reload
  | choose(Int)

fn slide_on_both(tab: BrowserTab, edit model: Model, sheet: Int, direction: Direction) {
  if sheet != model.picked {
    tab.click(css(".layers li:nth-last-child({sheet + 1}) button"))
    model.picked = sheet
  }

  tab.press(direction.name)
  model.slide(direction)
  expect_same(tab, model)
}

fn take_step(tab: BrowserTab, edit model: Model, step: Step) {
  match step {
    :slide(direction) => return slide_on_both(tab, edit model, copy model.picked, direction)
    :wander(sheet, first, second, third) => {
      for direction in [first, second, third] { slide_on_both(tab, edit model, sheet, direction) }
      return
    }
    :solve => {
      var search = Search(model.now.desk)
      :found(route) = search.advance(5000) else return
      for move in route { slide_on_both(tab, edit model, move.sheet, move.direction) }
      return
    }
    :undo => {
      tab.press("z")
      model.undo()
    }
    :redo => {
      tab.press("y")
      model.redo()
    }
    :restart_desk => {
      tab.press("r")
      model.restart()
    }
    :choose(count) => {
      move = count % (model.now.desk.moves + 1 + model.redoable().size)
      choose(tab, move)
      while model.now.desk.moves > move { model.undo() }
      while model.now.desk.moves < move { model.redo() }
    }
    :reload => {
      tab.reload()
      model = Model { ..Model(model.level), best: model.best }
    }
  }

  expect_same(tab, model)
}

// Returns how the game stood after each step.
fn play_on_both(number: DeskNumber, steps: [Step]) -> List<Outcome> {
  tab = open_wide(number)
  var model = Model(level_numbered(number)), outcomes = List<Outcome>()
  expect_same(tab, model)
  for step in steps {
    take_step(tab, edit model, step)
    outcomes.push(model.now.desk.outcome())
  }

  outcomes
}

fn draw_direction(edit rng: Rng) -> Direction { Direction.all[rng.below(4)] }

fn draw_step(edit rng: Rng, sheets: Int) -> Step {
  match rng.below(23) {
    0..=1 => :slide(draw_direction(edit rng))
    2..=8 => :wander(
      rng.below(sheets),
      draw_direction(edit rng),
      draw_direction(edit rng),
      draw_direction(edit rng),
    )
    9..=10 => :solve
    11..=14 => :undo
    15..=16 => :redo
    17..=18 => :restart_desk
    19..=21 => :choose(rng.below(1000))
    else => :reload
  }
}

// Between them these desks have erasers, mugs, two menus, three reports and a report of three
// sheets. The seeds are fixed, since each game takes several seconds in a browser.
test "the page shows the desk as it is, all through a drawn game" {
  set_time_limit(300s)
  number = each(3, 4, 5, 9, 10, 16, 299)
  sheets = level_numbered(number).start.sheets.size
  var rng = random.stream(number, each(0, 1))
  outcomes = play_on_both(number, List.filled_by(30, _ => draw_step(edit rng, sheets)))
  expect outcomes.has(:playing) and (outcomes.has(:spoiled) or outcomes.has(:finished))
}

test "the alert comes and goes with the staple, through undo, redo and restart" {
  set_time_limit(120s)
  spoil = Step.wander(3, :up, :down, :up)
  game: List<(Step, Outcome)> = [
    (spoil, :spoiled),
    (:slide(:down), :spoiled),
    (:undo, :playing),
    (:redo, :spoiled),
    (:restart_desk, :playing),
    (:undo, :spoiled),
    (:redo, :playing),
    (:solve, :finished),
    (:undo, :playing),
    (:redo, :finished),
    (:reload, :playing),
    (spoil, :spoiled),
  ]
  expect play_on_both(5, game.map(it => it.0)) == game.map(it => it.1)
}
