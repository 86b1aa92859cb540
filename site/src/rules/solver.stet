// Finds a shortest way to finish a desk, by A* search. It only moves by Desk.after, so a route
// that it finds is one that a player can make.
import ./desk { Desk, moves_per_bite }
import ./grid { Direction }
import ./pile { Topic, bundle_covers }

// `sheet` is a position in the pile.
pub data Move { sheet: Int, direction: Direction }

pub type Progress = searching | found(List<Move>) | hopeless

// A desk that the search has reached, with the position of the node before it and the move between.
data Node { desk: Desk, source: (Int, Move)? }

// `total` is the fewest moves in which a game through this node could possibly finish.
data Candidate { total: Int, moves: Int, node: Int }

// A search that can be put down and taken up again, so that the page can draw in between.
pub type Search {
  nodes: List<Node> = [],
  frontier: Heap<Candidate> = Heap<Candidate>(),
  fewest_moves: Map<Text, Int> = Map(),
}

pub fn Search.new(start: Desk) -> Search {
  var search = Search {}
  search.reach(start, none)
  search
}

// Tries every move from each of up to `effort` more desks.
pub fn Search.advance(edit self, effort: Int) -> Progress {
  for _ in 0..effort {
    next = @frontier.pop(is_more_promising) else return :hopeless
    desk = copy @nodes[next.node].desk
    if desk.outcome() == :finished { return :found(@route_to(next.node)) }
    for move in possible_moves(desk) {
      after = desk.after(move.sheet, move.direction) catch _ { continue }
      @reach(after, (next.node, move))
    }
  }

  :searching
}

// Of two equally good candidates, the one that's further along is likelier to finish soon.
fn is_more_promising(a: Candidate, b: Candidate) -> Bool {
  (a.total, -a.moves, -a.node) < (b.total, -b.moves, -b.node)
}

fn Search.reach(edit self, take desk: Desk, source: (Int, Move)?) {
  if desk.outcome() == :spoiled { return }
  name = fingerprint(desk)
  if @fewest_moves.get(name) is some(moves) and moves <= desk.moves { return }
  @fewest_moves[name] = desk.moves
  total = desk.moves + fewest_moves_left(desk)
  @frontier.push(Candidate { total, moves: desk.moves, node: @nodes.size }, is_more_promising)
  @nodes.push(Node { desk, source })
}

fn Search.route_to(self, last: Int) -> List<Move> {
  var route = List<Move>(), node = last
  while @nodes[node].source is some((before, move)) {
    route.push(move)
    node = before
  }

  route.reversed()
}

// Desks with the same fingerprint play out alike, however many bites it took to reach them.
fn fingerprint(desk: Desk) -> Text {
  var text = "{desk.moves_until_bite()}"
  for sheet in desk.sheets { text.add(" {sheet.area.x},{sheet.area.y},{sheet.bundle}") }
  for thing in desk.things { text.add(" {thing.square.x},{thing.square.y}") }
  text
}

// One sheet stands for each bundle, since it makes no difference which of them is held.
fn possible_moves(desk: Desk) -> List<Move> {
  var moves = List<Move>()
  for sheet in lowest_of_each_bundle(desk) {
    for direction in Direction.all { moves.push(Move { sheet, direction }) }
  }

  moves
}

fn lowest_of_each_bundle(desk: Desk) -> List<Int> {
  var found = List<Int>()
  for i, sheet in desk.sheets {
    if not desk.sheets[..i].any(below => below.bundle == sheet.bundle) { found.push(i) }
  }

  found
}

// This has to guess low, or the route that's found may not be the shortest. Each unfinished report
// needs a bite of its own.
pub fn fewest_moves_left(desk: Desk) -> Int {
  reports = Topic.all.count(topic => needs_stapling(desk, topic))
  if reports == 0 { return 0 }
  slides = Topic.all.sum(topic => slides_to_clear(desk, topic)) - 1  // The last report can stay.
  first_bite = desk.moves_until_bite()
  later_bites = max(reports - 1, (slides - first_bite).ceil_div(moves_per_bite))
  first_bite + later_bites * moves_per_bite
}

// The fewest slides that get a set stapled, if it needs that, and then out of the jaws. One may do
// for several menus, since a bite can join them first.
fn slides_to_clear(desk: Desk, topic: Topic) -> Int {
  (sheets, jaws) = (desk.sheets, desk.surface.jaws)
  if not needs_stapling(desk, topic) {
    return if sheets.any(sheet => sheet.topic == topic and sheet.area.covers(jaws)) { 1 } else { 0 }
  }

  var slides = 1
  for sheet in lowest_of_each_bundle(desk) {
    if sheets[sheet].topic == topic { slides += steps_to_jaws(desk, sheet) }
  }

  slides
}

// The fewest slides after which a sheet, or one that's stapled to it, is in the jaws.
fn steps_to_jaws(desk: Desk, sheet: Int) -> Int {
  (bundle, jaws) = (desk.sheets[sheet].bundle, desk.surface.jaws)
  var nearest = desk.sheets[sheet].area.steps_to(jaws)
  for other in desk.sheets {
    if other.bundle == bundle { nearest = min(nearest, other.area.steps_to(jaws)) }
  }

  nearest
}

fn needs_stapling(desk: Desk, topic: Topic) -> Bool {
  topic != :lunch and not desk.is_gathered(topic)
}
