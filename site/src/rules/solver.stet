// Finds a shortest way to finish a desk, by A* search. It only moves by Desk.after, so a route
// that it finds is one that a player can make.
import ./desk { Desk }
import ./grid { Direction }
import ./guess { fewest_moves_left }
import ./route { Move }

pub type Progress = searching | found(List<Move>) | hopeless

// A desk that the search has reached, with the position of the node before it and the move between.
data Node { desk: Desk, source: (Int, Move)? }

// `total` is the fewest moves in which a game through this node could possibly finish.
data Candidate { total: Int, moves: Int, node: Int }

// A search that can be put down and taken up again, so that the page can draw in between.
pub type Search {
  nodes: List<Node> = [],
  frontier: Heap<Candidate> = Heap<Candidate>(),
  fewest_moves: Map<Text, Int> = Map(),
}

pub fn Search.new(start: Desk) -> Search {
  var search = Search {}
  search.reach(start, none)
  search
}

// Tries every move from each of up to `effort` more desks.
pub fn Search.advance(edit self, effort: Int) -> Progress {
  for _ in 0..effort {
    next = @frontier.pop(is_more_promising) else return :hopeless
    desk = copy @nodes[next.node].desk
    if desk.outcome() == :finished { return :found(@route_to(next.node)) }
    for move in possible_moves(desk) {
      after = desk.after(move.sheet, move.direction) catch _ { continue }
      @reach(after, (next.node, move))
    }
  }

  :searching
}

// Of two equally good candidates, the one that's further along is likelier to finish soon.
fn is_more_promising(a: Candidate, b: Candidate) -> Bool {
  (a.total, -a.moves, -a.node) < (b.total, -b.moves, -b.node)
}

fn Search.reach(edit self, take desk: Desk, source: (Int, Move)?) {
  if desk.outcome() == :spoiled { return }
  name = fingerprint(desk)
  if @fewest_moves.get(name) is some(moves) and moves <= desk.moves { return }
  @fewest_moves[name] = desk.moves
  total = desk.moves + fewest_moves_left(desk)
  @frontier.push(Candidate { total, moves: desk.moves, node: @nodes.size }, is_more_promising)
  @nodes.push(Node { desk, source })
}

fn Search.route_to(self, last: Int) -> List<Move> {
  var route = List<Move>(), node = last
  while @nodes[node].source is some((before, move)) {
    route.push(move)
    node = before
  }

  route.reversed()
}

// Desks with the same fingerprint play out alike, however many bites it took to reach them.
fn fingerprint(desk: Desk) -> Text {
  var text = "{desk.moves_until_bite()}"
  for sheet in desk.sheets { text.add(" {sheet.area.x},{sheet.area.y},{sheet.bundle}") }
  for thing in desk.things { text.add(" {thing.square.x},{thing.square.y}") }
  text
}

// One sheet stands for each bundle, since it makes no difference which of them is held.
fn possible_moves(desk: Desk) -> List<Move> {
  var moves = List<Move>()
  for sheet in 0..desk.sheets.size {
    if not desk.is_lowest_in_bundle(sheet) { continue }
    for direction in Direction.all { moves.push(Move { sheet, direction }) }
  }

  moves
}
