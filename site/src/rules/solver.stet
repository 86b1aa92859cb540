// Finds a shortest way to finish a desk, by A* search.
import ./clutter { Thing }
import ./desk { Desk, Surface, moves_per_bite }
import ./grid { Direction }
import ./guess { fewest_moves_left, guess, guess_is_low }
import ./pile { Sheet }
import ./route { AnyRoute, Move, finishes, is_lost, is_shortest, made }

part proofs/solver

// Only a search can make one, so whoever is given it knows that the desk can't be finished.
pub type LostDesk { pub readonly desk: Desk }
  claim is_lost(@desk)

pub type Progress = searching | found(List<Move>) | hopeless(LostDesk)

// Desks in the same position play out alike, however many bites it took to reach them.
data Position { surface: Surface, sheets: List<Sheet>, things: List<Thing>, moves_since_bite: Int }

// A desk that the search has reached, with the index of the node before it and the move between.
data Node { desk: Desk, source: (Int, Move)? }

// `total` is the fewest moves in which a game through this node could possibly finish.
data Candidate { total: Int, moves: Int, node: Int }

data Tree {
  start: Desk,
  nodes: List<Node> = [],
  frontier: Heap<Candidate> = Heap<Candidate>(),
  fewest_moves: Map<Position, Int> = Map(),
}

// A search that can be put down and taken up again, so that the page can draw in between.
pub type Search { tree: Tree }
  claim is_well_formed(@tree) and misses_nothing(@tree)

pub spec fn Search.start(self) -> Desk { @tree.start }

pub fn Search.new(start: Desk) -> Search {
  claim result.start() == start

  var tree = Tree { start }
  tree.reach(start, none)
  Search { tree }
}

// Tries every move from each of up to `effort` more desks.
pub fn Search.advance(edit self, effort: Int) -> Progress {
  claim @start() == (old self).start()
  claim if result is :found(route) { is_shortest(@start(), route) }
  claim if result is :hopeless(lost) { lost.desk == @start() and is_lost(@start()) }

  for _ in 0..effort {
    proof frontier_bounds_routes(@tree)
    next = copy @tree.frontier.peek() else return :hopeless(LostDesk { desk: @tree.start })
    if @tree.nodes[next.node].desk.outcome() == :finished {
      proof heap_root_is_minimum(@tree.frontier.items(), is_more_promising)
      return :found(@tree.route_to(next.node))
    }

    @tree.expand_best()
  }

  :searching
}

// Whether the search has already gone far enough to show that no game ends within `moves` in all.
pub fn Search.rules_out(self, moves: Int) -> Bool {
  claim if result {
    every route: AnyRoute {
      if finishes(@start(), route.moves) { @start().moves + route.moves.size > moves }
    }
  }

  proof frontier_bounds_routes(@tree)
  best = @tree.frontier.peek() else return true
  best.total > moves
}

// Of two equally good candidates, the one that's further along is likelier to finish soon.
fn is_more_promising(a: Candidate, b: Candidate) -> Bool {
  (a.total, b.moves, b.node) < (b.total, a.moves, a.node)
}

fn Tree.expand_best(edit self) {
  proved require is_well_formed(self) and misses_nothing(self)
  proved require @frontier.peek() is some(best) and @nodes[best.node].desk.outcome() != :finished
  claim is_well_formed(self) and misses_nothing(self) and @start == old @start

  best = @frontier.pop(is_more_promising) else panic("nothing to expand")
  desk = copy @nodes[best.node].desk
  moves = possible_moves(desk)
  for i, move in moves {
    invariant is_well_formed(self) and @start == old @start and is_accounted_for(@nodes, @start)
    invariant best.node < @nodes.size and @nodes[best.node].desk == desk
    invariant every node in 0..@nodes.size { node == best.node or is_waiting_or_done(self, node) }
    invariant every done in 0..i { is_tried(@nodes, desk, moves[done]) }

    if made(desk, move) is some(next) { @reach(next, (best.node, move)) }
  }
}

fn Tree.reach(edit self, take desk: Desk, source: (Int, Move)?) {
  proved require is_well_formed(self)
  proved require is_traced(self, desk, source)
  claim is_well_formed(self) and is_accounted_for(@nodes, old desk)
  claim is_grown(old self, self)

  if desk.outcome() == :spoiled { return }
  (surface, sheets, things) = (desk.surface, desk.sheets, desk.things)
  position = Position { surface, sheets, things, moves_since_bite: desk.moves % moves_per_bite }
  if @fewest_moves.get(position) is some(moves) and moves <= desk.moves { return }
  @fewest_moves[position] = desk.moves
  total = desk.moves + fewest_moves_left(desk)
  @frontier.push(Candidate { total, moves: desk.moves, node: @nodes.size }, is_more_promising)
  @nodes.push(Node { desk, source })
}

fn Tree.route_to(self, last: Int) -> List<Move> {
  proved require is_well_formed(self)
  proved require 0 <= last < @nodes.size and @nodes[last].desk.outcome() == :finished
  claim finishes(@start, result) and @start.moves + result.size == @nodes[last].desk.moves

  var route = List<Move>(), node = last
  while @nodes[node].source is some((before, move)) {
    invariant 0 <= node < @nodes.size and finishes(@nodes[node].desk, route)
    invariant @nodes[node].desk.moves + route.size == @nodes[last].desk.moves

    route.insert(0, move)
    node = before
  }

  route
}

// One sheet stands for each bundle, since it makes no difference which of them is picked.
fn possible_moves(desk: Desk) -> List<Move> {
  claim every sheet in 0..desk.sheets.size {
    every direction: Direction {
      if desk.is_lowest_in_bundle(sheet) { result.has(Move { sheet, direction }) }
    }
  }

  var moves = List<Move>()
  for sheet in 0..desk.sheets.size {
    if not desk.is_lowest_in_bundle(sheet) { continue }
    for direction in Direction.all { moves.push(Move { sheet, direction }) }
  }

  moves
}
