part of solver

// Why the search misses nothing. Every node is waiting in the frontier or has had all its moves
// tried. So any route can be followed through tried nodes to a waiting one, whose total is no more
// than that route takes, because the guess is low.

spec fn are_alike(a: Desk, b: Desk) -> Bool {
  a.surface == b.surface
    and a.sheets == b.sheets
    and a.things == b.things
    and a.moves % 3 == b.moves % 3
}

spec fn is_at(desk: Desk, position: Position) -> Bool {
  desk.surface == position.surface
    and desk.sheets == position.sheets
    and desk.things == position.things
    and desk.moves % 3 == position.moves_since_bite
}

// Whether `source` truly says where a desk came from.
spec fn is_traced(tree: Tree, desk: Desk, source: (Int, Move)?) -> Bool {
  (before, move) = source else return desk == tree.start
  0 <= before < tree.nodes.size and made(tree.nodes[before].desk, move) == desk
}

spec fn total_for(desk: Desk) -> Int {
  desk.moves + guess(desk.sheets, desk.surface.jaws, desk.moves % 3)
}

spec fn is_well_formed(tree: Tree) -> Bool {
  (nodes, candidates) = (tree.nodes, tree.frontier.items())
  is_heap(candidates, is_more_promising)
    and (every node in nodes { is_traced(tree, node.desk, node.source) })
    and (every it in candidates {
      0 <= it.node < nodes.size and it.total == total_for(nodes[it.node].desk)
    })
    and every position, moves in tree.fewest_moves {
      any node in nodes { is_at(node.desk, position) and node.desk.moves == moves }
    }
}

// Whether a desk is spoiled, or its position has been reached at least as soon.
spec fn is_accounted_for(nodes: [Node], desk: Desk) -> Bool {
  desk.outcome() == :spoiled
    or any node in nodes { are_alike(node.desk, desk) and node.desk.moves <= desk.moves }
}

spec fn is_tried(nodes: [Node], desk: Desk, move: Move) -> Bool {
  made(desk, move) returns _ and if made(desk, move) is some(next) { is_accounted_for(nodes, next) }
}

spec fn is_done(nodes: [Node], desk: Desk) -> Bool {
  desk.outcome() != :finished and every sheet in 0..desk.sheets.size {
    every direction: Direction {
      if desk.is_lowest_in_bundle(sheet) { is_tried(nodes, desk, Move { sheet, direction }) }
    }
  }
}

spec fn is_waiting(tree: Tree, node: Int) -> Bool {
  any candidate in tree.frontier.items() { candidate.node == node }
}

spec fn is_waiting_or_done(tree: Tree, node: Int) -> Bool {
  require 0 <= node < tree.nodes.size

  is_waiting(tree, node) or is_done(tree.nodes, tree.nodes[node].desk)
}

spec fn misses_nothing(tree: Tree) -> Bool {
  is_accounted_for(tree.nodes, tree.start)
    and every node in 0..tree.nodes.size { is_waiting_or_done(tree, node) }
}

// Whether a tree has only gained nodes, all of which are waiting.
spec fn is_grown(before: Tree, after: Tree) -> Bool {
  after.start == before.start
    and before.nodes.size <= after.nodes.size
    and (every i in 0..before.nodes.size { after.nodes[i] == before.nodes[i] })
    and every i in 0..after.nodes.size {
      if i >= before.nodes.size or is_waiting(before, i) { is_waiting(after, i) }
    }
}

proof fn alike_desks_move_alike(a: Desk, b: Desk, a_move: Move, b_move: Move, a_next: Desk) {
  require are_alike(a, b) and made(a, a_move) == a_next and made(b, b_move) returns _
  require 0 <= a_move.sheet < a.sheets.size and 0 <= b_move.sheet < a.sheets.size
  require a.sheets[a_move.sheet].bundle == a.sheets[b_move.sheet].bundle
  require a_move.direction == b_move.direction
  claim made(b, b_move) is some(b_next)
    and are_alike(b_next, a_next)
    and b_next.moves == b.moves + 1

  prove a.outcome() == b.outcome()
}

proof fn route_meets_frontier(tree: Tree, desk: Desk, route: [Move]) {
  require is_well_formed(tree) and misses_nothing(tree) and is_accounted_for(tree.nodes, desk)
  require finishes(desk, route)
  claim any candidate in tree.frontier.items() { candidate.total <= desk.moves + route.size }
  decreases route.size

  node = tree.nodes.find_where(it => are_alike(it.desk, desk) and it.desk.moves <= desk.moves)
    else return
  twin = tree.nodes[node].desk
  if is_waiting(tree, node) {
    guess_is_low(desk, route)
    prove total_for(twin) <= desk.moves + route.size
    return
  }

  prove is_done(tree.nodes, twin) and twin.outcome() == desk.outcome()
  move = route[0]
  next = made(desk, move) else return
  sheet = desk.sheets.find_where(it => it.bundle == desk.sheets[move.sheet].bundle) else return
  twin_move = Move { sheet, direction: move.direction }
  prove is_tried(tree.nodes, twin, twin_move)
  alike_desks_move_alike(desk, twin, move, twin_move, next)
  prove is_accounted_for(tree.nodes, next)
  route_meets_frontier(tree, next, route[1..])
}

proof fn frontier_bounds_routes(tree: Tree) {
  require is_well_formed(tree) and misses_nothing(tree)
  claim every route: List<Move> {
    if finishes(tree.start, route) {
      any candidate in tree.frontier.items() { candidate.total <= tree.start.moves + route.size }
    }
  } by {
    route_meets_frontier(tree, tree.start, route)
  }

  claim every route: AnyRoute {
    if finishes(tree.start, route.moves) {
      any it in tree.frontier.items() { it.total <= tree.start.moves + route.moves.size }
    }
  } by {
    route_meets_frontier(tree, tree.start, route.moves)
  }
}
