// What can still be had from each position of a trail: a finish, or one that makes par.
import ./desk { Desk }
import ./route { AnyRoute, Move, finishes }
import ./trail { Trail }

part proofs/goal

pub type Goal = finish | finish_within(Int)

pub spec fn meets(desk: Desk, route: [Move], goal: Goal) -> Bool {
  finishes(desk, route) and if goal is :finish_within(par) { desk.moves + route.size <= par }
}

pub spec fn is_possible(trail: Trail, entry: Int, goal: Goal) -> Bool {
  0 <= entry <= trail.at
    and any route: AnyRoute { meets(trail.entries[entry].play.desk, route.moves, goal) }
}
