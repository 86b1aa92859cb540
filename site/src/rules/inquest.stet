// Works out which moves of a game lost par and the desk, by asking the solver about its positions.
import ./goal { Goal, is_possible, lost_stays_lost }
import ./solver { Search }
import ./trail { Trail }

// What became of par, or of the desk. `lost_by` has the index in the trail of the move to blame.
pub type Fate = kept | lost_by(Int) | lost_somewhere | unknown

// Where "Go back" leads.
pub type WayBack = needless | entry(Int) | restart_desk

pub data Verdict { par: Fate, desk: Fate, way_back: WayBack }

// Whether a goal can be had from a position.
type Finding = untried | possible | impossible | in_doubt

// The search that's under way, and how many more positions it may try.
data Probe { entry: Int, is_for_par: Bool, search: Search, positions_left: Int }

// Like a search, this can be put down and taken up again. The two lists have a finding for each
// entry of the trail, up to the present one.
pub type Inquest {
  pub readonly trail: Trail,
  pub readonly par: Int,
  max_positions: Int,
  for_par: List<Finding>,
  for_desk: List<Finding>,
  probe: Probe? = none,
}
  claim are_true(@for_par, @trail, :finish_within(@par)) and are_true(@for_desk, @trail, :finish)
  claim if @probe is some(probe) {
    0 <= probe.entry <= @trail.at and probe.search.start() == @trail.entries[probe.entry].play.desk
  }

spec fn are_true(findings: [Finding], trail: Trail, goal: Goal) -> Bool {
  findings.size == trail.at + 1 and every i, finding in findings {
    (if finding == :possible { is_possible(trail, i, goal) })
      and if finding == :impossible { not is_possible(trail, i, goal) }
  }
}

// What's said to be lost by a move could be had at every position before it, and at none since.
spec fn is_fair(fate: Fate, trail: Trail, goal: Goal) -> Bool {
  match fate {
    :kept => is_possible(trail, trail.at, goal)
    :lost_by(move) => 0 < move <= trail.at
      and every entry in 0..=trail.at { is_possible(trail, entry, goal) == (entry < move) }
    :lost_somewhere => not is_possible(trail, trail.at, goal)
    :unknown => true
  }
}

// Each search gives up once it has tried `max_positions`.
pub fn Inquest.new(trail: Trail, par: Int, max_positions: Int) -> Inquest {
  claim result.trail == trail and result.par == par

  untried = List.filled(trail.at + 1, Finding.untried)
  Inquest { trail, par, max_positions, for_par: untried, for_desk: untried }
}

// Tries up to `effort` more positions, and returns none while there's more to do.
pub fn Inquest.advance(edit self, effort: Int) -> Verdict? {
  claim @trail == old @trail and @par == old @par

  // The wrong move is never blamed.
  claim if result is some(verdict) {
    is_fair(verdict.par, @trail, :finish_within(@par)) and is_fair(verdict.desk, @trail, :finish)
  }

  // "Go back" never leads to a position that's lost.
  claim if result is some(verdict) and verdict.way_back is :entry(entry) {
    is_possible(@trail, entry, :finish)
  }

  // It's offered unless par can still be made, and leads to just before the move that matters.
  claim if result is some(verdict) {
    (verdict.way_back == :needless) == (verdict.par == :kept)
      and (if verdict.desk is :lost_by(move) { verdict.way_back == :entry(move - 1) })
      and if verdict.desk == :kept and verdict.par is :lost_by(move) {
        verdict.way_back == :entry(move - 1)
      }
  }

  proof lost_stays_lost(@trail, :finish_within(@par))
  proof lost_stays_lost(@trail, :finish)
  var probe = @probe.take() else @next_probe() else return @verdict()
  (entry, moves) = (probe.entry, @trail.entries[probe.entry].play.desk.moves)
  probe.positions_left -= effort
  match probe.search.advance(effort) {
    :found(route) => {
      @for_par[entry] = if moves + route.size <= @par { :possible } else { :impossible }
      @for_desk[entry] = :possible
    }
    :hopeless(_) => {
      @for_par[entry] = :impossible
      @for_desk[entry] = :impossible
    }
    :searching => {
      // Ruling out par takes far less than finding a longer finish, or that there's none.
      if probe.search.rules_out(@par) {
        @for_par[entry] = :impossible
        if probe.is_for_par { return none }
      }

      if probe.positions_left > 0 {
        @probe = probe
      } else {
        if @for_par[entry] == :untried { @for_par[entry] = :in_doubt }
        @for_desk[entry] = :in_doubt
      }
    }
  }

  none
}

fn Inquest.next_probe(self) -> Probe? {
  for_par = next_to_try(@for_par)
  entry = try (for_par else next_to_try(@for_desk) else @last_resort())
  search = Search(@trail.entries[entry].play.desk)
  Probe { entry, is_for_par: for_par is not none, search, positions_left: @max_positions }
}

// What's lost stays lost. So this begins at the present, and if that's lost, halves the untried
// moves before the first that's known to be. It goes later after a search that gave up, since
// there's less to search from a later position.
fn next_to_try(findings: [Finding]) -> Int? {
  claim if result is some(entry) { 0 <= entry < findings.size and findings[entry] == :untried }

  if findings.last() == :untried { return findings.size - 1 }
  lost = try findings.find(:impossible)
  tried = findings[..lost].find_last_where(finding => finding != :untried) else -1
  if tried + 1 < lost { (tried + lost) / 2 } else { none }
}

// The oldest entry, if "Go back" has nowhere to lead yet.
fn Inquest.last_resort(self) -> Int? {
  needs_way_back = fate_of(@for_par) != :kept and not @for_desk[..@trail.at].has(:possible)
  if needs_way_back and @for_desk[0] == :untried { 0 } else { none }
}

fn fate_of(findings: [Finding]) -> Fate {
  if findings.last() == :possible { return :kept }
  lost = findings.find(:impossible) else return :unknown
  if lost > 0 and findings[lost - 1] == :possible { :lost_by(lost) } else { :lost_somewhere }
}

fn Inquest.verdict(self) -> Verdict {
  (par, desk) = (fate_of(@for_par), fate_of(@for_desk))
  if par == :kept { return Verdict { par, desk, way_back: :needless } }
  entry: Int? = match (par, desk) {
    (_, :lost_by(move)) | (:lost_by(move), :kept) => move - 1
    (_, :kept) => @for_desk.find(:possible)  // The earliest is the nearest to par.
    else => @for_desk.find_last_where(finding => finding == :possible)
  }

  Verdict { par, desk, way_back: entry.map(it => WayBack.entry(it)) else :restart_desk }
}
