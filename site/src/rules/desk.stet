// A desk in the middle of a game, and the one way to change it, which is to slide a sheet.
import ./clutter { Thing, are_apart, shoved }
import ./grid { Area, Direction, Square }
import ./pile { Sheet, Topic, are_joined, bitten, slid }

pub const moves_per_bite = 3

// The parts of a desk that never move.
pub data Surface { width: Int, height: Int, jaws: Square }

pub fn Surface.area(self) -> Area {
  claim every square: Square {
    result.covers(square) == (0 <= square.x < @width and 0 <= square.y < @height)
  }

  Area { x: 0, y: 0, width: @width, height: @height }
}

// The stapler has a long arm, which reaches from the top edge to the jaws. Paper slides under it.
pub fn Surface.stapler(self) -> Area {
  claim every square: Square {
    result.covers(square) == (square.x == @jaws.x and 0 <= square.y <= @jaws.y)
  }

  Area { x: @jaws.x, y: 0, width: 1, height: @jaws.y + 1 }
}

// Why a move can't be made.
pub type Refusal = game_over | edge | mug_at_edge | against_stapler | against_paper

pub type Outcome = playing | spoiled | finished

pub type Desk {
  pub readonly surface: Surface,
  pub readonly sheets: List<Sheet>,
  pub readonly things: List<Thing>,
  pub readonly moves: Int,
}
  claim @moves >= 0
  // No sheet hangs over the edge.
  claim every sheet in @sheets { @surface.area().contains(sheet.area) }
  // Nothing stands on paper, on the stapler or on another thing, and no mug leaves the desk.
  claim every thing in @things { has_footing(@surface, @sheets, thing) }
  claim every b in 0..@things.size {
    every a in 0..b { @things[a].square != @things[b].square }
  }

spec fn has_footing(surface: Surface, sheets: [Sheet], thing: Thing) -> Bool {
  (thing.kind == :eraser or surface.area().covers(thing.square))
    and not surface.stapler().covers(thing.square)
    and every sheet in sheets { not sheet.area.covers(thing.square) }
}

// A desk of loose sheets, given from the bottom of the pile up. It's none if they don't fit.
pub fn Desk.lay_out(surface: Surface, papers: [(Topic, Area)], things: [Thing]) -> Desk? {
  claim if result is some(desk) {
    desk.moves == 0 and desk.sheets.size == papers.size and every i, sheet in desk.sheets {
      (sheet.topic, sheet.area) == papers[i] and sheet.bundle == i
    }
  }

  claim if result is some(desk) { desk.surface == surface and desk.things == things }

  // It's refused just if something is over the edge, or a thing has no square to itself.
  spec papers_fit = every paper in papers { surface.area().contains(paper.1) }
  spec things_fit = every i, thing in things {
    (thing.kind == :eraser or surface.area().covers(thing.square))
      and not surface.stapler().covers(thing.square)
      and (every paper in papers { not paper.1.covers(thing.square) })
      and every earlier in 0..i { things[earlier].square != thing.square }
  }

  claim (result is not none) == (papers_fit and things_fit)

  sheets =
    List.filled_by(papers.size, i => Sheet { topic: papers[i].0, area: papers[i].1, bundle: i })
  if not surface.holds(sheets) { return none }
  if clutter_refusal(surface, sheets, things) is not none or not are_apart(things) { return none }
  Desk { surface, sheets, things, moves: 0 }
}

fn Surface.holds(self, sheets: [Sheet]) -> Bool {
  sheets.all(sheet => @area().contains(sheet.area))
}

fn clutter_refusal(surface: Surface, sheets: [Sheet], things: [Thing]) -> Refusal? {
  for thing in things {
    if thing.kind == :mug and not surface.area().covers(thing.square) { return :mug_at_edge }
    if surface.stapler().covers(thing.square) { return :against_stapler }
    if sheets.any(sheet => sheet.area.covers(thing.square)) { return :against_paper }
  }

  none
}

pub fn Desk.moves_until_bite(self) -> Int {
  claim 1 <= result <= 3 and (@moves + result) % 3 == 0

  moves_per_bite - @moves % moves_per_bite
}

// The positions in the pile of the sheets that cover a square, from the bottom up.
pub fn Desk.layers_at(self, square: Square) -> List<Int> {
  claim every layer in result { 0 <= layer < @sheets.size }
  claim every i, sheet in @sheets { result.has(i) == sheet.area.covers(square) }
  claim every above in 0..result.size {
    every below in 0..above { result[below] < result[above] }
  }

  var layers = List<Int>()
  for i, sheet in @sheets {
    if sheet.area.covers(square) { layers.push(i) }
  }

  layers
}

pub fn Desk.outcome(self) -> Outcome {
  spec is_mixed = any a in @sheets {
    any b in @sheets { a.bundle == b.bundle and a.topic != b.topic }
  }

  spec is_gathered = every a in @sheets {
    every b in @sheets {
      if a.topic == b.topic and a.topic != :lunch { a.bundle == b.bundle }
    }
  }

  claim (result == :spoiled) == is_mixed
  claim (result == :finished) == (is_gathered and not is_mixed)

  if @sheets.any(sheet => @is_spoiled(sheet.bundle)) { return :spoiled }
  if @sheets.all(sheet => sheet.topic == :lunch or @is_gathered(sheet.topic)) { return :finished }
  :playing
}

// Whether a bundle has sheets from more than one set.
pub fn Desk.is_spoiled(self, bundle: Int) -> Bool {
  claim result == any a in @sheets {
    any b in @sheets {
      a.bundle == bundle and b.bundle == bundle and a.topic != b.topic
    }
  }

  first = @sheets.first_where(sheet => sheet.bundle == bundle) else return false
  @sheets.any(sheet => sheet.bundle == bundle and sheet.topic != first.topic)
}

// Whether all of a set's sheets are in one bundle.
pub fn Desk.is_gathered(self, topic: Topic) -> Bool {
  claim result == every a in @sheets {
    every b in @sheets {
      if a.topic == topic and b.topic == topic { a.bundle == b.bundle }
    }
  }

  first = @sheets.first_where(sheet => sheet.topic == topic) else return true
  @sheets.all(sheet => sheet.topic != topic or sheet.bundle == first.bundle)
}

pub fn Desk.is_lowest_in_bundle(self, sheet: Int) -> Bool {
  require 0 <= sheet < @sheets.size
  claim result == every below in 0..sheet { @sheets[below].bundle != @sheets[sheet].bundle }

  not @sheets[..sheet].any(below => below.bundle == @sheets[sheet].bundle)
}

// The sets on this desk that have to be assembled.
pub fn Desk.reports(self) -> List<Topic> {
  claim every topic: Topic {
    result.has(topic) == (topic != :lunch and any sheet in @sheets { sheet.topic == topic })
  }

  Topic.all.filter(topic => topic != :lunch and @sheets.any(sheet => sheet.topic == topic))
}

// How many bundles a set's sheets are spread over.
pub fn Desk.pieces(self, topic: Topic) -> Int {
  Set.of(@sheets.filter(sheet => sheet.topic == topic).map(sheet => sheet.bundle)).size
}

// Makes a move: slides the sheet at position `picked` in the pile, with all that's stapled to it.
// It fails with a Refusal if something is in the way, and then it isn't a move.
pub fn Desk.after(self, picked: Int, direction: Direction) -> Desk {
  require 0 <= picked < @sheets.size
  claim if succeeds { result.moves == @moves + 1 and result.surface == @surface }

  // The pile keeps its order. The picked bundle moves one square, and every other sheet stays.
  claim if succeeds {
    result.sheets.size == @sheets.size and every i, sheet in @sheets {
      area = if are_joined(@sheets, i, picked) { sheet.area.step(direction) } else { sheet.area }
      result.sheets[i].topic == sheet.topic and result.sheets[i].area == area
    }
  }

  // Every third move ends in a bite, which joins just the bundles that then cover the jaws.
  claim if succeeds {
    every a in 0..@sheets.size {
      every b in 0..@sheets.size {
        is_bitten =
          result.moves % 3 == 0 and is_caught(self, result, a) and is_caught(self, result, b)
        are_joined(result.sheets, a, b) == (are_joined(@sheets, a, b) or is_bitten)
      }
    }
  }

  // Staples are for good: no move parts two joined sheets, or changes how one lies on the other.
  claim if succeeds {
    every a in 0..@sheets.size {
      every b in 0..@sheets.size {
        if are_joined(@sheets, a, b) {
          are_joined(result.sheets, a, b) and offset(result, a, b) == offset(self, a, b)
        }
      }
    }
  }

  // Nobody loses a report between bites, or unless two different sets are in the jaws.
  claim if succeeds and result.outcome() == :spoiled {
    result.moves % 3 == 0 and any a in result.sheets {
      any b in result.sheets {
        a.topic != b.topic and a.area.covers(@surface.jaws) and b.area.covers(@surface.jaws)
      }
    }
  }

  // Only a bite ends a game.
  claim if succeeds and result.outcome() != :playing { result.moves % 3 == 0 }

  // A move is only refused for a reason.
  spec has_room = every sheet in @sheets {
    if sheet.bundle == @sheets[picked].bundle {
      @surface.area().contains(sheet.area.step(direction))
    }
  }

  spec pushed = shoved(@things, @sheets, @sheets[picked].bundle, direction)
  spec can_shove = every thing in pushed {
    has_footing(@surface, slid(@sheets, @sheets[picked].bundle, direction), thing)
  }

  claim succeeds == (@outcome() == :playing and has_room and can_shove)
  claim if succeeds { result.things == pushed }

  // The reason that's given is a true one.
  claim if fails why {
    match why {
      :game_over => @outcome() != :playing
      :edge => not has_room
      :mug_at_edge => any it in pushed { it.kind == :mug and not @surface.area().covers(it.square) }
      :against_stapler => any it in pushed { @surface.stapler().covers(it.square) }
      :against_paper => any it in pushed {
        any sheet in slid(@sheets, @sheets[picked].bundle, direction) {
          sheet.area.covers(it.square)
        }
      }
    }
  }

  if @outcome() != :playing { fail Refusal.game_over }
  moved = slid(@sheets, @sheets[picked].bundle, direction)
  if not @surface.holds(moved) { fail Refusal.edge }
  things = shoved(@things, @sheets, @sheets[picked].bundle, direction)
  if clutter_refusal(@surface, moved, things) is some(refusal) { fail refusal }
  sheets = if @moves_until_bite() == 1 { bitten(moved, @surface.jaws) } else { moved }
  Desk { surface: @surface, sheets, things, moves: @moves + 1 }
}

// Whether a sheet, or one that was stapled to it before a move, is in the jaws after that move.
spec fn is_caught(before: Desk, after: Desk, sheet: Int) -> Bool {
  any other in 0..before.sheets.size {
    are_joined(before.sheets, sheet, other) and after.sheets[other].area.covers(before.surface.jaws)
  }
}

spec fn offset(desk: Desk, a: Int, b: Int) -> (Int, Int) {
  (from, to) = (desk.sheets[a].area, desk.sheets[b].area)
  (to.x - from.x, to.y - from.y)
}
