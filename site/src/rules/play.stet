// A game in progress: the desk, and what its bites have left to show or tell.
import ./desk { Desk }
import ./grid { Direction }
import ./pile { are_joined }

// A staple shows on the top sheet that it went through, `dx` and `dy` squares from its corner.
// It's a joining one if it went through any other sheet too.
pub data Staple { key move: Int, sheet: Int, dx: Int, dy: Int, is_joining: Bool }

pub type Bite = empty | one_sheet | joined_again | joined

// `bite` is none unless the latest move ended in one.
pub type Play {
  pub readonly desk: Desk,
  pub readonly staples: List<Staple> = [],
  pub readonly bite: Bite? = none,
}

pub fn Play.new(desk: Desk) -> Play {
  claim result.desk == desk and result.staples.is_empty() and result.bite is none

  Play { desk }
}

// Makes a move, or fails with the desk's Refusal.
pub fn Play.after(self, picked: Int, direction: Direction) -> Play {
  require 0 <= picked < @desk.sheets.size
  claim if succeeds { result.desk == @desk.after(picked, direction) }
  claim if fails why { @desk.after(picked, direction) fails why }

  // A bite is told as it happened.
  claim if succeeds { (result.bite is not none) == (result.desk.moves % 3 == 0) }
  claim if succeeds and result.bite is some(bite) {
    (bite == :empty) == every i in 0..@desk.sheets.size { not is_in_jaws(result.desk, i) }
  }

  claim if succeeds and result.bite is some(bite) {
    (bite == :joined) == any a in 0..@desk.sheets.size {
      any b in 0..@desk.sheets.size {
        is_in_jaws(result.desk, a)
          and is_in_jaws(result.desk, b)
          and not are_joined(@desk.sheets, a, b)
      }
    }
  }

  // A bite that catches paper adds one staple, and the earlier ones stay where they are.
  claim if succeeds {
    if result.bite is none or result.bite == :empty {
      result.staples == @staples
    } else {
      result.staples.last() is some(added)
        and result.staples == @staples + [added]
        and is_fresh(result.desk, added)
    }
  }

  // A staple that tied two sheets together never passes for a harmless one, and a sheet that's left
  // loose never gets one that looks as if it had.
  claim if succeeds and result.bite == :joined {
    result.staples.last() is some(added) and added.is_joining
  }

  claim if succeeds
      and result.staples.size > @staples.size
      and result.staples.last() is some(added) {
    not added.is_joining or any other in 0..@desk.sheets.size {
      other != added.sheet and are_joined(result.desk.sheets, other, added.sheet)
    }
  }

  desk = @desk.after(picked, direction)
  if @desk.moves_until_bite() > 1 { return Play { desk, staples: @staples } }
  layers = desk.layers_at(desk.surface.jaws)
  prove every i in 0..desk.sheets.size { layers.has(i) == is_in_jaws(desk, i) }
  top = layers.last() else return Play { desk, staples: @staples, bite: :empty }
  prove is_in_jaws(desk, top) and every layer in layers { layer <= top }
  prove if layers.size > 1 { layers[0] < top and is_in_jaws(desk, layers[0]) }
  bite: Bite = if layers.size == 1 {
    :one_sheet
  } else if layers.all(layer => are_joined(@desk.sheets, layer, top)) {
    :joined_again
  } else {
    :joined
  }

  Play { desk, staples: @staples + [staple_in(desk, top, layers.size > 1)], bite }
}

spec fn is_in_jaws(desk: Desk, sheet: Int) -> Bool {
  0 <= sheet < desk.sheets.size and desk.sheets[sheet].area.covers(desk.surface.jaws)
}

// Whether a staple is right in the jaws, on the top sheet there, and joining just if it has another
// sheet under it.
spec fn is_fresh(desk: Desk, staple: Staple) -> Bool {
  if not is_in_jaws(desk, staple.sheet) { return false }
  (jaws, area) = (desk.surface.jaws, desk.sheets[staple.sheet].area)
  staple.move == desk.moves
    and area.x + staple.dx == jaws.x
    and area.y + staple.dy == jaws.y
    and every above in staple.sheet + 1..desk.sheets.size { not is_in_jaws(desk, above) }
    and staple.is_joining == any below in 0..staple.sheet { is_in_jaws(desk, below) }
}

fn staple_in(desk: Desk, sheet: Int, is_joining: Bool) -> Staple {
  (jaws, area) = (desk.surface.jaws, desk.sheets[sheet].area)
  Staple { move: desk.moves, sheet, dx: jaws.x - area.x, dy: jaws.y - area.y, is_joining }
}
