// A game in progress: the desk, and what its bites have left to show or tell.
import ./desk { Desk }
import ./grid { Direction }
import ./pile { are_joined }

// A staple shows on the top sheet that it went through, `dx` and `dy` squares from its corner.
pub data Staple { key move: Int, sheet: Int, dx: Int, dy: Int }

pub type Bite = empty | one_sheet | joined_again | joined

// `bite` is none unless the latest move ended in one.
pub type Play {
  pub readonly desk: Desk,
  pub readonly staples: List<Staple> = [],
  pub readonly bite: Bite? = none,
}

pub fn Play.new(desk: Desk) -> Play { Play { desk } }

// Makes a move, or fails with the desk's Refusal.
pub fn Play.after(self, held: Int, direction: Direction) -> Play {
  require 0 <= held < @desk.sheets.size
  claim if succeeds { result.desk == @desk.after(held, direction) }

  desk = @desk.after(held, direction)
  if @desk.moves_until_bite() > 1 { return Play { desk, staples: @staples } }
  layers = desk.layers_at(desk.surface.jaws)
  top = layers.last() else return Play { desk, staples: @staples, bite: :empty }
  bite: Bite = if layers.size == 1 {
    :one_sheet
  } else if layers.all(layer => are_joined(@desk.sheets, layer, top)) {
    :joined_again
  } else {
    :joined
  }

  Play { desk, staples: @staples + [staple_in(desk, top)], bite }
}

fn staple_in(desk: Desk, sheet: Int) -> Staple {
  (jaws, area) = (desk.surface.jaws, desk.sheets[sheet].area)
  Staple { move: desk.moves, sheet, dx: jaws.x - area.x, dy: jaws.y - area.y }
}
