// The whole picture: the desk, and everything on it.
import ../rules/desk { Surface }
import ../rules/play { Play }
import ../words { sheet_name }
import ./paper { Paper }
import ./scale { side_margin, top_margin, unit }
import ./stapler { Anvil, Stapler }
import ./things { Clutter }

pub view Board(play: Play) {
  live surface = play.desk.surface
  live width = @surface.width * unit + 2 * side_margin
  live height = @surface.height * unit + top_margin + side_margin

  <svg
    class="board"
    viewBox="{-side_margin} {-top_margin} {@width} {@height}"
    role="img"
    aria-label="The desk"
    style.--aspect={F64(@width) / F64(@height)}
  >
    <Desktop surface={@surface}/>
    <Anvil jaws={@surface.jaws}/>
    for i, sheet in play.desk.sheets key i {
      <Paper sheet={sheet} position={i} name={sheet_name(play.desk, i)}/>
    }
    for i, thing in play.desk.things key i {
      <Clutter thing={thing} has_fallen={not @surface.area().covers(thing.square)}/>
    }
    <Stapler jaws={@surface.jaws} moves_until_bite={play.desk.moves_until_bite()}/>
  </svg>
}

view Desktop(surface: Surface) {
  live width = surface.width * unit
  live height = surface.height * unit

  <rect class="underside" x="-20" y="-10" width={@width + 40} height={@height + 39} rx="18"/>
  <rect class="wood" x="-20" y="-20" width={@width + 40} height={@height + 40} rx="18"/>
  <rect class="leather" x="-3" y="-3" width={@width + 6} height={@height + 6} rx="6"/>
  for x in 1..surface.width { <path class="grid" d="M{x * unit} 0 V{@height}"/> }
  for y in 1..surface.height { <path class="grid" d="M0 {y * unit} H{@width}"/> }
}
