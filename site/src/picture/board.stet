// The whole picture: the desk, and everything on it.
import ../rules/desk { Desk, Surface }
import ../rules/grid { Area, Direction }
import ../rules/play { Play }
import ../words { describe, sheet_name }
import ./outline { outline }
import ./paper { HiddenEdge, Paper }
import ./scale { picture_height, picture_width, side_margin, top_margin, unit }
import ./stamp { Stamp }
import ./stapler { Anvil, Stapler }
import ./things { Clutter }

pub view Board(play: Play, picked: Int, hint: Direction?, is_biting: Bool, ...svg) {
  live surface = play.desk.surface

  <svg
    class="board"
    viewBox="{-side_margin} {-top_margin} {picture_width(@surface)} {picture_height(@surface)}"
    role="img"
    aria-label={describe(play.desk)}
    ...
  >
    <Desktop surface={@surface}/>
    <Anvil jaws={@surface.jaws}/>
    for i, sheet in play.desk.sheets key i {
      <Paper
        sheet={sheet}
        position={i}
        name={sheet_name(play.desk, i)}
        staples={play.staples.filter(staple => staple.sheet == i)}
      />
    }
    for i, sheet in play.desk.sheets key i { <HiddenEdge sheet={sheet} position={i}/> }
    if play.desk.outcome() == :playing {
      <Highlight key={picked} desk={play.desk} picked={picked}/>
    }
    for i, thing in play.desk.things key i {
      <Clutter thing={thing} has_fallen={not @surface.area().covers(thing.square)}/>
    }
    <Stapler desk={play.desk} is_biting={is_biting}/>
    if hint is some(direction) {
      <Arrow area={play.desk.sheets[picked].area} direction={direction}/>
    }
    if play.desk.outcome() != :playing {
      <Stamp outcome={play.desk.outcome()} surface={@surface}/>
    }
  </svg>
}

view Desktop(surface: Surface) {
  live width = surface.width * unit
  live height = surface.height * unit

  <rect class="underside" x="-20" y="-10" width={@width + 40} height={@height + 39} rx="18"/>
  <rect class="wood" x="-20" y="-20" width={@width + 40} height={@height + 40} rx="18"/>
  <rect class="leather" x="-3" y="-3" width={@width + 6} height={@height + 6} rx="6"/>
  for x in 1..surface.width { <path class="grid" d="M{x * unit} 0 V{@height}"/> }
  for y in 1..surface.height { <path class="grid" d="M0 {y * unit} H{@width}"/> }
}

view Highlight(desk: Desk, picked: Int) {
  live area = desk.sheets[picked].area
  live path = outline(desk, picked)

  <g class="highlight" style.translate="{@area.x * unit}px {@area.y * unit}px">
    <path class="halo" d={@path}/>
    <path class="line" d={@path}/>
  </g>
}

// A hint, which stands on the side of the sheet that should lead.
view Arrow(area: Area, direction: Direction) {
  live x = area.x * unit + (1 + direction.dx) * area.width * unit / 2
  live y = area.y * unit + (1 + direction.dy) * area.height * unit / 2

  <g transform="translate({@x} {@y})">
    <g class="arrow {direction.name}"><path d="M0 -44 L32 -6 H13 V28 H-13 V-6 H-32 Z"/></g>
  </g>
}
