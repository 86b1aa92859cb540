// The rubber stamp that comes down on a desk when its game is over, and then gets out of the way.
import ../rules/desk { Outcome, Surface }
import ./scale { unit }

pub view Stamp(outcome: Outcome, surface: Surface) {
  // It ends up above the desk, in the corner that's further from the stapler.
  live corner = if 2 * surface.jaws.x < surface.width { surface.width * unit - 80 } else { 80 }

  <g transform="translate({@corner} -33)">
    <g
      class="stamp {outcome.name}"
      style.--lands-x="{surface.width * unit / 2 - @corner}px"
      style.--lands-y="{surface.height * unit - 59}px"
    >
      <rect class="ground" x="-175" y="-50" width="350" height="100" rx="12"/>
      <rect class="border" x="-165" y="-40" width="330" height="80" rx="7"/>
      <text y="20">
        if outcome == :spoiled { "SPOILED" } else { "FILED" }
      </text>
    </g>
  </g>
}
