// The rubber stamp that comes down on a desk when its game is over.
import ../rules/desk { Outcome, Surface }
import ./scale { unit }

pub view Stamp(outcome: Outcome, surface: Surface) {
  <g transform="translate({surface.width * unit / 2} {surface.height * unit - 92})">
    <g class="stamp {outcome.name}">
      <rect class="ground" x="-175" y="-50" width="350" height="100" rx="12"/>
      <rect class="border" x="-165" y="-40" width="330" height="80" rx="7"/>
      <text y="20">
        if outcome == :spoiled { "SPOILED" } else { "FILED" }
      </text>
    </g>
  </g>
}
