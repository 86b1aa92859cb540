// The stapler, seen from above. It's clamped to the back of the desk, and leans out over the jaws.
import ../rules/grid { Square }
import ./scale { center, top_margin, unit }

// The lower half, which the paper slides over.
pub view Anvil(jaws: Square) {
  live at = center(jaws)

  <g transform="translate({@at.0} 0)">
    <rect class="base" x="-30" y="-20" width="60" height={@at.1 + 58} rx="20"/>
    <rect class="steel" x="-22" y={@at.1 - 22} width="44" height="44" rx="10"/>
  </g>
}

// The head draws back as the count runs down, and lunges when it bites.
pub view Stapler(jaws: Square, moves_until_bite: Int, is_biting: Bool) {
  live at = center(jaws)

  <g
    class="stapler due-in-{moves_until_bite}"
    class.biting={is_biting}
    transform="translate({@at.0} {@at.1})"
  >
    <g class="jaws">
      <rect x="-44" y="-44" width="88" height="88" rx="14"/>
      <circle cx="38" cy="38" r="19"/>
      <text x="38" y="47">{moves_until_bite}</text>
    </g>
    <g class="reach">
      <rect class="shade" x="-9" y={-@at.1 - unit * 2} width="30" height={@at.1 + unit * 2 - 111}/>
      <rect class="shell" x="-15" y={-@at.1 - unit * 2} width="30" height={@at.1 + unit * 2}/>
      <path class="gleam" d="M-6 {-@at.1 - unit * 2} V-118"/>
      <Head/>
    </g>
    <g transform="translate(0 {-@at.1 - top_margin})">
      <rect class="steel" x="-46" y="21" width="92" height="16" rx="6"/>
      <rect class="hinge" x="-36" y="0" width="72" height="58" rx="14"/>
    </g>
  </g>
}

const skull =
  "M-15 -120 C-16 -85 -38 -75 -38 -35 V10 q0 9 9 9 h58 q9 0 9 -9 V-35 C38 -75 16 -85 15 -120 Z"

view Head() {
  <path class="shade" d={skull} transform="translate(6 9)"/>
  <g class="mouth">
    <rect class="throat" x="-31" y="-16" width="62" height="56" rx="7"/>
    <path class="fangs" d="M-22 4 h12 v18 l-6 12 l-6 -12 Z M10 4 h12 v18 l-6 12 l-6 -12 Z"/>
  </g>
  <path class="shell" d={skull}/>
  <path class="gleam" d="M-6 -118 C-7 -80 -27 -70 -30 -38"/>
  <rect class="steel" x="-9" y="-66" width="18" height="26" rx="4"/>
  for x in [-17, 17] {
    <g transform="translate({x} -9)">
      <circle class="eye" r="13"/>
      <circle class="pupil" cy="4" r="5.5"/>
      <path class="lid" d="M-14.5 0 v-18 h29 v18 Z"/>
      <path class="lash" d="M-13 0 h26"/>
    </g>
  }
}
