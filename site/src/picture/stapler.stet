// The stapler, seen from above. It's clamped to the back of the desk, and leans out over the jaws.
import ../rules/desk { Desk }
import ../rules/grid { Square }
import ./scale { center, top_margin, unit }

// The lower half, which the paper slides over.
pub view Anvil(jaws: Square) {
  live at = center(jaws)

  <g transform="translate({@at.0} 0)">
    <rect class="base" x="-30" y="-20" width="60" height={@at.1 + 58} rx="20"/>
    <rect class="steel" x="-22" y={@at.1 - 22} width="44" height="44" rx="10"/>
  </g>
}

// The head draws back as the count runs down, and lunges when it bites.
pub view Stapler(desk: Desk, is_biting: Bool) {
  live at = center(desk.surface.jaws)

  <g
    class="stapler due-in-{desk.moves_until_bite()} {desk.outcome().name}"
    class.biting={is_biting}
    transform="translate({@at.0} {@at.1})"
  >
    <g class="jaws">
      <rect x="-44" y="-44" width="88" height="88" rx="14"/>
      if desk.outcome() == :playing {
        <circle cx="38" cy="38" r="19"/>
        <text x="38" y="47">{desk.moves_until_bite()}</text>
      }
    </g>
    // The arm goes back into the hinge as it rises, so none of it shows behind the hinge.
    <clipPath id="in-front-of-hinge">
      <rect x={-unit} y={-@at.1 - 30} width={2 * unit} height={@at.1 + 2 * unit}/>
    </clipPath>
    <g clip-path="url(#in-front-of-hinge)"><g class="reach"><Arm/></g></g>
    if desk.outcome() == :finished { <text class="snore" x="42" y="-92">"z Z"</text> }
    <g transform="translate(0 {-@at.1 - top_margin})"><Hinge/></g>
  </g>
}

view Hinge() {
  <rect class="steel" x="-47" y="24" width="94" height="14" rx="5"/>
  <rect class="base" x="-39" y="2" width="78" height="54" rx="12"/>
  <path class="shell" d="M-27 58 V22 q0 -12 12 -12 h30 q12 0 12 12 V58 Z"/>
  <path class="gleam" d="M-18 50 V24"/>
}

const cap = "M-22 -300 L-35 -20 V2 q0 17 17 17 h36 q17 0 17 -17 V-20 L22 -300 Z"

view Arm() {
  <path class="shade" d={cap} transform="translate(10 9)"/>
  <g class="mouth">
    <path class="steel" d="M-26 -310 L-38 -20 V34 q0 8 8 8 h60 q8 0 8 -8 V-20 L26 -310 Z"/>
    <rect class="throat" x="-31" y="-16" width="62" height="52" rx="4"/>
    <path class="fangs" d="M-22 4 h11 v17 l-5.5 12 l-5.5 -12 Z M11 4 h11 v17 l-5.5 12 l-5.5 -12 Z"/>
  </g>
  <path class="shell" d={cap}/>
  <path class="gleam" d="M-15 -300 L-26 -42"/>
  <text class="maker" transform="translate(7 -54) rotate(-90)">"Ho-Hum 3"</text>
  for x in [-16, 16] { <g transform="translate({x} -9)"><Eye/></g> }
}

view Eye() {
  <circle class="eye" r="13"/>
  <circle class="pupil" cy="4" r="5.5"/>
  <path class="lid" d="M-14 0 v-27 h28 v27 Z"/>
  <path class="lash" d="M-13 0 h26"/>
}
