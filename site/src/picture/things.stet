// A mug or an eraser, seen from above.
import ../rules/clutter { Thing }
import ./scale { center }

pub view Clutter(thing: Thing, has_fallen: Bool) {
  live at = center(thing.square)

  <g class="thing {thing.kind.name}" style.translate="{@at.0}px {@at.1}px">
    <g class="body" class.fallen={has_fallen}>
      match thing.kind {
        :mug => <Mug/>
        :eraser => <Eraser/>
      }
    </g>
  </g>
}

view Mug() {
  <circle cx="-1" cy="4" r="37" fill="#06150f" opacity="0.4"/>
  <rect x="22" y="-9" width="29" height="16" rx="8" fill="#dcd6c8" transform="rotate(38)"/>
  <circle cx="-4" cy="-3" r="36" fill="#f7f3ea"/>
  <circle cx="-4" cy="-3" r="29" fill="#d5cdbc"/>
  <circle cx="-3" cy="-1" r="26" fill="#54321d"/>
  <path
    d="M-20 -7 a18 18 0 0 1 13 -12"
    fill="none"
    stroke="#b98a5e"
    stroke-width="4"
    stroke-linecap="round"
  />
}

view Eraser() {
  <g transform="rotate(-28)">
    <rect x="-39" y="-17" width="78" height="46" rx="8" fill="#06150f" opacity="0.4"/>
    <rect x="-39" y="-23" width="78" height="46" rx="8" fill="#f29aa3"/>
    <path d="M10 -23 h21 a8 8 0 0 1 8 8 v30 a8 8 0 0 1 -8 8 h-21 Z" fill="#6f9fd8"/>
    <path d="M-28 -7 h28 M-28 6 h19" stroke="#c4636f" stroke-width="4" stroke-linecap="round"/>
  </g>
}
