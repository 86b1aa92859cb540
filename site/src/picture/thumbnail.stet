// A small, plain picture of a desk, measured in squares.
import ../rules/desk { Desk }

pub view Thumbnail(desk: Desk) {
  <svg viewBox="0 0 {desk.surface.width} {desk.surface.height}" aria-hidden="true">
    <rect class="leather" width={desk.surface.width} height={desk.surface.height} rx="0.3"/>
    for i, sheet in desk.sheets key i {
      <rect
        class="page topic-{sheet.topic.name}"
        x="{sheet.area.x}.1"
        y="{sheet.area.y}.1"
        width={F64(sheet.area.width) - 0.2}
        height={F64(sheet.area.height) - 0.2}
      />
    }
    for i, thing in desk.things key i {
      <circle class={thing.kind.name} cx="{thing.square.x}.5" cy="{thing.square.y}.5" r="0.3"/>
    }
    <path class="arm" d="M{desk.surface.jaws.x}.5 0.3 V{desk.surface.jaws.y}.5"/>
  </svg>
}
