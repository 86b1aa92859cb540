// One sheet of paper, with what's printed on it.
import ../rules/pile { Sheet }
import ../rules/play { Staple }
import ./scale { unit }

// Each sheet stops a little short of its squares, and by a different amount from its neighbors in
// the pile, so that edges which line up can still be told apart.
fn inset(position: Int) -> Int { 3 + position % 4 * 3 }

pub view Paper(sheet: Sheet, position: Int, name: Str, staples: [Staple]) {
  live edge = inset(position)
  live width = sheet.area.width * unit - 2 * @edge
  live height = sheet.area.height * unit - 2 * @edge

  <g
    class="sheet topic-{sheet.topic.name}"
    style.translate="{sheet.area.x * unit}px {sheet.area.y * unit}px"
  >
    <g transform="translate({@edge} {@edge})">
      <rect class="shadow" x="1" y="4" width={@width + 2} height={@height + 1} rx="6"/>
      <rect class="page" width={@width} height={@height} rx="4"/>
      match sheet.topic {
        :budget => <BarChart width={@width} height={@height}/>
        :minutes => <Handwriting width={@width} height={@height}/>
        :pitch => <Growth width={@width} height={@height}/>
        :lunch => <Specials width={@width} height={@height}/>
      }
      <text class="title" x="16" y="36">{name}</text>
    </g>
    for staple in staples { <Wire staple={staple}/> }
  </g>
}

// Drawn over the whole pile, this shows where a sheet goes on underneath the others.
pub view HiddenEdge(sheet: Sheet, position: Int) {
  live edge = inset(position)

  <rect
    class="hidden-edge topic-{sheet.topic.name}"
    style.translate="{sheet.area.x * unit}px {sheet.area.y * unit}px"
    x={@edge}
    y={@edge}
    width={sheet.area.width * unit - 2 * @edge}
    height={sheet.area.height * unit - 2 * @edge}
    rx="4"
  />
}

// Each staple lands a little differently, so that several in one square all show.
view Wire(staple: Staple) {
  live x = staple.dx * unit + unit / 2
  live y = staple.dy * unit + unit / 2 + staple.move % 5 * 6 - 14

  <g class="staple" transform="translate({@x} {@y}) rotate({staple.move * 11 % 50 - 45})">
    <StapleShape is_joining={staple.is_joining}/>
  </g>
}

// A staple with only one sheet to hold has crumpled.
pub view StapleShape(is_joining: Bool) {
  if is_joining {
    <g class="joining"><path class="dent" d="M-22 1 h44"/><path class="wire" d="M-21 0 h42"/></g>
  } else {
    <path class="crumpled" d="M-20 9 l8 -19 l8 19 l8 -19 l8 19 l8 -19"/>
  }
}

view BarChart(width: Int, height: Int) {
  live bars = (width - 24) / 34

  for y in 58..height - 16 by 22 { <path class="rule" d="M14 {y} H{width - 14}"/> }
  for bar in 0..@bars {
    tall = (height - 84) * (10 - bar * 7 / @bars - bar % 2 * 2) / 10
    <rect class="tint" x={18 + bar * 34} y={height - 16 - tall} width="24" height={tall} rx="2"/>
  }
}

view Handwriting(width: Int, height: Int) {
  <path class="margin" d="M30 48 V{height}"/>
  for y in 76..height - 8 by 28 {
    loops = (width - 56) / 16 - y % 5
    <path class="rule" d="M0 {y} H{width}"/>
    <path class="scribble" d="M40 {y - 8} q4 -9 8 0{" t8 0 t8 0".repeat(loops - 1)}"/>
  }
}

view Growth(width: Int, height: Int) {
  live floor = height - 20
  live curve = "M20 {@floor - 10} Q{width * 3 / 4} {@floor - 10} {width - 24} 62"

  <path class="tint" d="{@curve} V{@floor} H20 Z"/>
  <path class="trend" d="{@curve} m-15 12 l15 -12 l7 18"/>
  <circle class="tint" cx="46" cy="84" r="25"/>
  <path class="slice" d="M46 84 v-25 a25 25 0 0 1 24 32 Z"/>
}

view Specials(width: Int, height: Int) {
  <rect class="gingham" x="5" y="5" width={width - 10} height={height - 10}/>
  for y in 66..height - 104 by 26 {
    <path class="dish" d="M22 {y} h{40 + y % 7 * 6} M{width - 40} {y} h18"/>
  }
  <g transform="translate({width / 2} {height - 62}) rotate(-20)">
    <path class="cheese" d="M-32 -28 Q0 -44 32 -28 L0 42 Z"/>
    <path class="crust" d="M-32 -28 Q0 -44 32 -28"/>
    for i, spot in [(-11, -15), (11, -11), (-1, 9)] key i {
      <circle class="slice" cx={spot.0} cy={spot.1} r="6.5"/>
    }
  </g>
}
