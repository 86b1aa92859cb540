// The pile as a list, from the top down, so that even a buried sheet can be picked.
import icons { Icon }
import ../game
import ../rules/desk { Desk }
import ../rules/pile { are_joined }
import ../words { sheet_name }

pub view Layers() {
  <section class="layers">
    <h3 id="pile">"The pile, from the top"</h3>
    <ol aria-labelledby="pile">
      for depth in 0..game.desk.sheets.size {
        <li><Layer desk={game.desk} position={game.desk.sheets.size - 1 - depth}/></li>
      }
    </ol>
  </section>
}

view Layer(desk: Desk, position: Int) {
  live sheet = desk.sheets[position]
  live is_stapled = desk.sheets.count(other => other.bundle == @sheet.bundle) > 1

  <button
    class="plain topic-{@sheet.topic.name}"
    aria-pressed={are_joined(desk.sheets, position, game.picked)}
    on.click={game.pick(position, :by_name)}
  >
    <span class="name">{sheet_name(desk, position)}</span>
    if @is_stapled {
      <span class="note"><Icon name={icons.link}/><span class="long">" stapled"</span></span>
    }
    if @sheet.area.covers(desk.surface.jaws) {
      <span class="note caught"><span class="long">" in the"</span>" jaws"</span>
    }
  </button>
}
