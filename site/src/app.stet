import site
import widgets/tooltips { Tooltips }
import ./commands
import ./dragging
import ./game
import ./hints
import ./panel/controls { Controls }
import ./panel/layers { Layers }
import ./panel/paper_trail { PaperTrail }
import ./panel/score { Reports, Score }
import ./picture/board { Board }
import ./picture/scale { picture_height, picture_width }
import ./speech { Speech }
import ./stage
import ./toolbar { Toolbar }
import ./words { day_of }

const config = site.Config { base: "./" }

view Page() {
  live aspect = F64(picture_width(game.desk.surface)) / F64(picture_height(game.desk.surface))

  <div
    class="office"
    class.hushed={stage.layout.is_hushed}
    class.pinned={dragging.is_holding}
    style.--aspect={@aspect}
    style.--pinned-bubble={dragging.pinned?.bubble_height}
    style.--pinned-panel={dragging.pinned?.panel_height}
    on.keydown={commands.press(event)}
  >
    <title>"{game.level.title} · The Bored Stapler"</title>
    <Toolbar/>
    <main>
      <div class="stage">
        <Speech has_room={not stage.layout.is_desk_grown}/>
        <div class="desk-place" class.grown={stage.layout.is_desk_grown}>
          <Board
            key={game.number}
            play={game.play}
            picked={game.picked}
            hint={hints.arrow}
            is_biting={game.has_just_bitten}
            on.pointerdown={dragging.grab(event)}
            on.pointermove={dragging.pull(event)}
            on.pointerup={
              dragging.pick_if_tapped(event)
              dragging.let_go(event)
            }
            on.pointercancel={dragging.let_go(event)}
            on.lostpointercapture={if event.target_is_self { dragging.let_go(event) }}
          />
        </div>
      </div>
      <aside aria-label="This desk" class.trailing={paper_trail.is_open}>
        <hgroup>
          <p>"{day_of(game.number)}, desk {game.number}"</p>
          <h2>{game.level.title}</h2>
        </hgroup>
        <Score/>
        <Controls/>
        <Reports/>
        <Layers/>
        <p class="how">
          "Drag a sheet, or pick one and use the arrows. Staple each report together, and keep everything else out of it."
        </p>
        <PaperTrail/>
      </aside>
    </main>
    <Tooltips/>
  </div>
}
