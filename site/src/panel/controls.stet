// Buttons for all that can be done to a game.
import icons { Icon }
import ../game
import ../hints
import ../question
import ../rules/grid { Direction }
import ./paper_trail

pub view Controls() {
  <div class="controls">
    <Arrows/>
    <div class="actions">
      <button
        data-tip="Take back a move"
        data-tip-keys="Z"
        disabled={not game.can_undo}
        on.click={game.undo()}
      >
        <Icon name={icons.undo_2}/>"Undo"
      </button>
      <button
        data-tip="Make it again"
        data-tip-keys="Y"
        disabled={not game.can_redo}
        on.click={game.redo()}
      >
        <Icon name={icons.redo_2}/>"Redo"
      </button>
      <button
        data-tip="Put everything back"
        data-tip-keys="R"
        disabled={game.desk.moves == 0}
        on.click={game.restart_desk()}
      >
        <Icon name={icons.rotate_ccw}/>"Restart"
      </button>
      <button
        data-tip="Ask for the best next move"
        data-tip-keys="H"
        disabled={game.outcome != :playing}
        on.click={hints.ask()}
      >
        <Icon name={icons.lightbulb}/>"Hint"
      </button>
      <button
        class="ask"
        data-tip="Find the moves that lost par and the desk"
        data-tip-keys="Q"
        on.click={question.ask()}
      >
        "What went wrong?"
      </button>
      <button id="open-trail" data-tip="List the moves so far" on.click={paper_trail.open()}>
        <Icon name={icons.footprints}/>"Trail"
      </button>
    </div>
  </div>
}

view Arrows() {
  <div class="arrows" role="group" aria-label="Slide the picked sheet">
    for direction in Direction.all {
      <button
        class="icon {direction.name}"
        aria-label="Slide {direction.name}"
        disabled={game.outcome != :playing}
        on.click={game.slide(direction)}
      >
        <Icon name={icons.arrow_up}/>
      </button>
    }
  </div>
}
