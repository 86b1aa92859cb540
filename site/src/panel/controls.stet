// Buttons for all that can be done to a game.
import icons { Icon }
import ../game
import ../rules/grid { Direction }

pub view Controls() {
  <div class="controls">
    <div class="arrows" role="group" aria-label="Slide the picked sheet">
      for direction in Direction.all {
        <button
          class="icon {direction.name}"
          aria-label="Slide {direction.name}"
          disabled={game.outcome != :playing}
          on.click={game.slide(direction)}
        >
          <Icon name={icons.arrow_up}/>
        </button>
      }
    </div>
  </div>
}
