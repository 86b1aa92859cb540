// The bubble above the desk, in which the stapler comments and announces how a game has ended.
import ./game
import ./hints
import ./picture/scale { center, picture_width, side_margin }
import ./remarks
import ./rules/level { stars_for }
import ./stars { StarRow }

live comment: Text = if game.refusal is some(why) {
  remarks.excuse(why)
} else if hints.advice is some(advice) {
  remarks.advise(game.level, game.desk, advice)
} else {
  remarks.remark(game.level, game.play)
}

pub view Speech() {
  live surface = game.desk.surface
  live across = F64(center(@surface.jaws).0 + side_margin) / F64(picture_width(@surface))

  <div class="speech {game.outcome.name}" style.--tail={@across}>
    <div class="words">
      <p role="alert">
        if game.outcome == :spoiled {
          <strong>"Report spoiled. "</strong>
          {remarks.damage(game.desk)}
        }
      </p>
      <p role="status">
        if game.outcome == :finished {
          <strong>"All filed. "</strong>
          {remarks.verdict(game.level, game.desk.moves)}
        } else if game.outcome == :playing {
          {@comment}
        }
      </p>
    </div>
    if game.outcome == :spoiled {
      <button class="primary" on.click={game.undo()}>"Take it back"</button>
    } else if game.outcome == :finished {
      <div class="ending">
        <StarRow earned={stars_for(game.desk.moves, game.level.par)}/>
        if game.can_go_on {
          <button class="primary" on.click={game.go_to_next_desk()}>"Next desk"</button>
        }
      </div>
    }
  </div>
}
