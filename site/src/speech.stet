// The bubble above the desk, in which the stapler comments and announces how a game has ended.
import ./game
import ./hints
import ./hush
import ./picture/scale { center, picture_width, side_margin }
import ./question
import ./remarks { Advice }
import ./rules/level { stars_for }
import ./stars { StarRow }
import ./warnings

// A refused move puts a hint's words away, and then it's as if the hint hadn't been asked for.
live advice: Advice? = if game.refusal is none { hints.advice } else { none }

// Asking the question dismisses a hint, so if there's a hint too, it was asked for later.
live is_answering = question.is_asked and @advice is none

// Whether the bubble has words that the player asked for.
pub live is_replying = question.is_asked or @advice is not none

live answer: Text = remarks.answer(game.history.trail, question.verdict)

// All that a hushed stapler says while the game is on.
live message: Text? = if @advice is some(advice) {
  remarks.advise(game.level, game.desk, advice)
} else if @is_answering {
  @answer
} else if warnings.is_warning {
  remarks.warning
} else {
  none
}

live comment: Text = if hush.is_on {
  @message else ""
} else if game.refusal is some(why) {
  if @message is some(message) { "{remarks.excuse(why)} {message}" } else { remarks.excuse(why) }
} else {
  @message else remarks.remark(game.level, game.play)
}

pub live has_words = not hush.is_on or game.outcome != :playing or @message is not none

live offers_question = not @is_answering and match game.outcome {
  :spoiled => true
  :finished => game.desk.moves > game.level.par
  :playing => warnings.is_warning or hints.advice is some(:hopeless | :stumped)
}

live offers_way_back =
  @is_answering and question.verdict is some(verdict) and verdict.way_back != :needless

pub view Speech(has_room: Bool) {
  live is_away = not (@has_words and has_room)
  live surface = game.desk.surface
  live across = F64(center(@surface.jaws).0 + side_margin) / F64(picture_width(@surface))

  <div
    class="speech {game.outcome.name}"
    class.away={@is_away}
    class.crowded={@is_answering or @offers_question}
    class.refused={game.refusal is not none and not hush.is_on}
    class.warned={warnings.is_warning}
    style.--tail={@across}
  >
    <div class="words" class.sr-only={@is_away}>
      <p role="alert">
        if game.outcome == :spoiled {
          <strong>"Report spoiled. "</strong>
          <span class.sr-only={@is_answering}>{remarks.damage(game.desk)}</span>
        }
      </p>
      <p role="status">
        match game.outcome {
          :finished => {
            <strong>"All filed. "</strong>
            if @is_answering { {@answer} } else { {remarks.verdict(game.level, game.desk.moves)} }
          }
          :spoiled => if @is_answering { {@answer} }
          :playing => "{@comment}"
        }
      </p>
    </div>
    if @offers_question {
      <button class="ask" on.click={question.ask()}>"What went wrong?"</button>
    }
    if @offers_way_back { <button on.click={question.go_back()}>"Go back"</button> }
    if game.outcome == :spoiled {
      <button class="primary" on.click={game.undo()}>"Take it back"</button>
    } else if game.outcome == :finished {
      <div class="ending">
        <StarRow earned={stars_for(game.desk.moves, game.level.par)}/>
        if game.can_go_on {
          <button class="primary" on.click={game.go_to_next_desk()}>"Next desk"</button>
        }
      </div>
    }
  </div>
}
