// Draws the bubble above the desk. bubble.stet decides what's in it.
import ./bubble { Bubble, Facts }
import ./game
import ./hush
import ./picture/scale { center, picture_width, side_margin }
import ./question
import ./recent
import ./remarks
import ./rules/level { stars_for }
import ./stars { StarRow }
import ./warnings

pub live contents = Bubble(Facts {
  hint: recent.hint,
  refusal: recent.refusal,
  outcome: game.outcome,
  is_over_par: game.desk.moves > game.level.par,
  is_asked: question.is_asked,
  has_way_back: question.has_way_back,
  is_warning: warnings.is_warning,
  is_hushed: hush.is_on,
})

// The damage to a report isn't here, since it's read out as an alert.
live subject_words: Text? = match @contents.subject {
  :hint(advice) => remarks.advise(game.level, game.desk, advice)
  :answer => remarks.answer(game.history.trail, question.verdict)
  :score => remarks.score(game.level, game.desk.moves)
  :warning => remarks.warning
  :chatter => remarks.chatter(game.level, game.play)
  :damage | :nothing => none
}

live status: Text = match (@contents.excuse, @subject_words) {
  (some(why), some(words)) => "{remarks.excuse(why)} {words}"
  (some(why), none) => remarks.excuse(why)
  (none, words) => words else ""
}

pub view Speech(has_room: Bool) {
  live is_away = not (@contents.has_words() and has_room)
  live surface = game.desk.surface
  live across = F64(center(@surface.jaws).0 + side_margin) / F64(picture_width(@surface))

  <div
    class="speech {game.outcome.name}"
    class.away={@is_away}
    class.crowded={@contents.subject == :answer or @contents.offer is not none}
    class.refused={@contents.excuse is not none}
    class.warned={warnings.is_warning}
    style.--tail={@across}
  >
    <div class="words" class.sr-only={@is_away}>
      <p role="alert">
        if game.outcome == :spoiled {
          <strong>"Report spoiled. "</strong>
          <span class.sr-only={@contents.subject != :damage}>{remarks.damage(game.desk)}</span>
        }
      </p>
      <p role="status">
        if game.outcome == :finished { <strong>"All filed. "</strong> }
        {@status}
      </p>
    </div>
    if @contents.offer == :question {
      <button class="ask" on.click={question.ask()}>"What went wrong?"</button>
    }
    if @contents.offer == :way_back { <button on.click={question.go_back()}>"Go back"</button> }
    if game.outcome == :spoiled {
      <button class="primary" on.click={game.undo()}>"Take it back"</button>
    } else if game.outcome == :finished {
      <div class="ending">
        <StarRow earned={stars_for(game.desk.moves, game.level.par)}/>
        if game.can_go_on {
          <button class="primary" on.click={game.go_to_next_desk()}>"Next desk"</button>
        }
      </div>
    }
  </div>
}
