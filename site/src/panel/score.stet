// How the game stands: the moves so far, and how far along each report is.
import icons { Icon }
import ../game
import ../progress
import ../rules/desk { Desk }
import ../rules/pile { Topic }

pub view Score() {
  <dl class="figures">
    <div><dt>"Moves"</dt><dd>{game.desk.moves}</dd></div>
    <div><dt>"Par"</dt><dd>{game.level.par}</dd></div>
    <div>
      <dt>"Best"</dt>
      <dd>{progress.record.best_on(game.number).map(moves => "{moves}") else "–"}</dd>
    </div>
    <div class.urgent={game.outcome == :playing and game.desk.moves_until_bite() == 1}>
      <dt>"Bite in"</dt>
      <dd>
        if game.outcome == :playing { {game.desk.moves_until_bite()} } else { "–" }
      </dd>
    </div>
  </dl>
}

pub view Reports() {
  <ul class="reports" aria-label="Reports">
    for topic in game.desk.reports() { <Report desk={game.desk} topic={topic}/> }
  </ul>
}

view Report(desk: Desk, topic: Topic) {
  live is_spoiled = desk.sheets.any(sheet => sheet.topic == topic and desk.is_spoiled(sheet.bundle))

  <li class="topic-{topic.name}">
    if @is_spoiled {
      <Icon name={icons.x}/>
      "{topic.title}: spoiled"
    } else if desk.is_gathered(topic) {
      <Icon name={icons.check}/>
      "{topic.title}: done"
    } else {
      <Icon name={icons.files}/>
      "{topic.title}: {desk.pieces(topic)} pieces"
    }
  </li>
}
