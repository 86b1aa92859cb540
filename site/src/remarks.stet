// What the stapler says. It's the game's only narrator, so each line has to tell the truth.
import ./rules/desk { Desk, Refusal, moves_per_bite }
import ./rules/inquest { Fate, Verdict }
import ./rules/level { Level }
import ./rules/pile { Topic }
import ./rules/play { Bite, Play }
import ./rules/route { Move }
import ./rules/trail { Trail }
import ./words { move_name, sheet_name }

const small_talk: List<Text> = [
  "Take your time. I'm paid by the bite.",
  "I could have been a hole punch.",
  "I used to work in Legal. Forty sheets at a go.",
  "Is it five o'clock yet?",
  "I don't read them, you know.",
  "The paper clips say that I can't let things go.",
  "Nobody has refilled me since March.",
]

pub table excuse(refusal: Refusal) -> Str {
  :game_over       => "That's all for this desk."
  :edge            => "That's the edge of the desk. It doesn't count as a move."
  :mug_at_edge     => "That would put a mug on the floor. It doesn't count as a move."
  :against_stapler => "Don't shove things at me. It doesn't count as a move."
  :against_paper   => "Mugs and erasers can't be shoved onto paper. It doesn't count as a move."
}

pub fn chatter(level: Level, play: Play) -> Text {
  if play.bite is some(bite) { return bite_remark(play.desk, bite) }
  bites = play.desk.moves / moves_per_bite
  if bites == 0 { level.greeting } else { small_talk[(level.title.size + bites) % small_talk.size] }
}

fn bite_remark(desk: Desk, bite: Bite) -> Text {
  match bite {
    :empty => "Chomp. Nothing there. I bit anyway."
    :one_sheet => "Chomp. One sheet, now firmly attached to itself."
    :joined_again => "Chomp. Those were already stapled. Now they're more so."
    :joined => joining_remark(desk, bitten_topics(desk)[0])
  }
}

fn joining_remark(desk: Desk, topic: Topic) -> Text {
  if topic == :lunch { return "Chomp. Two menus, together at last." }
  if desk.is_gathered(topic) {
    return "Chomp. That's all of the {topic.title}. Now get it out of my mouth."
  }

  "Chomp. That's some of the {topic.title}, and it's that shape for good."
}

// The sets that have a sheet in the jaws.
fn bitten_topics(desk: Desk) -> List<Topic> {
  layers = desk.layers_at(desk.surface.jaws)
  Topic.all.filter(topic => layers.any(layer => desk.sheets[layer].topic == topic))
}

// Names what the latest bite has mixed up, for a desk that it has spoiled.
pub fn damage(desk: Desk) -> Text {
  names = bitten_topics(desk)
    .map(topic => if topic == :lunch { "the lunch menu" } else { "the {topic.title}" })
  "I've stapled {names[0]} to {names[1..].join(" and ")}."
}

pub fn score(level: Level, moves: Int) -> Text {
  if moves <= level.par {
    return "{moves} moves, and it can't be done in fewer. I almost felt something."
  }

  "{moves} moves. It can be done in {level.par}, not that I'm counting."
}

pub type Advice = thinking | route(List<Move>) | hopeless | stumped

pub fn advise(level: Level, desk: Desk, advice: Advice) -> Text {
  match advice {
    :thinking => "Hang on. I'm thinking, which isn't in my job description."
    :hopeless => "It can't be finished from here. I checked. Undo a few moves."
    :stumped => "I can't see a way from here, and I've lost interest. Undo a few moves."
    :route(moves) => {
      over_par = desk.moves + moves.size - level.par
      outlook = if over_par > 0 { "which is {over_par} over par" } else { "which makes par" }
      "Slide {sheet_name(desk, moves[0].sheet)} {moves[0].direction.name}, if you must. "
        + "There's a finish in {moves.size.with_noun("move", "moves")}, {outlook}."
    }
  }
}

pub const warning = "The desk can't be finished now. You did ask me to say."

// The answer to "What went wrong?". `found` is none until there is one.
pub fn answer(trail: Trail, found: Verdict?) -> Text {
  Verdict { par, desk, .. } = found else return "Hang on. I'm thinking back over it."
  if par == :kept { return "Nothing went wrong. Try not to look so surprised." }
  if par is :lost_by(_) and par == desk { return fate_remark(trail, par, "both par and the desk") }
  "{fate_remark(trail, par, "par")} {fate_remark(trail, desk, "the desk")}"
}

// Only the desk is ever spoken of as kept, since keeping par means that nothing went wrong.
fn fate_remark(trail: Trail, fate: Fate, stake: Str) -> Text {
  match fate {
    :kept => {
      is_filed = trail.present().desk.outcome() == :finished
      if is_filed { "The desk wasn't lost." } else { "The desk isn't lost." }
    }
    :lost_by(index) => {
      entry = trail.entries[index]
      move = entry.move else panic("the start can't be to blame")
      "Move {entry.play.desk.moves}, {move_name(entry.play.desk, move)}, lost {stake}."
    }
    :lost_somewhere => "I can't tell which move lost {stake}."
    :unknown => "I can't tell whether {stake} is lost."
  }
}
