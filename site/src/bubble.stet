// What's in the speech bubble, and which of the things that could be said wins. All of that is
// decided here. remarks.stet has the wording, and speech.stet draws it.
import ./remarks { Advice }
import ./rules/desk { Outcome, Refusal }

// A change to the game is a move, a jump to another position or desk, or the picking of a sheet.
pub type Event = game_changed | move_refused(Refusal) | hint_given(Advice) | question_asked

// What still stands of the events so far. A refusal only stands while it's the latest.
pub data Recent { hint: Advice? = none, refusal: Refusal? = none }

pub fn Recent.after(self, event: Event) -> Recent {
  match event {
    :game_changed | :question_asked => Recent {}
    :hint_given(advice) => Recent { hint: advice }
    :move_refused(why) => Recent { hint: @hint, refusal: why }
  }
}

// `is_asked` is whether "What went wrong?" has been asked about this position, and `has_way_back`
// whether its answer has come and has somewhere to lead.
pub data Facts {
  hint: Advice?,
  refusal: Refusal?,
  outcome: Outcome,
  is_over_par: Bool,
  is_asked: Bool,
  has_way_back: Bool,
  is_warning: Bool,
  is_hushed: Bool,
}

// What the stapler is talking about. An ended game also has its headline, whatever this is.
pub type Subject = hint(Advice) | answer | damage | score | warning | chatter | nothing

// The button that goes with the words. An ended game has its own besides.
pub type Offer = question | way_back

// An excuse is said first, and then the subject.
pub data Bubble { excuse: Refusal?, subject: Subject, offer: Offer? }

pub fn Bubble.new(facts: Facts) -> Bubble {
  // Neither Hush nor a refused move silences the stapler while it has news.
  claim if facts.outcome != :playing or facts.is_asked or facts.is_warning { result.has_words() }

  subject = subject_of(facts)
  is_excusing = facts.outcome == :playing and not facts.is_hushed
  excuse = if is_excusing { facts.refusal } else { none }
  Bubble { excuse, subject, offer: offer_with(subject, facts) }
}

// The first that applies wins. A question ends a hint, so if there are both, the hint is the later.
fn subject_of(facts: Facts) -> Subject {
  is_refused = facts.refusal is not none
  if facts.hint is some(advice) and not is_refused { return :hint(advice) }
  if facts.is_asked { return :answer }
  if facts.outcome == :spoiled { return :damage }
  if facts.outcome == :finished { return :score }
  if facts.is_warning { return :warning }
  if facts.is_hushed or is_refused { :nothing } else { :chatter }
}

// A refusal puts away only a hint's words, so one that had bad news still has its button.
fn offer_with(subject: Subject, facts: Facts) -> Offer? {
  if subject == :answer {
    return if facts.has_way_back { :way_back } else { none }
  }

  has_gone_wrong = match facts.outcome {
    :spoiled => true
    :finished => facts.is_over_par
    :playing => facts.is_warning or facts.hint is some(:hopeless | :stumped)
  }

  if has_gone_wrong { :question } else { none }
}

pub fn Bubble.has_words(self) -> Bool { @excuse is not none or @subject != :nothing }

// Whether the player asked for these words.
pub fn Bubble.is_reply(self) -> Bool { @subject is :hint(_) | :answer }
