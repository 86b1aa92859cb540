// How the bubble and the desk share their room, which Hush changes.
import ./dragging
import ./hush
import ./speech

// A hushed stage is as wide as the grown desk even while the bubble is out, so the panel stays put.
pub data Layout { is_hushed: Bool, is_desk_grown: Bool }

pub live layout = dragging.pinned?.layout
  else Layout { is_hushed: hush.is_on, is_desk_grown: not speech.contents.has_words() }
