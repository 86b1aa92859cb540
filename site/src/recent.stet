// The hint and the refusal that still stand. Others say what happens, and bubble.stet what it ends.
import ./bubble { Event, Recent }

var standing = Recent {}

pub live hint = @standing.hint
pub live refusal = @standing.refusal

pub fn note(event: Event) { @standing = @standing.after(event) }
