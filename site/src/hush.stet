// "Hush", which stops the stapler's chatter. It knows nothing of the game, and so can't change it.
import storage

live saved = storage.slot("hush", false)

pub live is_on = @saved.value

pub fn set(is_wanted: Bool) { @saved.set(is_wanted) }
