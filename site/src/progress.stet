// What's kept in the browser between visits.
import storage
import ./rules/record { Record }

live saved = storage.slot("best-scores", Record())

pub live record = @saved.value

pub fn note_finish(desk: Int, moves: Int) { @saved.change(it => it.note_finish(desk, moves)) }
