// What the browser keeps between visits.
import json { Json }
import storage
import ./deal { Shift }
import ./playthrough { Playthrough }

// The best score with which each shift has been cleared.
data Records { best: Map<Shift, Int> = Map() }
Records is Json

live records = storage.slot("turntable.records", Records {})

pub fn best(shift: Shift) -> Int? { @records.value.best.get(shift) }

pub fn note_cleared(shift: Shift, score: Int) {
  @records.change(it => it.best[shift] = max(score, it.best.get(shift) else 0))
}

// A saved game is read only if it's a shift, and the rules allow all of its actions.
pub fn read_game(text: Str) -> Playthrough? {
  claim if result is some(loaded) { loaded.setup is :shift(_, _) }

  saved = try json.try_decode<Playthrough>(text)
  if saved.setup is :lesson(_) or saved.replay() is none { none } else { saved }
}
