// What the browser keeps between visits.
import json { Json }
import storage
import ./deal { Shift }
import ./playthrough { Playthrough }

// The best score with which each shift has been cleared.
data Records { best: Map<Shift, Int> = Map() }
Records is Json

live records = storage.slot("turntable.records", Records {})

pub fn best(shift: Shift) -> Int? { @records.value.best.get(shift) }

pub fn note_cleared(shift: Shift, score: Int) {
  @records.change(it => it.best[shift] = max(score, it.best.get(shift) else 0))
}

// A saved game is read only if it's a shift, and the page could have saved it.
pub fn read_game(text: Str) -> Playthrough? {
  claim if result is some(loaded) { loaded.setup is :shift(_, _) }

  saved = try json.try_decode<Playthrough>(text)
  if saved.setup is :lesson(_) { none } else { playable_part(saved) }
}

// The first release accepted an early call that filled the yard, and so ended the game. A game that
// was saved like that opens as it stood before the call.
fn playable_part(saved: Playthrough) -> Playthrough? {
  if saved.replay() is not none { return saved }
  var earlier = copy saved
  if earlier.actions.pop() != :call_early { return none }
  if (try earlier.replay()).objection_to_calling() == :yard_full { earlier } else { none }
}
