// What the browser keeps between visits.
import json { Json }
import storage
import ./deal { DealNumber, Shift }
import ./first_release
import ./playthrough { Playthrough }
import ./rulebook { replayed }

// The best score with which each shift has been cleared.
data Records { best: Map<Shift, Int> = Map() }
Records is Json

live records = storage.slot("turntable.records", Records {})

pub fn best(shift: Shift) -> Int? { @records.value.best.get(shift) }

pub fn note_cleared(shift: Shift, number: DealNumber, score: Int) {
  claim before keep_best(kept_for, _) { last was_shown(kept_for, number) returned false }

  if not was_shown(shift, number) { keep_best(shift, score) }
}

fn keep_best(shift: Shift, score: Int) {
  @records.change(it => it.best[shift] = max(score, it.best.get(shift) else 0))
}

// Each deal for which a way has been shown is marked by a key of its own, which is never removed.
// So no tab can write over a mark that another has made.
const mark_prefix = "turntable.shown."

fn mark(shift: Shift, number: DealNumber) -> Text { "{mark_prefix}{shift.name}.{number}" }

var marks = stored_marks()
live other_tabs = storage.watch(mark_prefix, on.outside_change: @marks = stored_marks())

fn stored_marks() -> List<Text> {
  Storage.keys(:local).filter(it => it.starts_with(mark_prefix))
}

// This is for the views, which can't read the storage.
pub fn is_marked(shift: Shift, number: DealNumber) -> Bool { @marks.has(mark(shift, number)) }

// This looks afresh, since a tab can miss the news of another's mark.
fn was_shown(shift: Shift, number: DealNumber) -> Bool {
  @marks = stored_marks()
  is_marked(shift, number)
}

// Returns false if the browser can't keep the mark.
pub fn mark_shown(shift: Shift, number: DealNumber) -> Bool {
  _ = Storage.set(:local, mark(shift, number), "true")
  was_shown(shift, number)
}

// A saved game is read only if it's a shift, and the page could have saved it.
pub fn read_game(text: Str) -> Playthrough? {
  claim if result is some(loaded) { loaded.setup is :shift(_, _) }

  saved = try json.try_decode<Playthrough>(text)
  if saved.setup is :lesson(_) { none } else { playable_part(saved) }
}

// The first release accepted an early call that filled the yard, and so ended the game. A game that
// was saved like that opens as it stood before the call.
fn playable_part(saved: Playthrough) -> Playthrough? {
  claim if saved.setup.start() returns dealt {
    start = dealt.position()
    match result {
      none => first_release.reached(start, saved.actions) is none
      some(loaded) => first_release.reached(start, saved.actions) is not none
        and loaded.setup == saved.setup
        and replayed(start, loaded.actions) is not none
        and if replayed(start, saved.actions) is none {
          saved.actions == loaded.actions + [:call_early]
        } else {
          loaded.actions == saved.actions
        }
    }
  }

  proof first_release.differs_only_at_the_end(saved.setup.start().position(), saved.actions)
  if saved.replay() is not none { return saved }
  var earlier = copy saved
  if earlier.actions.pop() != :call_early { return none }
  if (try earlier.replay()).objection_to_calling() == :yard_full { earlier } else { none }
}
