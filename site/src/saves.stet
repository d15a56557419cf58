// What the browser keeps between visits.
import json { Json }
import storage
import ./deal { DealNumber, Shift }
import ./first_release
import ./playthrough { Playthrough }
import ./rulebook { replayed }

// The best score with which each shift has been cleared.
data Records { best: Map<Shift, Int> = Map() }
Records is Json

live records = storage.slot("turntable.records", Records {})

pub fn best(shift: Shift) -> Int? { @records.value.best.get(shift) }

fn Records.note_win(edit self, shift: Shift, number: DealNumber, score: Int, shown: [Text]) {
  // A deal that's been shown sets no best score, and any other counts.
  claim if shown.has(mark(shift, number)) {
    identical(self, old self)
  } else {
    @best.get(shift) == max(score, (old @best).get(shift) else 0)
  }

  // A best score that's kept already is never lost or lowered.
  claim every other, was in old @best { @best.get(other) is some(now) and now >= was }

  if not shown.has(mark(shift, number)) { @best[shift] = max(score, @best.get(shift) else 0) }
}

pub fn note_cleared(shift: Shift, number: DealNumber, score: Int) {
  // This looks afresh, since a tab can miss the news of another's mark.
  shown = stored_marks()
  @records.change(it => it.note_win(shift, number, score, shown))
  @marks = shown
}

// Each deal for which a way has been shown is marked by a key of its own, which is never removed.
// So no tab can write over a mark that another has made.
const mark_prefix = "turntable.shown."

fn mark(shift: Shift, number: DealNumber) -> Text { "{mark_prefix}{shift.name}.{number}" }

var marks = stored_marks()
live other_tabs = storage.watch(mark_prefix, on.outside_change: @marks = stored_marks())

fn stored_marks() -> List<Text> {
  Storage.keys(:local).filter(it => it.starts_with(mark_prefix))
}

// This is for the views, which can't read the storage.
pub fn is_marked(shift: Shift, number: DealNumber) -> Bool { @marks.has(mark(shift, number)) }

// Returns false if the browser can't keep the mark.
pub fn mark_shown(shift: Shift, number: DealNumber) -> Bool {
  _ = Storage.set(:local, mark(shift, number), "true")
  @marks = stored_marks()
  is_marked(shift, number)
}

// A saved game is read only if it's a shift, and the page could have saved it.
pub fn read_game(text: Str) -> Playthrough? {
  claim if result is some(loaded) { loaded.setup is :shift(_, _) }

  saved = try json.try_decode<Playthrough>(text)
  if saved.setup is :lesson(_) { none } else { playable_part(saved) }
}

// The first release accepted an early call that filled the yard, and so ended the game. A game that
// was saved like that opens as it stood before the call.
fn playable_part(saved: Playthrough) -> Playthrough? {
  claim if saved.setup.start() returns dealt {
    start = dealt.position()
    match result {
      none => first_release.reached(start, saved.actions) is none
      some(loaded) => first_release.reached(start, saved.actions) is not none
        and loaded.setup == saved.setup
        and replayed(start, loaded.actions) is not none
        and if replayed(start, saved.actions) is none {
          saved.actions == loaded.actions + [:call_early]
        } else {
          loaded.actions == saved.actions
        }
    }
  }

  proof first_release.differs_only_at_the_end(saved.setup.start().position(), saved.actions)
  if saved.replay() is not none { return saved }
  var earlier = copy saved
  if earlier.actions.pop() != :call_early { return none }
  if (try earlier.replay()).objection_to_calling() == :yard_full { earlier } else { none }
}
