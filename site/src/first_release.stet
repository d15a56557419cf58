// The games that the first release could save. It accepted any early call whose tracks had room,
// even one that filled the yard. None of this runs.
import ./game { Action }
import ./rulebook {
  Position, batch_length, has_room, is_jammed, permits, played, replayed, settled,
}
import ./train { is_ready }

pub spec fn accepted_call(now: Position) -> Bool {
  now.turns_left > 0
    and not now.tracks.any(cards => is_ready(cards))
    and not now.expected.is_empty()
    and every i in 0..batch_length(now) { has_room(now, now.expected[i].track) }
}

// The position after each of these actions, if the first release accepted them all.
pub spec fn reached(start: Position, actions: [Action]) -> Position? {
  last = actions.last() else return start
  before = try reached(start, actions[..actions.size - 1])
  if last != :call_early {
    return if permits(before, last) { played(before, last) } else { none }
  }

  if not accepted_call(before) { return none }
  settled(Position { ..before, turns_left: 0, early_turns: before.early_turns + before.turns_left })
}

// Whether today's rules permit all of these actions but the last, which is a call that was
// accepted.
pub spec fn ends_in_fatal_call(start: Position, actions: [Action]) -> Bool {
  last = actions.last() else return false
  before = replayed(start, actions[..actions.size - 1]) else return false
  last == :call_early and accepted_call(before) and not permits(before, last)
}

// A call that's now refused used to end the game, so it can only be a save's last action.
pub proof fn differs_only_at_the_end(start: Position, actions: [Action]) {
  claim if ends_in_fatal_call(start, actions) {
    reached(start, actions) is some(ended) and is_jammed(ended)
  } else {
    reached(start, actions) == replayed(start, actions)
  }

  if actions.is_empty() { return }
  earlier = actions[..actions.size - 1]
  differs_only_at_the_end(start, earlier)
  if replayed(start, earlier) is some(before) {
    due = Position { ..before, turns_left: 0 }
    rulebook.bonus_changes_nothing(due, before.early_turns + before.turns_left)
    prove every i in 0..batch_length(before) {
      if rulebook.is_blocked(due, before.expected[i].track) { is_jammed(settled(due)) }
    } by {
      rulebook.stays_blocked(due, before.expected[i].track)
    }
  }
}
