// When the Auto-call switch follows a move with an early call.
import ./game { Action, Game }
import ./rulebook { Position, permits, played, replayed }

// Whether this is a move that sends out a train and brings in no card, after which the player could
// call early.
spec fn invites_call(now: Position, action: Action) -> Bool {
  if action is not :transfer(_) or not permits(now, action) { return false }
  after = played(now, action)
  after.departed.size > now.departed.size
    and after.expected == now.expected
    and permits(after, :call_early)
}

// The steps to take for an action of the player's: that action, and perhaps a call. `way` is what's
// left of the way that's shown, and is empty if there's none. Fails if the rules refuse the action.
pub fn steps_for(start: Game, action: Action, is_on: Bool, way: [Action]) -> List<Action> {
  spec now = start.position()
  spec would_leave_way = way.first() == action and way.get(1) != :call_early

  claim succeeds == permits(now, action)
  claim if succeeds {
    result
      == if is_on and invites_call(now, action) and not would_leave_way {
        [action, :call_early]
      } else {
        [action]
      }
  }

  // The rest say what must never happen to a player. With the switch off, nothing is added.
  claim if succeeds and not is_on { result == [action] }

  // A call never jams the yard, and earns the bonus for just the turns that the move has left.
  claim if succeeds and result.size > 1 {
    replayed(now, result) is some(end)
      and not rulebook.is_jammed(end)
      and end.early_turns == now.early_turns + now.turns_left - 1
  }

  // The move and the call never bring in more than one batch between them.
  claim if succeeds {
    replayed(now, result) is some(end) and end.expected.size >= now.expected.size - 4
  }

  // A player who follows a way is never taken off it.
  claim if succeeds and way.first() == action {
    result.size <= way.size and result == way[..result.size]
  }

  var after = copy start
  after.play(action)

  // The move adds nothing to the bonus, and the call adds the turns that are left after it.
  proof only_a_call_earns(now, action)
  proof only_a_call_earns(after.position(), :call_early)

  is_invited = action is :transfer(_)
    and after.departed.size > start.departed.size
    and after.expected.size == start.expected.size
    and after.objection_to_calling() is none
  leaves_way = way.first() == action and way.get(1) != :call_early
  if is_on and is_invited and not leaves_way { [action, :call_early] } else { [action] }
}

// What follows from an action adds nothing to its bonus, and a call that's allowed doesn't jam.
proof fn only_a_call_earns(now: Position, action: Action) {
  claim if permits(now, action) {
    after = played(now, action)
    if action == :call_early {
      after.early_turns == now.early_turns + now.turns_left and not rulebook.is_jammed(after)
    } else {
      after.early_turns == now.early_turns
    }
  }

  if permits(now, action) {
    rulebook.bonus_changes_nothing(rulebook.acted(now, action), now.early_turns)
    rulebook.bonus_changes_nothing(
      Position { ..now, turns_left: 0 },
      now.early_turns + now.turns_left,
    )
  }
}
