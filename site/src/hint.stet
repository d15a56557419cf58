// What a hint promises. Only `check` can make one, so the search needs no trust.
import ./game { Game }
import ./outlook
import ./rulebook { Position, acted, advanced, permits, played }
import ./train { Train, ready_on }
import ./yard { Move }

pub const max_moves = 4

// `train` is the one that leaves after the last of the moves.
pub type Hint { pub readonly moves: List<Move>, pub readonly train: Train }
  where 1 <= moves.size <= max_moves

// Whether playing these moves, one action at a time, sends out this train. The game accepts each of
// them, no card arrives and no train leaves until the last, and then this train goes first. After
// that, there's still a way through the arrivals that were next.
pub spec fn sends_out(now: Position, moves: [Move], promised: Train) -> Bool {
  move = moves.first() else return false
  if not permits(now, :transfer(move)) { return false }
  after = played(now, :transfer(move))
  if moves.size > 1 {
    return after.expected == now.expected
      and after.departed == now.departed
      and sends_out(after, moves[1..], promised)
  }

  first = advanced(acted(now, :transfer(move)))
  first.expected == now.expected
    and first.departed == now.departed + [promised]
    and after.departed.get(now.departed.size) == promised
    and not rulebook.is_jammed(after)
    and rulebook.gets_through(after, rulebook.later_cards(now))
}

// A hint never needs more turns than there are before the next arrivals, or before closing.
pub proof fn fits_the_turns_left(now: Position, moves: [Move], promised: Train) {
  decreases moves.size
  claim if sends_out(now, moves, promised) { moves.size <= now.turns_left }

  if sends_out(now, moves, promised) and moves.size > 1 {
    fits_the_turns_left(played(now, :transfer(moves[0])), moves[1..], promised)
  }
}

// Makes these moves a hint, if they send out a train before the next arrivals and leave a way
// through those arrivals.
pub fn check(start: Game, moves: [Move]) -> Hint? {
  claim if result is some(found) {
    found.moves == moves and sends_out(start.position(), moves, found.train)
  }

  // No hint that keeps its promise is turned down.
  claim every promised: Train {
    if moves.size <= 4 and sends_out(start.position(), moves, promised) { result is not none }
  }

  if moves.is_empty() or moves.size > max_moves { return none }
  Hint { moves, train: try rehearse(start, moves) }
}

// Plays the moves on a copy of the game, and returns the train that leaves after the last.
fn rehearse(take trial: Game, moves: [Move]) -> Train? {
  claim if not moves.is_empty() {
    every promised: Train {
      (result == promised) == sends_out(old trial.position(), moves, promised)
    }
  }

  claim if moves.is_empty() { result == leaves_safely(old trial.position()) }

  if moves.first() is some(move) {
    trial.act(:transfer(move)) catch _ { return none }
    return rehearse(trial, moves[1..])
  }

  leaving = ready_on(trial.yard.tracks[try trial.yard.ready_track()])
  later = trial.expected.size - trial.next_batch().size
  trial.settle()
  if outlook.gets_through(trial, later) { leaving } else { none }
}

// The train that's about to leave, unless there's no way through the next arrivals once it has
// gone.
spec fn leaves_safely(now: Position) -> Train? {
  some(:departure(track)) = rulebook.next_event(now) else return none
  if not rulebook.gets_through(rulebook.settled(now), rulebook.later_cards(now)) { return none }
  train.train_of(now.tracks[track])
}
