// What a hint promises. Only `check` can make one, so the search needs no trust.
import ./card { Card }
import ./game { Game }
import ./train { Train, is_ready, ready_on }
import ./yard { Move, Track }

pub const max_moves = 4

// `train` is the one that leaves after the last of the moves.
pub type Hint { pub readonly moves: List<Move>, pub readonly train: Train }
  where 1 <= moves.size <= max_moves

// Whether each of these moves is allowed in its turn, and the last leaves a train ready.
pub spec fn leads_to_train(tracks: [[Card]], moves: [Move]) -> Bool {
  move = moves.first() else return tracks.any(cards => is_ready(cards))
  yard.is_allowed(tracks, move) and leads_to_train(yard.shunted(tracks, move), moves[1..])
}

// Makes these moves a hint, if they send out a train before the next arrivals and those arrivals
// don't then jam the yard.
pub fn check(start: Game, moves: [Move]) -> Hint? {
  claim if result is some(found) {
    found.moves == moves
      and moves.size <= start.turns_left
      and leads_to_train(start.yard.tracks, moves)
  }

  if moves.is_empty() or moves.size > max_moves { return none }
  Hint { moves, train: try rehearse(start, moves) }
}

// Plays the moves on a copy of the game, and returns the train that leaves after the last.
fn rehearse(take trial: Game, moves: [Move]) -> Train? {
  claim if result is not none {
    moves.size <= old trial.turns_left and leads_to_train(old trial.yard.tracks, moves)
  }

  if moves.first() is some(move) {
    trial.act(:transfer(move)) catch _ { return none }
    return rehearse(trial, moves[1..])
  }

  leaving = ready_on(trial.yard.tracks[try trial.yard.ready_track()])
  trial.settle()
  if trial.ending() == :jammed { none } else { leaving }
}
