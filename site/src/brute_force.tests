// A helper for the tests that try every move, or any.
import ./yard { Move, Yard }

pub fn allowed_moves(shed: Yard) -> List<Move> {
  var moves = List<Move>()
  for from in 0..8 {
    for to in 0..8 {
      for count in 1..=4 {
        move = Move { from, to, count }
        if shed.refusal(move) is none { moves.push(move) }
      }
    }
  }

  moves
}
