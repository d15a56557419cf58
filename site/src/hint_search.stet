// Looks for a hint: the fewest moves that send out a train. It tries only the moves that some
// prospect of a train can afford, which are few enough that it never has to give up.
import ./game { Booking, Game, blocked_tracks }
import ./hint { Hint, check, max_moves }
import ./prospect { prospects }
import ./yard { Move, Track, Yard, table_capacity, track_count }

// `positions` counts the work that's been done, so that a test can hold it to a budget.
type Search { yard: Yard, moves: List<Move> = [], positions: Int = 0 }

pub fn find_hint(start: Game) -> Hint? {
  claim if result is some(found) { hint.sends_out(start.position(), found.moves, found.train) }

  var search = Search { yard: start.yard }
  if search.deepen(start) { check(start, search.moves) } else { none }
}

// Returns true once `moves` is a hint, and one of the shortest.
fn Search.deepen(edit self, start: Game) -> Bool {
  for turns in 1..=min(max_moves, start.turns_left) {
    if @explore(start, turns) { return true }
  }

  false
}

// Returns true once `moves` has been made into a hint, by adding at most `turns` more.
fn Search.explore(edit self, start: Game, turns: Int) -> Bool {
  @positions += 1
  if @yard.ready_track() is not none { return check(start, @moves) is not none }
  if turns == 0 { return false }

  // Each blocked track will take a turn to clear, whether that's during the hint or after it.
  blocked = blocked_tracks(@yard, start.next_batch())
  spare = start.turns_left - @moves.size - blocked.size
  if spare < 0 { return false }

  // With no turn to spare, a hint that fills a booked track has to clear one too, so try that last.
  var hopeful = candidates(@yard, turns, blocked, spare)
  if spare <= turns {
    hopeful.sort_by(it => fills_booked_track(@yard, start.next_batch(), it))
  }

  for move in hopeful {
    @shunt(move)
    @moves.push(move)
    if @explore(start, turns - 1) { return true }
    @moves.pop()
    @shunt(Move { from: move.to, to: move.from, count: move.count })
  }

  false
}

fn fills_booked_track(shed: Yard, batch: [Booking], move: Move) -> Bool {
  move.count == shed.room(move.to) and batch.any(booking => booking.track == move.to)
}

fn Search.shunt(edit self, move: Move) {
  @yard.transfer(move) catch _ { panic("the search tried a move that isn't allowed") }
}

// Every move that could be the first of that many which leave a train ready, if only `spare` of
// them may do anything but clear a blocked track. So a train has the spare moves, and one from each
// blocked track that has a part of it.
fn candidates(shed: Yard, turns: Int, blocked: [Track], spare: Int) -> List<Move> {
  hopes = prospects(shed, turns)
  var moves = List<Move>()
  if hopes.is_empty() { return moves }
  for from in 0..track_count {
    budgets =
      hopes.map(hope => min(turns, spare + blocked.count(it => it == from or hope.draws_on(it))))
    for to in 0..track_count {
      if to == from { continue }
      for count in 1..=min(min(table_capacity, shed.tracks[from].size), shed.room(to)) {
        move = Move { from, to, count }
        if any i in 0..hopes.size { hopes[i].can_afford(shed, move, budgets[i]) } {
          moves.push(move)
        }
      }
    }
  }

  moves
}
