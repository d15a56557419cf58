// Looks for the shortest way to send out a train.
//
// A train is a chain of couplings: the door to the locomotive, the locomotive to wagon 1, wagon 1
// to wagon 2, and so on. A transfer makes just one new coupling, where its run lands. So a train
// that lacks three is at least three moves away, and that rules out nearly every line of play.
import ./card { Card, Kind, Livery }
import ./game { Game }
import ./hint { Hint, check, max_moves }
import ./yard { Move, Yard, table_capacity, track_count }

// The search gives up after this many positions, so that it never holds up the page.
const max_positions = 30_000

type Search { yard: Yard, moves: List<Move> = [], positions: Int = 0 }

pub fn find_hint(start: Game) -> Hint? {
  claim if result is some(found) {
    found.moves.size <= start.turns_left and hint.leads_to_train(start.yard.tracks, found.moves)
  }

  var search = Search { yard: start.yard }
  for turns in 1..=min(max_moves, start.turns_left) {
    if search.explore(start, turns) { return check(start, search.moves) }
  }

  none
}

// Returns true once `moves` has been made into a hint, by adding at most `turns` more.
fn Search.explore(edit self, start: Game, turns: Int) -> Bool {
  @positions += 1
  missing = missing_couplings(@yard)
  if missing > turns or @positions > max_positions { return false }
  if missing == 0 and @yard.ready_track() is not none { return check(start, @moves) is not none }
  if turns == 0 { return false }

  for move in candidates(@yard, must_couple: missing == turns) {
    @shunt(move)
    @moves.push(move)
    if @explore(start, turns - 1) { return true }
    @moves.pop()
    @shunt(Move { from: move.to, to: move.from, count: move.count })
  }

  false
}

fn Search.shunt(edit self, move: Move) {
  @yard.transfer(move) catch _ { panic("the search tried a move that isn't allowed") }
}

fn candidates(shed: Yard, must_couple: Bool) -> List<Move> {
  var moves = List<Move>()
  for from in 0..track_count {
    leading = (shed.tracks[from].last() else continue).turned()
    for to in 0..track_count {
      if to == from or must_couple and not would_couple(shed.tracks[to], leading) { continue }
      for count in 1..=min(min(table_capacity, shed.tracks[from].size), shed.room(to)) {
        moves.push(Move { from, to, count })
      }
    }
  }

  moves
}

fn would_couple(cards: [Card], landing: Card) -> Bool {
  last = cards.last() else return landing.kind is :locomotive(_) and landing.facing == :outward
  coupling(last, landing) is not none
}

// If two neighbors belong together in a train, whichever way it points, this is the number of the
// wagon that's further from the locomotive. `outer` is the one that's nearer the door.
fn coupling(outer: Card, inner: Card) -> Int? {
  if outer.livery != inner.livery { return none }
  match (outer.kind, inner.kind) {
    (:locomotive(_), :wagon(1)) if outer.facing == :outward => 1
    (:wagon(1), :locomotive(_)) if inner.facing == :inward => 1
    (:wagon(a), :wagon(b)) if (a - b).abs() == 1 => max(a, b)
    else => none
  }
}

// How many couplings are lacking from the train that lacks the fewest.
fn missing_couplings(shed: Yard) -> Int {
  // For each livery and number, whether such a wagon is coupled to the one before it anywhere.
  var is_coupled = [[false; 5]; 4]
  for cards in shed.tracks {
    for at in 1..cards.size {
      number = coupling(cards[at - 1], cards[at]) else continue
      is_coupled[Int(cards[at].livery)][number] = true
    }
  }

  var fewest = max_moves + 1
  for cards in shed.tracks {
    for at, front in cards {
      :locomotive(load) = front.kind else continue
      behind = if front.facing == :outward { cards.get(at + 1) } else { cards.get(at - 1) }
      var missing = is_coupled[Int(front.livery)][2..load + 1].count(it => not it)
      if at > 0 or front.facing == :inward { missing += 1 }
      if behind?.livery != front.livery or behind?.kind != Kind.wagon(1) { missing += 1 }
      fewest = min(fewest, missing)
    }
  }

  fewest
}
