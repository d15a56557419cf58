// The rules of a whole game, written plainly for the claims to refer to. None of this runs. The
// numbers are written out, so that a slip in one of the code's constants can't change them too.
import ./card { Card }
import ./game { Action, Booking, Ending, Event, Pace }
import ./train { Train, is_ready, train_of }
import ./yard { Move, Track, is_allowed, shunted }

// All that there is to know about a game.
pub spec data Position {
  tracks: [[Card]],
  expected: [Booking],
  pace: Pace,
  turns_left: Int,
  departed: [Train],
  early_turns: Int,
}

pub spec fn has_room(now: Position, track: Track) -> Bool {
  now.tracks.size == 8 and now.tracks[track].size < 6
}

// Batches are counted back from the last card, so only the first can be short.
pub spec fn batch_length(now: Position) -> Int {
  if now.expected.is_empty() { 0 } else { (now.expected.size - 1) % 4 + 1 }
}

// Whether there's a batch to come, and each of its cards has a track to itself that has room.
pub spec fn batch_fits(now: Position) -> Bool {
  not now.expected.is_empty() and every i in 0..batch_length(now) {
    has_room(now, now.expected[i].track)
      and every j in 0..i { now.expected[j].track != now.expected[i].track }
  }
}

// Whether the player may do this now.
pub spec fn permits(now: Position, action: Action) -> Bool {
  now.turns_left > 0 and not now.tracks.any(cards => is_ready(cards)) and match action {
    :transfer(move) => is_allowed(now.tracks, move)
    :call_early => not now.expected.is_empty() and not would_jam(now)
  }
}

// The position straight after an action, before anything has followed from it.
pub spec fn acted(now: Position, action: Action) -> Position {
  require permits(now, action)

  match action {
    :transfer(move) => Position {
      ..now,
      tracks: shunted(now.tracks, move),
      turns_left: now.turns_left - 1,
    }
    :call_early => Position { ..now, turns_left: 0, early_turns: now.early_turns + now.turns_left }
  }
}

// What happens next by itself. Trains go before arrivals, and by the lowest track first.
pub spec fn next_event(now: Position) -> Event? {
  if now.tracks.size != 8 { return none }
  if now.tracks.find_where(cards => is_ready(cards)) is some(track) { return :departure(track) }
  booking = try now.expected.first()
  if now.turns_left == 0 and has_room(now, booking.track) { :arrival(booking) } else { none }
}

// The position after that has happened.
pub spec fn advanced(now: Position) -> Position {
  event = next_event(now) else return now
  match event {
    :departure(track) => {
      leaving = train_of(now.tracks[track]) else return now
      Position {
        ..now,
        tracks: with_track(now.tracks, track, now.tracks[track][leaving.load + 1..]),
        departed: now.departed + [leaving],
      }
    }
    :arrival(booking) => Position {
      ..now,
      tracks: with_track(now.tracks, booking.track, now.tracks[booking.track] + [booking.card]),
      expected: now.expected[1..],
      turns_left: if batch_length(now) > 1 {
        0
      } else if now.expected.size > 1 {
        now.pace.interval
      } else {
        now.pace.closing
      },
    }
  }
}

spec fn with_track(tracks: [[Card]], track: Track, cards: [Card]) -> [[Card]] {
  require tracks.size == 8

  range_list(0, 8).map(other => if other == track { cards } else { tracks[other] })
}

// The position once nothing more happens by itself.
pub spec fn settled(now: Position) -> Position {
  decreases (now.expected.size, now.tracks.sum(cards => cards.size))
  claim if now.turns_left > 0 {
    result.turns_left == now.turns_left and result.expected == now.expected
  }

  claim if result.expected.size == now.expected.size { result.turns_left == now.turns_left }
  claim now.expected.size - batch_length(now) <= result.expected.size <= now.expected.size
  claim result.departed.size >= now.departed.size
    and result.departed[..now.departed.size] == now.departed
  claim if result.expected == now.expected and result.departed == now.departed { result == now }
  claim if now.turns_left == 0 and batch_fits(now) {
    result.expected == now.expected[batch_length(now)..] and result.turns_left > 0
  }

  if next_event(now) is none { now } else { settled(advanced(now)) }
}

// The position after an action and all that follows from it.
pub spec fn played(now: Position, action: Action) -> Position {
  require permits(now, action)

  settled(acted(now, action))
}

// A jam is a card that's due and has no room, or a yard with no room at all.
pub spec fn is_jammed(now: Position) -> Bool {
  next_event(now) is none
    and (now.turns_left == 0 and not now.expected.is_empty()
      or every cards in now.tracks { cards.size == 6 })
}

// Whether the yard would jam if the turns ran out with the cards as they stand.
pub spec fn would_jam(now: Position) -> Bool {
  is_jammed(settled(Position { ..now, turns_left: 0 }))
}

// How many cards will still be to come once the next batch is in.
pub spec fn later_cards(now: Position) -> Int { now.expected.size - batch_length(now) }

// Whether some play from here, which may be none at all, lets cards in without a jam until only
// `later` of them are still to come.
pub spec fn gets_through(now: Position, later: Int) -> Bool {
  decreases (now.expected.size, now.turns_left)

  if is_jammed(now) { return false }
  now.expected.size <= later or any action: Action {
    permits(now, action) and gets_through(played(now, action), later)
  }
}

// The position after each of these actions has been played in turn, if they're all permitted.
pub spec fn replayed(start: Position, actions: [Action]) -> Position? {
  last = actions.last() else return start
  before = try replayed(start, actions[..actions.size - 1])
  if permits(before, last) { played(before, last) } else { none }
}

// One action that's refused spoils all that come after it.
pub proof fn stays_refused(start: Position, actions: [Action], count: Int) {
  require 0 <= count <= actions.size and replayed(start, actions[..count]) is none
  claim replayed(start, actions) is none

  if count < actions.size { stays_refused(start, actions[..actions.size - 1], count) }
}

// There's a move to make in any yard that's neither empty nor full.
pub proof fn some_move_is_allowed(tracks: [[Card]]) {
  require tracks.size == 8
  claim if tracks.any(cards => cards.size > 0) and tracks.any(cards => cards.size < 6) {
    any move: Move { is_allowed(tracks, move) }
  }

  if tracks.find_where(cards => cards.size > 0) is some(loaded)
      and tracks.find_where(cards => cards.size < 6) is some(free) {
    other = (free + 1) % 8
    prove is_allowed(tracks, Move { from: loaded, to: free, count: 1 })
      or is_allowed(tracks, Move { from: loaded, to: other, count: 1 })
      or is_allowed(tracks, Move { from: other, to: free, count: 1 })
  }
}

// The bonus for calling early has no bearing on what follows from a call.
pub proof fn bonus_changes_nothing(now: Position, early_turns: Int) {
  decreases (now.expected.size, now.tracks.sum(cards => cards.size))
  claim settled(Position { ..now, early_turns }) == Position { ..settled(now), early_turns }

  if next_event(now) is not none { bonus_changes_nothing(advanced(now), early_turns) }
}

// A batch can't jam a yard that's all but empty.
pub proof fn few_cards_never_jam(now: Position) {
  decreases (now.expected.size, now.tracks.sum(cards => cards.size))

  spec coming = if now.turns_left == 0 { batch_length(now) } else { 0 }
  claim if now.tracks.size == 8 and now.tracks.sum(cards => cards.size) + coming < 6 {
    not is_jammed(settled(now))
  }

  if next_event(now) is not none { few_cards_never_jam(advanced(now)) }
}

// Whether a card of the next batch is booked for this track, which is full and has no train ready.
pub spec fn is_blocked(now: Position, track: Track) -> Bool {
  now.tracks.size == 8
    and now.tracks[track].size >= 6
    and not is_ready(now.tracks[track])
    and any i in 0..batch_length(now) { now.expected[i].track == track }
}

// Nothing that happens by itself makes room on such a track, so the yard jams when its card is due.
pub proof fn stays_blocked(now: Position, track: Track) {
  require is_blocked(now, track)
  decreases (now.expected.size, now.tracks.sum(cards => cards.size))
  claim is_blocked(settled(now), track) and settled(now).turns_left == now.turns_left
  claim if now.turns_left == 0 { is_jammed(settled(now)) }

  if next_event(now) is not none { stays_blocked(advanced(now), track) }
}
