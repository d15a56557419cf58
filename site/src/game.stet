// A game in progress: the yard, the wagons that are still to come, the clock and the score.
import json { Json }
import ./card { Card }
import ./rulebook { Position }
import ./train { Train, is_ready }
import ./yard { Move, Track, Yard, track_count }

pub const batch_size = 4
pub const points_per_early_turn = 15
pub const points_per_spare_turn = 5

pub type Turns = Int where 1 <= it <= 99

// There are `interval` turns before each batch of arrivals, and `closing` turns after the last.
pub data Pace { interval: Turns, closing: Turns }

// A card that's on its way, and the track that it will be put on.
pub data Booking { track: Track, card: Card }

// What the player can do.
pub type Action = transfer(Move) | call_early
pub Action is Json

// What then happens by itself.
pub type Event = departure(Track) | arrival(Booking)

pub type Ending = cleared | jammed | closed
pub type Objection = not_now | nothing_to_call | track_full(Track) | yard_full

pub type Game {
  pub readonly yard: Yard,
  pub readonly expected: List<Booking>,
  pub readonly pace: Pace,
  pub readonly turns_left: Size,
  pub readonly departed: List<Train> = [],
  pub readonly early_turns: Size = 0,
  cards_dealt: Int,
}
  // Every card that was dealt is on its way, on a track or in a train that has left.
  claim @expected.size + @yard.card_count() + @departed.sum(it => it.length()) == @cards_dealt

// The game as the rulebook sees it.
pub spec fn Game.position(self) -> Position {
  Position {
    tracks: @yard.tracks,
    expected: @expected,
    pace: @pace,
    turns_left: @turns_left,
    departed: @departed,
    early_turns: @early_turns,
  }
}

pub fn Game.new(take start: Yard, take expected: List<Booking>, pace: Pace) -> Game {
  claim result.position() == Position {
    tracks: (old start).tracks,
    expected: old expected,
    pace,
    turns_left: if (old expected).is_empty() { pace.closing } else { pace.interval },
    departed: [],
    early_turns: 0,
  }

  turns_left = if expected.is_empty() { pace.closing } else { pace.interval }
  cards_dealt = start.card_count() + expected.size
  Game { yard: start, expected, pace, turns_left, cards_dealt }
}

// The cards that will come in together next, or that are left of the batch that's coming in now.
pub fn Game.next_batch(self) -> [Booking] {
  claim result == @expected[..rulebook.batch_length(@position())]

  if @expected.is_empty() { return [] }
  @expected[..(@expected.size - 1) % batch_size + 1]
}

// The tracks that would have no room if the next batch came in now.
pub fn Game.blocked_tracks(self) -> List<Track> { blocked_tracks(@yard, @next_batch()) }

pub fn blocked_tracks(shed: Yard, batch: [Booking]) -> List<Track> {
  List
    .filled_by(track_count, i => Track(i))
    .filter(track => shed.room(track) == 0 and batch.any(booking => booking.track == track))
}

// What has to happen before the player can go on.
pub fn Game.due(self) -> Event? {
  claim result == rulebook.next_event(@position())

  // A train that's ready always leaves first, and no other train does.
  claim (result is some(:departure(_))) == any cards in @yard.tracks { is_ready(cards) }
  claim if result is some(:departure(track)) { is_ready(@yard.tracks[track]) }

  // Cards arrive only when the turns have run out, in their order, and where there's room.
  claim if result is some(:arrival(booking)) {
    @turns_left == 0 and @expected.first() == booking and @yard.room(booking.track) > 0
  }

  if @yard.ready_track() is some(track) { return :departure(track) }
  booking = try @expected.first()
  if @turns_left > 0 or @yard.room(booking.track) == 0 { return none }
  :arrival(booking)
}

pub fn Game.ending(self) -> Ending? {
  // The game is won just when every card has come and gone.
  claim (result == :cleared)
    == (@expected.is_empty() and every cards in @yard.tracks { cards.is_empty() })

  // It's lost only when there's no action left to take.
  claim if result is not none {
    every action: Action { not rulebook.permits(@position(), action) }
  }

  // The player is never left with nothing to do in a game that hasn't ended.
  claim if result is none and @due() is none {
    any move: Move { rulebook.permits(@position(), :transfer(move)) }
      or rulebook.permits(@position(), :call_early)
  }

  claim (result == :jammed) == rulebook.is_jammed(@position())

  // It doesn't end while a train has yet to leave or a card to come in, even on the last turn.
  claim if @due() is not none { result is none }

  // The shed closes only after the last arrivals, when the turns have run out.
  claim if result == :closed { @expected.is_empty() and @turns_left == 0 }

  proof rulebook.some_move_is_allowed(@yard.tracks)
  proof rulebook.few_cards_never_jam(Position { ..@position(), turns_left: 0 })
  if @due() is not none { return none }
  if @expected.is_empty() and @yard.card_count() == 0 { return :cleared }
  if every track in 0..track_count { @yard.room(track) == 0 } { return :jammed }
  if @turns_left > 0 { return none }
  if @expected.is_empty() { :closed } else { :jammed }
}

// Whether the game would end in a jam if the turns ran out with the cards as they stand.
pub fn Game.would_jam(self) -> Bool {
  claim result == rulebook.would_jam(@position())

  var later = copy self
  later.turns_left = 0
  later.settle()
  later.ending() == :jammed
}

fn Game.is_players_turn(self) -> Bool { @due() is none and @ending() is none }

// Says why the next batch can't be called early, or returns none if it can.
pub fn Game.objection_to_calling(self) -> Objection? {
  claim (result is none) == rulebook.permits(@position(), :call_early)

  // A track is named only if it's booked and full, and the whole yard only if there's no such
  // track.
  claim if result is some(:track_full(track)) { rulebook.is_blocked(@position(), track) }
  claim if result == :yard_full {
    @next_batch().all(it => rulebook.has_room(@position(), it.track))
  }

  if not @is_players_turn() { return :not_now }
  if @expected.is_empty() { return :nothing_to_call }
  if not @would_jam() { return none }
  if @blocked_tracks().first() is some(track) { :track_full(track) } else { :yard_full }
}

// Takes the player's action, and leaves what follows from it to `advance`.
pub fn Game.act(edit self, action: Action) {
  claim succeeds == rulebook.permits(old @position(), action)
  claim if succeeds { @position() == rulebook.acted(old @position(), action) }
  claim if fails { identical(self, old self) }
  claim if succeeds { old @due() is none }
  claim @expected == old @expected and @departed == old @departed

  claim if succeeds and action is :transfer(move) {
    yard.is_allowed(old @yard.tracks, move) and @yard.tracks == yard.shunted(old @yard.tracks, move)
  }

  // A transfer takes one turn. Calling early gives up the rest, and each counts toward the bonus.
  claim if succeeds {
    old @turns_left > 0 and match action {
      :transfer(_) => @turns_left == old @turns_left - 1 and @early_turns == old @early_turns
      :call_early => @turns_left == 0 and @early_turns == old @early_turns + old @turns_left
    }
  }

  match action {
    :transfer(move) => {
      if not @is_players_turn() { fail Objection.not_now }
      @yard.transfer(move)
      @turns_left -= 1
    }
    :call_early => {
      if @objection_to_calling() is some(objection) { fail objection }
      @early_turns += @turns_left
      @turns_left = 0
    }
  }
}

// Makes the next thing happen that's due, and says what it was.
pub fn Game.advance(edit self) -> Event? {
  claim result == old @due()
  claim @position() == rulebook.advanced(old @position())
  claim if result is some(:departure(_)) {
    @departed.size == old @departed.size + 1 and @expected == old @expected
  }

  claim if result is some(:departure(track)) {
    @departed.last() == train.ready_on(old @yard.tracks[track])
  }

  claim if result is some(:arrival(booking)) {
    @expected == (old @expected)[1..]
      and @yard.tracks[booking.track] == old @yard.tracks[booking.track] + [booking.card]
  }

  event = try @due()
  match event {
    :departure(track) => @departed.push(@yard.dispatch(track))
    :arrival(booking) => {
      @yard.receive(booking.track, booking.card)
      @expected.remove(0)
      if @expected.size % batch_size == 0 {
        @turns_left = if @expected.is_empty() { @pace.closing } else { @pace.interval }
      }
    }
  }

  event
}

// Lets everything happen that's due.
pub fn Game.settle(edit self) {
  claim @due() is none
  claim @position() == rulebook.settled(old @position())
  claim terminates

  while @advance() is not none {
    invariant rulebook.settled(@position()) == rulebook.settled(old @position())
    decreases (@expected.size, @yard.card_count())
  }
}

// Takes an action, and lets all that follows from it happen.
pub fn Game.play(edit self, action: Action) {
  claim succeeds == rulebook.permits(old @position(), action)
  claim if succeeds { @position() == rulebook.played(old @position(), action) }
  claim if succeeds { @due() is none } else { identical(self, old self) }
  claim terminates

  // The rest say what must never happen to a player, without going by the rulebook's steps.
  // A move that's allowed isn't refused while the game is on.
  claim if action is :transfer(move) and yard.is_allowed(old @yard.tracks, move) {
    succeeds == (old @due() is none and old @ending() is none)
  }

  // A move costs one turn, and no card comes in while there's another.
  claim if succeeds and action is :transfer(_) and old @turns_left > 1 {
    @turns_left == old @turns_left - 1 and @expected == old @expected
  }

  // An early call never jams the yard.
  claim if succeeds and action == :call_early { @ending() != :jammed }

  // An early call brings in the whole batch, if no two of its cards are for the same track.
  claim if succeeds and action == :call_early and rulebook.batch_fits(old @position()) {
    @expected == (old @expected)[(old @next_batch().size)..] and @turns_left > 0
  }

  // No more than one batch comes in at a time, and a train that has left stays gone.
  claim @expected.size >= old @expected.size - 4
  claim @departed.size >= old @departed.size and @departed[..old @departed.size] == old @departed

  proof rulebook.bonus_changes_nothing(
    Position { ..@position(), turns_left: 0 },
    @early_turns + @turns_left,
  )
  @act(action)
  @settle()
}

pub fn Game.train_points(self) -> Int { @departed.sum(it => it.points()) }

pub fn Game.early_points(self) -> Int { @early_turns * points_per_early_turn }

// What an early call would earn now.
pub fn Game.call_bonus(self) -> Int { @turns_left * points_per_early_turn }

pub fn Game.spare_points(self) -> Int {
  if @ending() == :cleared { @turns_left * points_per_spare_turn } else { 0 }
}

pub fn Game.score(self) -> Int {
  claim result
    == @departed.sum(it => 20 * it.load + 10 * it.forward)
      + 15 * @early_turns
      + (if @ending() == :cleared { 5 * @turns_left } else { 0 })

  @train_points() + @early_points() + @spare_points()
}
