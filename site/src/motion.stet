// Breaks an action into scenes, and works out where things are at each moment of one. The game has
// already moved on by then, so nothing here can change its outcome.
import ./card { Card }
import ./game { Action, Game, batch_size }
import ./plan { Spot, berth, card_pitch, queue }
import ./rulebook { Position }
import ./train { Train, train_of }
import ./yard { Move, Track }

// Cards that go over the turntable. The first of them leads, from one spot to the other.
pub data Crossing { cards: List<Card>, from: Spot, to: Spot }

pub type Motion = transfer(Move, Crossing) | arrival(Crossing) | departure(Track, Train)
pub data Scene { before: Game, motion: Motion }

// Whether a scene carries just the cards of this move, from where they stand to where they land.
spec fn Scene.shows_move(self, move: Move) -> Bool {
  :transfer(shown, crossing) = @motion else return false
  (source, target) = (@before.yard.tracks[move.from], @before.yard.tracks[move.to])
  shown == move
    and crossing.cards.size == move.count
    and move.count <= source.size
    and (every i in 0..move.count { crossing.cards[i] == source[source.size - 1 - i] })
    and identical(crossing.from, berth(move.from, source.size - 1))
    and identical(crossing.to, berth(move.to, target.size))
}

// Whether a scene shows what the rules make happen next.
spec fn Scene.shows_next_event(self) -> Bool {
  event = rulebook.next_event(@before.position()) else return false
  match event {
    :departure(track) => @motion is :departure(shown, leaving)
      and shown == track
      and leaving == train_of(@before.yard.tracks[track])
    :arrival(booking) => @motion is :arrival(crossing)
      and crossing.cards == [booking.card.turned()]
      and identical(crossing.to, berth(booking.track, @before.yard.tracks[booking.track].size))
  }
}

// Whether these scenes show each event between two positions, in order, and nothing else.
spec fn show_events(scenes: [Scene], from: Position, to: Position) -> Bool {
  last = scenes.last() else return from == to
  last.shows_next_event()
    and rulebook.advanced(last.before.position()) == to
    and show_events(scenes[..scenes.size - 1], from, last.before.position())
}

// Fails if the rules refuse the action.
pub fn scenes_of(start: Game, action: Action) -> List<Scene> {
  spec now = start.position()
  spec moves = if action is :transfer(_) { 1 } else { 0 }

  claim succeeds == rulebook.permits(now, action)
  claim if succeeds and action is :transfer(move) {
    result.size > 0 and result[0].before.position() == now and result[0].shows_move(move)
  }

  // The scenes end just where playing the action does.
  claim if succeeds {
    show_events(result[moves..], rulebook.acted(now, action), rulebook.played(now, action))
  }

  var played = copy start, scenes = List<Scene>()
  played.act(action)
  if action is :transfer(move) {
    scenes.push(Scene { before: start, motion: :transfer(move, transfer_crossing(start, move)) })
  }

  loop {
    invariant scenes.size >= moves
      and show_events(scenes[moves..], rulebook.acted(now, action), played.position())
    invariant rulebook.settled(played.position()) == rulebook.played(now, action)

    before = copy played
    motion: Motion = match played.advance() else return scenes {
      :arrival(booking) => :arrival(arrival_crossing(before, booking))
      :departure(track) => :departure(track, played.departed[before.departed.size])
    }

    scenes.push(Scene { before, motion })
  }
}

fn transfer_crossing(before: Game, move: Move) -> Crossing {
  source = before.yard.tracks[move.from]
  Crossing {
    cards: source[source.size - move.count..].reversed(),
    from: berth(move.from, source.size - 1),
    to: berth(move.to, before.yard.tracks[move.to].size),
  }
}

fn arrival_crossing(before: Game, booking: game.Booking) -> Crossing {
  Crossing {
    cards: [booking.card.turned()],
    from: queue(batch_size - before.next_batch().size),
    to: berth(booking.track, before.yard.tracks[booking.track].size),
  }
}

pub fn Scene.milliseconds(self) -> F64 {
  match @motion {
    :transfer(..) => 1150.0
    :arrival(_) => 720.0
    :departure(..) => 1500.0
  }
}

// The cards that stand still on a track during this scene.
pub fn Scene.standing(self, track: Track) -> [Card] {
  cards = @before.yard.tracks[track]
  match @motion {
    :transfer(move, _) if move.from == track => cards[..cards.size - move.count]
    :departure(leaving, _) if leaving == track => []
    else => cards
  }
}

pub data Placed { card: Card, spot: Spot }

// The cards that move. `progress` runs from 0 to 1.
pub fn Scene.rolling(self, progress: F64) -> List<Placed> {
  match @motion {
    :transfer(_, crossing) | :arrival(crossing) => crossing.rolling(progress)
    :departure(track, train) => leaving_cards(@before.yard.tracks[track], track, train, progress)
  }
}

// The bridge's bearing, if it was at `resting` when the scene began.
pub fn Scene.bridge(self, resting: F64, progress: F64) -> F64 {
  match @motion {
    :transfer(_, crossing) | :arrival(crossing) => {
      // Either end of the bridge will do for taking the cards on.
      line_up = shortest_turn(crossing.from.bearing - resting, 180.0)
      resting + line_up * ease(progress, 0.0, 0.14) + crossing.turn(progress)
    }
    :departure(..) => resting
  }
}

// The cards roll on at one end of the bridge and off at the other, which is what reverses them.
fn Crossing.rolling(self, progress: F64) -> List<Placed> {
  centered = -card_pitch * F64(@cards.size - 1) / 2.0
  lead = @from.distance
    + (centered - @from.distance) * ease(progress, 0.04, 0.36)
    - (@to.distance + centered) * ease(progress, 0.7, 1.0)
  bearing = @from.bearing + @turn(progress)
  List.filled_by(@cards.size, i => Placed {
    card: @cards[i],
    spot: Spot { bearing, distance: lead + F64(i) * card_pitch },
  })
}

fn Crossing.turn(self, progress: F64) -> F64 {
  shortest_turn(@to.bearing + 180.0 - @from.bearing, 360.0) * ease(progress, 0.36, 0.7)
}

// The train gathers speed, and whatever stood behind it rolls up to the door.
fn leaving_cards(cards: [Card], track: Track, train: Train, progress: F64) -> List<Placed> {
  List.filled_by(cards.size, place => {
    gone = if place < train.length() {
      steamed(progress)
    } else {
      F64(train.length()) * card_pitch * ease(progress, 0.55, 1.0)
    }

    start = berth(track, place)
    Placed { card: cards[place], spot: Spot { ..start, distance: start.distance + gone } }
  })
}

// How far a departing train has gone.
pub fn steamed(progress: F64) -> F64 { 900.0 * progress * progress * (0.6 + 0.4 * progress) }

// The smallest turn that ends up like `angle`, for something that looks the same every `period`.
fn shortest_turn(angle: F64, period: F64) -> F64 { angle - period * (angle / period).round() }

// Goes smoothly from 0 to 1, as `progress` goes from `start` to `end`.
fn ease(progress: F64, start: F64, end: F64) -> F64 {
  part = ((progress - start) / (end - start)).clamp(0.0, 1.0)
  part * part * (3.0 - 2.0 * part)
}
