// The three shifts, and how a deal's number becomes its cards.
import json { Json }
import random
import time
import ./card { Card, Facing, Livery }
import ./game { Booking, Game, Pace, batch_size }
import ./yard { Track, Yard, track_count }

// Whatever isn't in a batch of arrivals is on the tracks from the start.
pub table Shift | title: Str    | liveries: Int | batches: Int | pace: Pace {
  branch        | "Branch line" | 2             | 3            | Pace { interval: 6, closing: 24 }
  main          | "Main line"   | 3             | 5            | Pace { interval: 6, closing: 28 }
  rush          | "Rush hour"   | 4             | 7            | Pace { interval: 5, closing: 40 }
}

pub Shift is Json

pub fn Shift.train_count(self) -> Int { @liveries * 3 }

pub const last_number = 99_999
pub type DealNumber = Int where 1 <= it <= last_number, "Deals are numbered from 1 to 99999."

// Everyone who plays on the same date gets the same number.
pub fn of_the_day(date: time.Date) -> DealNumber {
  DealNumber(Int(date.year).floor_mod(100) * 1000 + (Int(date.month) - 1) * 31 + Int(date.day))
}

// Each livery has three trains, and not a card to spare. So whichever train leaves, the cards that
// remain still make up the others.
fn deck(shift: Shift) -> List<Card> {
  var cards = List<Card>()
  for livery in Livery.all[..shift.liveries] {
    for load in 2..=4 {
      cards.push(Card { livery, kind: :locomotive(load), facing: :outward })
      for number in 1..=load {
        cards.push(Card { livery, kind: :wagon(number), facing: :outward })
      }
    }
  }

  cards
}

// The same shift and number always give the same game.
pub fn deal(shift: Shift, number: DealNumber) -> Game {
  var rng = random.stream(number, Int(shift))
  loop {
    dealt = lay_out(shift, edit rng)

    // Once in a long while, the shuffle makes a train by itself.
    if dealt.due() is none { return dealt }
  }
}

fn lay_out(shift: Shift, edit rng: random.Rng) -> Game {
  var cards = deck(shift)
  rng.shuffle(edit cards)
  for edit each_card in cards { each_card.facing = Facing.all[rng.below(2)] }

  // The cards of one batch are booked for different tracks.
  var expected = List<Booking>()
  for _ in 0..shift.batches {
    for track in rng.sample(List.filled_by(track_count, i => Track(i)), batch_size).sorted() {
      expected.push(Booking { track, card: cards.pop() else panic("the deck is too small") })
    }
  }

  var start = Yard()
  for i, each_card in cards { start.receive(i % track_count, each_card) }
  Game(start, expected, shift.pace)
}
