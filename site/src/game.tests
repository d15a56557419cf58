import random
import ./brute_force { allowed_moves }
import ./card { Kind, Livery }
import ./deal { DealNumber, Shift }
import ./notation { bookings_of, yard_of }
import ./stories { laid_out }

const brisk = Pace { interval: 2, closing: 3 }

fn shunt(from: Track, to: Track, count: Int) -> Action { :transfer(Move { from, to, count }) }

test "a batch arrives after its turns, and the last is followed by the closing turns" {
  var game = laid_out(["<r1"], "1:<b1 2:<b2 3:<b3 4:b4> 5:<g1 6:<g2 7:<g3 8:<g4", brisk)
  game.play(shunt(0, 1, 1))
  expect game.turns_left == 1 and game.yard == yard_of(["", "r1>"])
  game.play(shunt(1, 2, 1))
  expect game.turns_left == 2 and game.yard == yard_of(["<b1", "<b2", "<r1 <b3", "b4>"])
  expect game.next_batch() == bookings_of("5:<g1 6:<g2 7:<g3 8:<g4")
  game.play(:call_early)
  expect game.turns_left == 3 and game.expected.is_empty()
  expect game.play(:call_early) fails Objection.nothing_to_call
}

test "calling early earns a bonus for each turn that's given up" {
  var game = laid_out(["<r1"], "1:<b1 2:<b2 3:<b3 4:b4> 5:<g1 6:<g2 7:<g3 8:<g4", brisk)
  game.play(:call_early)
  expect game.score() == 30
  game.play(shunt(0, 1, 1))
  game.play(:call_early)
  expect game.score() == 45
}

test "a train that's made on the last turn leaves in time to make room" {
  var game = laid_out(["<rL2 <r1", "<g1 <g2 <g3 r2> <b1"], "1:<y1", brisk)
  game.play(shunt(1, 2, 1))
  game.play(shunt(1, 0, 4))
  expect game.departed.size == 1 and game.yard.tracks[0].size == 4 and game.ending() is none
}

test "an arrival can complete a train, and one train can follow another" {
  var game = laid_out(["<rL2 <r1"], "1:r2>", brisk)
  game.play(:call_early)
  expect game.ending() == :cleared
  expect game.score() == 50 + 30 + 15

  var double = laid_out(["<rL2 <r1", "b2> b1> bL2> r2>"], "", brisk)
  double.play(shunt(1, 0, 4))
  expect double.departed.map(it => it.livery) == [:red, :blue]
}

test "a card that has no room jams the yard, and can't be called" {
  var game = laid_out(["<r1 <r1 <r1 <r2 <r2 <r2", "<b1"], "1:<g1", brisk)
  expect game.play(:call_early) fails Objection.track_full(0)
  game.play(shunt(1, 2, 1))
  game.play(shunt(2, 1, 1))
  expect game.ending() == :jammed
  expect game.play(shunt(0, 3, 1)) fails Objection.not_now
}

const five = "<g1 <g1 <g1 <g2 <g2"
const six = "<r1 <r1 <r1 <r2 <r2 <r2"

test "a call is refused if it would fill the last free place, and not if it would leave one" {
  batch = "1:<b1 2:<b2 3:<b3 4:<b4"
  var game = laid_out([five, five, five, five, six, six, six, six], batch, brisk)
  expect game.play(:call_early) fails Objection.yard_full
  var roomier = laid_out([five, five, five, five, five, six, six, six], batch, brisk)
  roomier.play(:call_early)
  expect roomier.yard.card_count() == 47 and roomier.ending() is none
}

// A train is at most five cards long, so a track's sixth card never completes one. That's why two
// cards are booked for track 1 here, though no deal does that.
test "a call onto 44 cards is accepted if one of its cards completes a train" {
  tracks = ["<bL4 <b1 <b2 <b3", five, five, six, six, six, six, six]
  var game = laid_out(tracks, "1:<b4 1:<y1 2:<y2 3:<y3", brisk)
  expect game.yard.card_count() == 44
  game.play(:call_early)
  expect game.departed.size == 1 and game.yard.card_count() == 43 and game.ending() is none
  var unlucky = laid_out(tracks, "1:<y4 1:<y1 2:<y2 3:<y3", brisk)
  expect unlucky.play(:call_early) fails Objection.yard_full
}

test "a yard with no room at all is jammed" {
  expect laid_out([six; 8], "", brisk).ending() == :jammed
}

test "the shed closes when the last turns run out, unless the last one clears it" {
  var game = laid_out(["r2> r1> rL2>"], "", brisk)
  game.play(shunt(0, 1, 1))
  game.play(shunt(1, 0, 1))
  var late = copy game
  late.play(shunt(0, 1, 1))
  expect late.ending() == :closed and late.score() == 0
  game.play(shunt(0, 1, 3))
  expect game.ending() == :cleared and game.score() == 60
}

test "an empty yard isn't cleared while cards are still to come" {
  expect laid_out([], "1:<r1", brisk).ending() is none
}

// How many there are of each card, counting those that have left.
fn census(game: Game) -> List<Int> {
  var cards = game.yard.tracks.flat_map(it => it) + game.expected.map(it => it.card)
  var kinds = cards.map(it => (it.livery, it.kind))
  for left in game.departed {
    kinds.push((left.livery, :locomotive(left.load)))
    for number in 1..=left.load { kinds.push((left.livery, :wagon(number))) }
  }

  all_kinds = [
    Kind.locomotive(2), :locomotive(3), :locomotive(4), :wagon(1), :wagon(2), :wagon(3), :wagon(4),
  ]
  Livery.all.flat_map(livery => all_kinds.map(kind => kinds.count(it => it == (livery, kind))))
}

test "careless play keeps every card, is never stuck, and gets the whole of each batch it calls" (
  shift: Shift,
  number: DealNumber,
) {
  var game = deal.deal(shift, number), rng = random.new(number)
  dealt = census(game)
  while game.ending() is none {
    if rng.chance(0.1) and game.objection_to_calling() is none {
      waiting = game.expected.size
      game.play(:call_early)
      expect game.expected.size == waiting - 4
    } else {
      game.play(:transfer(rng.choice(allowed_moves(game.yard)) else panic("there's no move")))
    }
  }

  expect census(game) == dealt
}
