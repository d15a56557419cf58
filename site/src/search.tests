import random
import ./brute_force { allowed_moves }
import ./deal { DealNumber, Shift }
import ./game { Pace }
import ./notation { bookings_of, yard_of }

fn game_of(tracks: [Str], expected: Str, turns: game.Turns) -> Game {
  Game(yard_of(tracks), bookings_of(expected), Pace { interval: turns, closing: turns })
}

test "a hint is offered only if there are turns enough for it" {
  tracks = ["<g4 rL2>", "<g4 <r1", "<g4 <r2"]
  found = find_hint(game_of(tracks, "8:<b1", 3)) else panic("there should be a hint")
  expect found.moves.size == 3 and found.train.livery == :red
  expect find_hint(game_of(tracks, "8:<b1", 2)) is none
}

test "a hint may build a train backward, and then turn it" {
  found = find_hint(game_of(["<g4 <rL2", "<g4 r2> r1>"], "", 2))
  expect found?.moves == [Move { from: 0, to: 1, count: 1 }, Move { from: 1, to: 2, count: 3 }]
}

test "an arrival that would complete the train doesn't make a hint" {
  expect find_hint(game_of(["<rL2", "<r1"], "1:<r2", 1)) is none
}

test "a hint never leads into a jam" {
  tracks = ["<rL2 <r1", "<r2", "<g1 <g1 <g1 <g2 <g2 <g2"]
  expect find_hint(game_of(tracks, "4:<b1", 1)) is not none
  expect find_hint(game_of(tracks, "3:<b1", 1)) is none
}

test "moves that don't send out a train aren't accepted as a hint" {
  start = game_of(["<rL2 <r1", "<r2"], "", 5)
  finish = Move { from: 1, to: 0, count: 1 }
  expect check(start, [finish]) is not none
  expect check(start, []) is none
  expect check(start, [Move { from: 1, to: 2, count: 1 }]) is none
  expect check(start, [Move { from: 1, to: 0, count: 2 }]) is none
  expect check(start, [finish, Move { from: 0, to: 1, count: 1 }]) is none
}

// The slow and obvious search, which tries every move.
fn can_send_train(shed: Yard, turns: Int) -> Bool {
  if shed.ready_track() is not none { return true }
  turns > 0 and allowed_moves(shed).any(move => {
    var next = copy shed
    next.transfer(move)
    can_send_train(next, turns - 1)
  })
}

const short_trains = ["<rL3 <r1 r2> <b3", "<b2 <r1", "<bL2 b1>", "<r2 <r3 <rL2 <b1 <r4"]
const long_trains = ["<rL4 <r1 <b3", "<b2 <r4 <r3", "bL3> <r2", "<b1"]

// Returns whether there was a hint.
fn compare_searches(seed: Int, turns: game.Turns) -> Bool {
  var rng = random.new(seed)
  var shed = yard_of(if seed % 2 == 0 { short_trains } else { long_trains })
  for _ in 0..rng.between(1, 4 * turns) {
    shed.transfer(rng.choice(allowed_moves(shed)) else break)
  }

  if shed.ready_track() is not none { return true }
  is_found = find_hint(Game(shed, [], Pace { interval: turns, closing: turns })) is not none
  expect is_found == can_send_train(shed, turns)
  is_found
}

test "the search finds a train just when trying every move does" {
  set_time_limit(120s)
  (turns, seeds) = each((1, 100), (2, 100), (3, 16))
  found = List.filled_by(seeds, seed => compare_searches(seed, turns))
  expect found.has(true) and found.has(false)
}

test "following a hint in a real deal sends out its train before any card arrives" {
  set_time_limit(120s)
  var played = deal.deal(each(Shift.branch, Shift.main, Shift.rush), DealNumber(each(1..=4)))
  while played.ending() is none {
    found = find_hint(played) else {
      played.play(:call_early) catch _ { return }
      continue
    }

    (waiting, sent) = (played.expected.size, played.departed.size)
    for move in found.moves[..found.moves.size - 1] { played.play(:transfer(move)) }
    played.act(:transfer(found.moves[found.moves.size - 1]))
    _ = played.advance()
    expect played.expected.size == waiting and played.departed[sent..] == [found.train]
    played.settle()
    expect played.ending() != :jammed
  }
}
