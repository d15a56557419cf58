import random
import ./brute_force { allowed_moves }
import ./card { Card, Kind, Load, Number }
import ./deal { DealNumber, Shift }
import ./game { Pace }
import ./notation { yard_of }
import ./outlook
import ./stories { laid_out }
import ./yard { Track }

// That many turns before the arrivals, and as many after them.
fn in_turns(turns: game.Turns) -> Pace { Pace { interval: turns, closing: turns } }

test "a hint is offered only if there are turns enough for it" {
  tracks = ["<g4 rL2>", "<g4 <r1", "<g4 <r2"]
  found = find_hint(laid_out(tracks, "8:<b1", in_turns(3))) else panic("there should be a hint")
  expect found.moves.size == 3 and found.train.livery == :red
  expect find_hint(laid_out(tracks, "8:<b1", in_turns(2))) is none
}

test "a hint may build a train backward, and then turn it" {
  found = find_hint(laid_out(["<g4 <rL2", "<g4 r2> r1>"], "", in_turns(2)))
  expect found?.moves == [Move { from: 0, to: 1, count: 1 }, Move { from: 1, to: 2, count: 3 }]
}

test "an arrival that would complete the train doesn't make a hint" {
  expect find_hint(laid_out(["<rL2", "<r1"], "1:<r2", in_turns(1))) is none
}

test "a hint isn't offered if the arrivals straight after its last move would jam the yard" {
  tracks = ["<rL2 <r1", "<r2", "<g1 <g1 <g1 <g2 <g2 <g2"]
  expect find_hint(laid_out(tracks, "4:<b1", in_turns(1))) is not none
  expect find_hint(laid_out(tracks, "3:<b1", in_turns(1))) is none
}

test "moves that don't send out a train aren't accepted as a hint" {
  start = laid_out(["<rL2 <r1", "<r2"], "", in_turns(5))
  finish = Move { from: 1, to: 0, count: 1 }
  expect check(start, [finish]) is not none
  expect check(start, []) is none
  expect check(start, [Move { from: 1, to: 2, count: 1 }]) is none
  expect check(start, [Move { from: 1, to: 0, count: 2 }]) is none
  expect check(start, [finish, Move { from: 0, to: 1, count: 1 }]) is none
}

// The slow and obvious search, which tries every move.
fn can_send_train(shed: Yard, turns: Int) -> Bool {
  if shed.ready_track() is not none { return true }
  turns > 0 and allowed_moves(shed).any(move => {
    var next = copy shed
    next.transfer(move)
    can_send_train(next, turns - 1)
  })
}

const short_trains = ["<rL3 <r1 r2> <b3", "<b2 <r1", "<bL2 b1>", "<r2 <r3 <rL2 <b1 <r4"]
const long_trains = ["<rL4 <r1 <b3", "<b2 <r4 <r3", "bL3> <r2", "<b1"]

// Returns whether there was a hint.
fn compare_searches(seed: Int, turns: game.Turns) -> Bool {
  var rng = random.new(seed)
  var shed = yard_of(if seed % 2 == 0 { short_trains } else { long_trains })
  for _ in 0..rng.between(1, 4 * turns) {
    shed.transfer(rng.choice(allowed_moves(shed)) else break)
  }

  if shed.ready_track() is not none { return true }
  is_found = find_hint(Game(shed, [], in_turns(turns))) is not none
  expect is_found == can_send_train(shed, turns)
  is_found
}

test "the search finds a train just when trying every move does" {
  set_time_limit(120s)
  (turns, seeds) = each((1, 100), (2, 100), (3, 16))
  found = List.filled_by(seeds, seed => compare_searches(seed, turns))
  expect found.has(true) and found.has(false)
}

test "following a hint in a real deal sends out its train before any card arrives" {
  set_time_limit(120s)
  var played = deal.deal(each(Shift.branch, Shift.main, Shift.rush), DealNumber(each(1..=4)))
  while played.ending() is none {
    found = find_hint(played) else {
      played.play(:call_early) catch _ { return }
      continue
    }

    (waiting, sent) = (played.expected.size, played.departed.size)
    for move in found.moves[..found.moves.size - 1] { played.play(:transfer(move)) }
    played.act(:transfer(found.moves[found.moves.size - 1]))
    _ = played.advance()
    expect played.expected.size == waiting and played.departed[sent..] == [found.train]
    played.settle()
    expect played.ending() != :jammed
  }
}

fn rush_hour(number: DealNumber, calls: Int) -> Game {
  var played = deal.deal(:rush, number)
  for _ in 0..calls { played.play(:call_early) }
  played
}

// The slow and obvious way to tell whether the batch can come in, which tries every move to the
// end.
fn can_survive(now: Game, waiting: Int) -> Bool {
  if now.ending() == :jammed { return false }
  if now.expected.size < waiting { return true }
  allowed_moves(now.yard).any(move => {
    var next = copy now
    next.play(:transfer(move))
    can_survive(next, waiting)
  })
}

fn after_moves(start: Game, moves: [Move]) -> Game {
  var played = copy start
  for move in moves { played.play(:transfer(move)) }
  played
}

test "a hint that loses the game gives way to a safe one, even a longer one, or to none" {
  (number, calls, length) =
    each((462, 1, some(4)), (608, 4, some(4)), (691, 3, none), (19, 3, some(2)))
  start = rush_hour(number, calls)
  found = find_hint(start)
  expect found.map(it => it.moves.size) == length
  if found is some(safe) {
    expect can_survive(after_moves(start, safe.moves), start.expected.size)
  }
}

test "of two ways to the same train, only the one that leaves time to make room is a hint" {
  start = rush_hour(462, 1)
  finish: List<Move> = [Move { from: 6, to: 0, count: 1 }, Move { from: 1, to: 0, count: 2 }]
  safe: List<Move> = [Move { from: 0, to: 4, count: 3 }, Move { from: 1, to: 5, count: 2 }] + finish
  fatal: List<Move> =
    [Move { from: 0, to: 2, count: 3 }, Move { from: 1, to: 3, count: 2 }] + finish
  expect after_moves(start, fatal).departed.size == 1
  expect check(start, safe) is not none and check(start, fatal) is none
  expect find_hint(start) is some(found) and found.moves[..2] != fatal[..2]
}

// The search once gave up here, and the page said "No hint".
test "a hint is found for a train that's buried in rush hour" {
  var played = deal.deal(:rush, 46766)
  played.play(:transfer(Move { from: 4, to: 0, count: 1 }))
  found = find_hint(played) else panic("there should be a hint")
  expect found.train.livery == :green and found.train.load == 2
  expect found.moves == [
    Move { from: 2, to: 0, count: 1 },
    Move { from: 6, to: 0, count: 1 },
    Move { from: 2, to: 6, count: 2 },
  ]
}

// The positions of a game whose player mostly takes the hint, and otherwise moves at random.
fn positions_in(shift: Shift, number: DealNumber) -> List<Game> {
  var played = deal.deal(shift, number), rng = random.new(number), seen = List<Game>()
  while played.ending() is none {
    seen.push(played)
    advice = if rng.chance(0.7) { find_hint(played)?.moves.first() } else { none }
    move = advice else rng.choice(allowed_moves(played.yard)) else panic("there's no move")
    played.play(:transfer(move))
  }

  seen
}

// The length of the shortest hint, by trying every first move and searching only for the rest. If
// the search agrees with this at every depth, then it agrees with trying every move throughout.
fn shortest_by_first_moves(start: Game) -> Int? {
  allowed_moves(start.yard)
    .filter_map(move => {
      var next = copy start
      next.act(:transfer(move))
      if next.yard.ready_track() is not none {
        next.settle()
        return if outlook.gets_through(next, start.expected.size - start.next_batch().size) {
          1
        } else {
          none
        }
      }

      var search = Search { yard: next.yard }
      for turns in 1..=min(3, next.turns_left) {
        if search.explore(next, turns) { return 1 + turns }
      }

      none
    })
    .min()
}

test "in real deals, no first move leads to a hint that the search misses, or to a shorter one" {
  set_time_limit(120s)
  var lengths = Set<Int?>()
  shift = each(Shift.branch, Shift.main, Shift.rush)
  for number in 1..=8 {
    for start in positions_in(shift, number) {
      length = find_hint(start).map(it => it.moves.size)
      expect length == shortest_by_first_moves(start)
      lengths.add(length)
    }
  }

  expect lengths.size == 5
}

// A yard with a train at one door, and the rest of a real deal's first `count` cards anywhere.
fn yard_with_train(dealt: Game, count: Int, edit rng: random.Rng) -> Yard {
  var cards = dealt.yard.tracks.flat_map(it => it) + dealt.expected.map(it => it.card)
  var shed = Yard()
  (door, load) = (Track(rng.below(8)), Load(rng.between(2, 4)))
  for place in 0..=load {
    kind: Kind = if place == 0 { :locomotive(load) } else { :wagon(Number(place)) }
    at = cards.find_where(it => it.livery == :red and it.kind == kind)
      else panic("a card is missing")
    taken = cards.remove(at)
    shed.receive(door, if place == 0 { Card { ..taken, facing: :outward } } else { taken })
  }

  for other in cards[..min(count, cards.size)] {
    free = List.filled_by(8, i => Track(i)).filter(it => shed.room(it) > 0)
    shed.receive(rng.choice(free) else panic("the yard is full"), other)
  }

  shed
}

// Every move can be taken back by another, so this knows of a hint without searching for it.
test "a train that was broken up by four moves is put together again" (
  shift: Shift,
  number: DealNumber,
) {
  set_time_limit(120s)
  var rng = random.new(number)
  for _ in 0..10 {
    var shed = yard_with_train(deal.deal(shift, number), rng.between(0, 42), edit rng)
    for made in 1..=4 {
      move = rng.choice(allowed_moves(shed).filter(it => is_near_train(shed, it))) else break
      shed.transfer(move)
      if shed.ready_track() is not none { continue }
      expect candidates(shed, made, [], made).has(Move { ..move, from: move.to, to: move.from })
      expect find_hint(Game(shed, [], in_turns(made))) is not none
    }
  }
}

// Whether a move takes or covers a red card, which most moves in a full yard wouldn't.
fn is_near_train(shed: Yard, move: Move) -> Bool {
  source = shed.tracks[move.from]
  source[source.size - move.count..].any(it => it.livery == :red)
    or shed.tracks[move.to].last()?.livery == :red
}

// A yard whose nearest train is from one to four moves away, and some of whose fullest tracks are
// booked.
fn crowded_game(number: DealNumber, turns: game.Turns) -> Game {
  var rng = random.new(number)
  (dealt, distance) = (deal.deal(:rush, number), rng.between(1, min(turns, 4)))
  loop {
    var shed = yard_with_train(dealt, rng.between(26, 39), edit rng)
    for _ in 0..distance {
      shed.transfer(
        rng.choice(allowed_moves(shed).filter(it => is_near_train(shed, it))) else break
      )
    }

    if shed.ready_track() is not none or not prospects(shed, distance - 1).is_empty() { continue }
    fullest = List.filled_by(8, i => Track(i)).sorted_by(it => shed.room(it))[rng.below(4)..].list()
    batch = List.filled_by(4, i => Booking { ..dealt.expected[i], track: fullest[i] })
    return Game(shed, batch, Pace { interval: turns, closing: 9 })
  }
}

// Whether just this many moves can send out a train and leave a way through the arrivals. This
// tries every move.
fn has_hint_of(length: Int, now: Game, waiting: Int) -> Bool {
  allowed_moves(now.yard).any(move => {
    var next = copy now
    next.act(:transfer(move))
    if next.yard.ready_track() is none {
      return length > 1 and has_hint_of(length - 1, next, waiting)
    }

    next.settle()
    length == 1 and can_survive(next, waiting)
  })
}

test "in a crowded yard, the hint is as short as any that trying every move finds and survives" {
  set_time_limit(120s)
  (turns, deals) = each((2, 100), (3, 60))
  var lengths = Set<Int?>()
  for number in 1..=deals {
    start = crowded_game(number, turns)
    length = find_hint(start).map(it => it.moves.size)
    expect length == List.filled_by(turns, i => i + 1).first_where(it => has_hint_of(it, start, 4))
    lengths.add(length)
  }

  expect lengths.size == turns + 1
}

test "in a crowded yard, no first move leads to a hint that the search misses, or to a shorter one" {
  set_time_limit(120s)
  turns = each(4, 5)
  var lengths = Set<Int?>()
  for number in 1..=60 {
    start = crowded_game(number, turns)
    length = find_hint(start).map(it => it.moves.size)
    expect length == shortest_by_first_moves(start)
    lengths.add(length)
  }

  expect lengths.size == 5
}

// The page waits for the search after every move.
fn work_for(start: Game) -> Int {
  var search = Search { yard: start.yard }
  _ = search.deepen(start)
  search.positions
}

test "the search looks at only a few positions in most of a game" {
  set_time_limit(120s)
  shift = each(Shift.branch, Shift.main, Shift.rush)
  work = List.filled_by(30, i => positions_in(shift, i + 1)).flat_map(it => it).map(work_for)
  expect work.sum() <= 10 * work.size and work.all(it => it <= 1000)
}

// This was the worst of 169,000 positions in rush hour.
test "the search is still short when there are many ways to a train, and each ends in a jam" {
  set_time_limit(120s)
  crowded = laid_out(
    [
      "<y3 <r2 <y1",
      "<r1",
      "y2> <b2 yL3>",
      "<g4 b1> b2> <b4",
      "<y3 y2> <g1 <g2 <r3 <gL3",
      "g3> y2> <rL4 r1>",
      "<rL3 rL2> b1> bL2>",
      "yL2> b2> y1>",
    ],
    "4:<r2 5:<y1 6:<b1 7:r4>",
    in_turns(4),
  )
  expect find_hint(crowded) is none and work_for(crowded) <= 10_000
}

// The red train is two moves away, but three booked tracks are full. A search that counts on having
// all four turns for the train looks at 74,000 positions here.
test "the search is still short when making room takes the turns that a train would need" {
  crowded = laid_out(
    [
      "<rL2 r1> <b1 <r1",
      "g2> g1> yL4> yL3> <r2 y1>",
      "y1>",
      "<rL4 <b2 <bL3 <bL4 g1> y3>",
      "<b2 <y3 <y1",
      "<r1 <r2",
      "r3> <b2 r2> <r4 b1> <g2",
      "b1> <y2 <b4 g3>",
    ],
    "2:<y2 3:<g1 4:<b3 7:<g4",
    in_turns(4),
  )
  expect find_hint(crowded) is none and work_for(crowded) <= 1000
}

test "the search is short in crowded yards whose fullest tracks are booked" {
  set_time_limit(120s)
  turns = each(3, 4, 5)
  for number in 1..=100 { expect work_for(crowded_game(number, turns)) <= 10_000 }
}

// This hint took the longest to find in those positions.
test "the search doesn't give up on a hint that's hard to find" {
  set_time_limit(120s)
  crowded = laid_out(
    [
      "<yL2 b1> bL4> y4> <gL3 <rL4",
      "bL3>",
      "<b2 <r1 y2> <y1 <r1",
      "rL3> <g1 b2> rL2> <r2 y2>",
      "r2>",
      "<r1 <g1 <b3",
      "r2> <b1",
    ],
    "2:y2> 4:r4> 5:yL4> 8:<g3",
    in_turns(4),
  )
  expect find_hint(crowded) is not none and work_for(crowded) <= 10_000
}
