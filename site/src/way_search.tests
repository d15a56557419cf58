import random
import ./brute_force { allowed_moves }
import ./deal { DealNumber, Shift }
import ./notation { bookings_of, yard_of }
import ./stories { game_of, steps_of, to_a_dead_end, to_the_last_turn }
import ./way

fn steps_from(start: Game) -> List<Action>? { find_steps(puzzle_of(start)) }

// Whatever the search finds has to win by the real rules.
fn has_way(start: Game) -> Bool {
  steps = steps_from(start) else return false
  expect way.check(start, steps) is not none
  true
}

test "a way is found from the start of at least 95 of each shift's first 100 deals" {
  set_time_limit(300s)
  shift = each(Shift.branch, Shift.main, Shift.rush)
  numbers = List.filled_by(100, i => DealNumber(i + 1))
  expect numbers.count(number => has_way(deal.deal(shift, number))) >= 95
}

test "a win on the last turn is found, and none in a game that's lost or is about to be" {
  expect steps_from(game_of(:branch, 29, to_the_last_turn)) == steps_of("711")
  expect steps_from(game_of(:branch, 29, "{to_the_last_turn} 721")) is none
  expect steps_from(game_of(:rush, 462, to_a_dead_end)) is none
}

test "the search calls early when there's nothing to move" {
  empty = Game(yard_of([]), bookings_of("1:<rL2 2:<r1 3:<r2"), Pace { interval: 5, closing: 2 })
  expect steps_from(empty) == steps_of("C 211 311")
}

test "what's found after careless play wins by the real rules" {
  set_time_limit(300s)
  var rng = random.new(14), found = 0
  for number in 1..=30 {
    var played = deal.deal(Shift.all[number % 3], number)
    for _ in 0..rng.below(20) {
      steps = allowed_moves(played.yard).map(it => Action.transfer(it)) + [Action.call_early; 20]
      played.play(steps[rng.below(steps.size)]) catch _ { continue }
    }

    if has_way(played) { found += 1 }
  }

  expect found >= 20
}

// Tries every move, in a game whose cards have all arrived.
fn can_be_won(now: Game) -> Bool {
  if now.ending() is some(ending) { return ending == :cleared }
  allowed_moves(now.yard).any(move => {
    var next = copy now
    next.play(:transfer(move)) catch _ { panic("the move is allowed") }
    can_be_won(next)
  })
}

test "with two turns left, a way is found just when trying every move finds one" {
  set_time_limit(120s)
  var outcomes = Set<Bool>()
  for number in 1..=10 {
    var played = deal.deal(:branch, number)
    steps = steps_from(played) else panic("deal {number} has a way")
    for done, step in steps {
      if steps.size - done <= 3 {
        hurried = Game(played.yard, [], Pace { interval: 2, closing: 2 })
        expect has_way(hurried) == can_be_won(hurried)
        outcomes.add(has_way(hurried))
      }

      played.play(step)
    }
  }

  expect outcomes.size == 2
}
