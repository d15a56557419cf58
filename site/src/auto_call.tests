import ./deal { DealNumber, Shift }
import ./stories { game_of, opening, steps_of }

// Whether a call follows the last of these steps, with the switch on.
fn calls_after(shift: Shift, number: DealNumber, line: Str, way: Str = "") -> Bool {
  (played, last) = (line[..max(0, line.size - 4)], steps_of(line).last() else panic("no steps"))
  steps = steps_for(game_of(shift, number, played), last, true, steps_of(way))
  expect steps == [last] or steps == [last, :call_early]
  steps.size == 2
}

test "a move that sends out one train or two is followed by one call" {
  expect calls_after(:branch, 27, "382")
  expect calls_after(:branch, 1, "C 512 184")
}

test "nothing is called after a move that sends out no train, or brings in the arrivals itself" {
  expect not calls_after(:branch, 27, "121")
  expect not calls_after(:branch, 27, "382 121")
  expect not calls_after(:branch, 27, "121 211 121 211 121 382")
}

test "nothing is called if no cards are left to come, or the call would be refused" {
  expect not calls_after(:branch, 29, "{opening} 711")
  expect not calls_after(:rush, 162, "243 181")
}

test "nothing is called with the switch off" {
  move = steps_of("382")
  expect steps_for(game_of(:branch, 27, ""), move[0], false, []) == move
}

test "a train that leaves at a call by hand calls nothing more" {
  start = game_of(:branch, 119, "262 122 312 613")
  expect game_of(:branch, 119, "262 122 312 613 C").departed.size > start.departed.size
  expect steps_for(start, :call_early, true, []) == [:call_early]
}

test "a call is held back only where it would leave the way that the move has followed" {
  expect not calls_after(:branch, 27, "382", way: "382 121 C")
  expect calls_after(:branch, 27, "382", way: "382 C 121")
  expect calls_after(:branch, 27, "382", way: "121 382")
}
