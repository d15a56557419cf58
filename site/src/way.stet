// What a way to win promises. Only `check` can make one, so neither the search nor the browser's
// storage needs any trust.
import ./game { Action, Game }
import ./rulebook { Position, replayed }

// `score` is the final score, once the last of the steps has cleared the shed.
pub type Way { pub readonly steps: List<Action>, pub readonly score: Int }

// Whether the rules accept each of these steps in turn, and they end in a cleared shed with this
// score.
pub spec fn wins(start: Position, steps: [Action], score: Int) -> Bool {
  end = replayed(start, steps) else return false
  is_cleared(end)
    and score
      == end.departed.sum(it => 20 * it.load + 10 * it.forward)
        + 15 * end.early_turns
        + 5 * end.turns_left
}

spec fn is_cleared(now: Position) -> Bool {
  now.expected.is_empty() and every cards in now.tracks { cards.is_empty() }
}

// Makes these steps a way, if they clear the shed.
pub fn check(start: Game, steps: [Action]) -> Way? {
  claim if result is some(found) {
    found.steps == steps and wins(start.position(), steps, found.score)
  }

  // No steps that win are turned down.
  claim every score: Int {
    if wins(start.position(), steps, score) { result is not none }
  }

  var played = copy start
  for done, step in steps {
    invariant replayed(start.position(), steps[..done]) == played.position()

    played.play(step) catch _ {
      proof rulebook.stays_refused(start.position(), steps, done + 1)
      return none
    }
  }

  if played.ending() == :cleared { Way { steps, score: played.score() } } else { none }
}

// A way takes just as many steps as it says, since the shed isn't cleared before its last.
pub proof fn takes_every_step(start: Position, steps: [Action], score: Int, done: Int) {
  require wins(start, steps, score) and 0 <= done < steps.size
  claim replayed(start, steps[..done]) is some(midway) and not is_cleared(midway)

  if replayed(start, steps[..done + 1]) is none { rulebook.stays_refused(start, steps, done + 1) }
}
