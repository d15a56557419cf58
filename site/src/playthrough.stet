// A game, as the deal that it began from and all that the player has done since.
import json { Json }
import ./deal { DealNumber, Shift }
import ./game { Action, Game }
import ./lesson { Lesson }
import ./rulebook { replayed }

pub type Setup = shift(Shift, DealNumber) | lesson(Lesson)
pub Setup is Json

pub fn Setup.start(self) -> Game {
  match self {
    :shift(shift, number) => deal.deal(shift, number)
    :lesson(taught) => taught.start()
  }
}

pub fn Setup.title(self) -> Text {
  match self {
    :shift(shift, number) => "{shift.title}, deal {number}"
    :lesson(taught) => "Lesson {Int(taught) + 1} of {Lesson.all.size}: {taught.title}"
  }
}

pub fn Setup.shift_or_easiest(self) -> Shift {
  if self is :shift(shift, _) { shift } else { :branch }
}

pub data Playthrough { setup: Setup, actions: List<Action> = [] }
pub Playthrough is Json

// The game as it stood after that many of its actions.
pub fn Playthrough.up_to(self, count: Int) -> Playthrough {
  Playthrough { setup: @setup, actions: @actions[..count] }
}

// Returns none if the rules refuse one of the actions.
pub fn Playthrough.replay(self) -> Game? {
  claim if @setup.start() returns dealt {
    match result {
      some(reached) => replayed(dealt.position(), @actions) == reached.position()
      none => replayed(dealt.position(), @actions) is none
    }
  }

  var played = @setup.start()
  spec start = played.position()
  for done, action in @actions {
    invariant replayed(start, @actions[..done]) == played.position()

    played.play(action) catch _ {
      proof rulebook.stays_refused(start, @actions, done + 1)
      return none
    }
  }

  played
}

// The page records an action and plays the game again from its deal. That comes to the same as
// playing the action where the game stood, and Undo, which drops it, goes back to just there.
pub proof fn recording_plays(before: Playthrough, after: Playthrough, action: Action) {
  require after.setup == before.setup and after.actions == before.actions + [action]
  claim if before.setup.start() returns _ and before.replay() returns was {
    if after.replay() returns now {
      (now is not none) == (was is some(stood) and rulebook.permits(stood.position(), action))
        and if was is some(stood) and now is some(reached) {
          reached.position() == rulebook.played(stood.position(), action)
        }
    }
  }
}
