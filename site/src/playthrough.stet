// A game, as the deal that it began from and all that the player has done since.
import json { Json }
import ./deal { DealNumber, Shift }
import ./game { Action, Game }
import ./lesson { Lesson }

pub type Setup = shift(Shift, DealNumber) | lesson(Lesson)
pub Setup is Json

pub fn Setup.start(self) -> Game {
  match self {
    :shift(shift, number) => deal.deal(shift, number)
    :lesson(taught) => taught.start()
  }
}

pub fn Setup.title(self) -> Text {
  match self {
    :shift(shift, number) => "{shift.title}, deal {number}"
    :lesson(taught) => "Lesson {Int(taught) + 1} of {Lesson.all.size}: {taught.title}"
  }
}

pub fn Setup.shift_or_easiest(self) -> Shift {
  if self is :shift(shift, _) { shift } else { :branch }
}

pub data Playthrough { setup: Setup, actions: List<Action> = [] }
pub Playthrough is Json

// Returns none if the rules refuse one of the actions.
pub fn Playthrough.replay(self) -> Game? {
  var played = @setup.start()
  for action in @actions {
    played.play(action) catch _ { return none }
  }

  played
}
