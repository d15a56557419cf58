// A game, as the deal that it began from and all that the player has done since.
import ./deal { DealNumber, Shift }
import ./game { Action, Game }

pub type Setup = shift(Shift, DealNumber)

pub fn Setup.start(self) -> Game {
  match self {
    :shift(shift, number) => deal.deal(shift, number)
  }
}

pub data Playthrough { setup: Setup, actions: List<Action> = [] }

// Returns none if the rules refuse one of the actions.
pub fn Playthrough.replay(self) -> Game? {
  var played = @setup.start()
  for action in @actions {
    played.play(action) catch _ { return none }
  }

  played
}
