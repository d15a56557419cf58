// The hint for the game as it stands, and whether the player has it on show.
import ./game { Action }
import ./hint_search
import ./session

// This follows from the game, so it can never be left over from an earlier position.
pub live available = hint_search.find_hint(session.current)

var is_wanted = false
pub live shown = if @is_wanted { @available } else { none }

pub fn show() { @is_wanted = true }

pub fn hide() { @is_wanted = false }

// Whether this is the next move of the hint that's shown, and more of it will be left.
pub fn goes_on_after(action: Action) -> Bool {
  @shown is some(hint) and hint.moves.size > 1 and action == :transfer(hint.moves[0])
}
