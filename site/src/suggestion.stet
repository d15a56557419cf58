// The step that the board points out, for a hint or a way.
import ./game { Action }
import ./hinting
import ./inquiry
import ./playback

// There's none until everything has come to rest.
pub live step = if playback.scene is none { next_step() } else { none }

fn next_step() -> Action? {
  if hinting.shown is some(hint) { :transfer(hint.moves[0]) } else { inquiry.next_step }
}
