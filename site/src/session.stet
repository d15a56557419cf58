// Which game is on: the saved one, which every tab shares, or a lesson. Only controls.stet changes
// it, and that brings the rest of the page into line.
import storage
import ./playback
import ./playthrough { Playthrough }
import ./saves

live saved = storage.slot(
  "turntable.game",
  Playthrough { setup: :shift(:branch, 1) },
  from_text: saves.read_game,
  on.outside_change: @was_replaced = true,
)

// Whether another tab's save has replaced the game, and the rest of the page has yet to follow.
pub var was_replaced = false

pub fn note_followed() { @was_replaced = false }

// Takes in any save that this tab has missed, which sets `was_replaced`.
pub fn read_again() { @saved.read_again() }

// A lesson is played on the side, so that the saved game is still there after it.
var practice: Playthrough? = none

pub live story = @practice else @saved.value
pub live current = @story.replay() else panic("only allowed actions are recorded")

// The game as it's drawn, which is behind `current` while scenes are playing.
pub live shown = playback.scene?.before else @current

pub live is_under_way = not @story.actions.is_empty() and @current.ending() is none
pub live is_newcomer = @saved.found is none and @practice is none
pub live is_save_unreadable = @is_newcomer and @saved.is_unreadable

// Another tab has saved a game that this one hasn't shown.
pub data OutOfDate {}

pub fn record(latest: Playthrough) fails OutOfDate {
  @practice = if latest.setup is :lesson(_) { latest } else { none }
  if @practice is none { save(latest) }
}

fn save(latest: Playthrough) fails OutOfDate {
  seen = copy @saved.value
  @saved.change(newest => {
    if newest != seen { fail OutOfDate {} }
    newest = copy latest
  })
}

pub fn leave_lesson() { @practice = none }
