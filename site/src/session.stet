// The game that's being played.
import storage
import ./auto_call_switch
import ./game { Action }
import ./hand
import ./hinting
import ./inquiry
import ./outcome { outcome_of }
import ./playback
import ./playthrough { Playthrough, Setup }
import ./remarks
import ./saves
import ./words
import ./yard { Move, Track }

// Every tab shows the same game.
live saved = storage.slot(
  "turntable.game",
  Playthrough { setup: :shift(:branch, 1) },
  from_text: saves.read_game,
  on.outside_change: follow_other_tab(),
)

// A lesson is played on the side, so that the saved game is still there after it.
var practice: Playthrough? = none

pub live story = @practice else @saved.value
pub live is_newcomer = @saved.found is none and @practice is none
pub live is_save_unreadable = @is_newcomer and @saved.is_unreadable
pub live current = @story.replay() else panic("only allowed actions are recorded")

pub live is_under_way = not @story.actions.is_empty() and @current.ending() is none

// The game as it's drawn, which is behind `current` while scenes are playing.
pub live shown = playback.scene?.before else @current

pub fn choose_card(track: Track, place: Int) {
  if hand.move_to(track) is some(move) { transfer(move) } else { hand.toggle_card(track, place) }
}

pub fn choose_track(track: Track) {
  if hand.move_to(track) is some(move) { transfer(move) } else { hand.take_another(track) }
}

pub fn drop() {
  if hand.aimed_move is some(move) { transfer(move) } else { hand.drop_unless_aimed() }
}

fn transfer(move: Move) {
  if @current.yard.refusal(move) is some(refusal) {
    remarks.complain(words.refusal(refusal))
  } else {
    perform(:transfer(move))
  }
}

pub fn call_early() {
  if @current.objection_to_calling() is some(objection) {
    remarks.complain(words.objection(objection))
  } else {
    perform(:call_early)
  }
}

pub fn toggle_auto_call() {
  remarks.dismiss_lost_save()
  auto_call_switch.toggle()
}

// The action has to be one that the rules allow.
pub fn perform(action: Action) {
  auto_call_switch.read_again()
  way = inquiry.shown_way?.steps else []
  outcome = outcome_of(@current, action, auto_call_switch.is_on, way) catch _ {
    panic("the action was checked already")
  }

  hand.put_down()

  // A hint stays up for as long as the player follows it.
  if not hinting.goes_on_after(action) { hinting.hide() }

  // A move and its automatic call are saved together, so no other tab can come between them.
  latest = Playthrough { ..@story, actions: @story.actions + outcome.steps }
  record(latest) catch _ { return catch_up() }
  if @current.ending() == :cleared and @story.setup is :shift(shift, number) {
    saves.note_cleared(shift, number, @current.score())
  }

  remarks.report(outcome.news)
  playback.play(outcome.scenes)
}

pub fn undo() {
  if @story.actions.is_empty() { clear_board() } else { _ = go_back(1) }
}

// Returns false if this tab had to catch up instead.
pub fn go_back(steps: Int) -> Bool {
  clear_board()
  record(@story.up_to(@story.actions.size - steps)) catch _ {
    catch_up()
    return false
  }

  true
}

pub fn start(setup: Setup) {
  clear_board()
  Window.scroll_into_view("masthead")
  record(Playthrough { setup }) catch _ { return catch_up() }

  // A fresh deal drops even a way that began just there.
  if setup is :shift(..) { inquiry.drop_way() }
}

pub fn start_again() { start(@story.setup) }

pub fn leave_lesson() {
  clear_board()
  @practice = none
}

// Another tab has saved a game that this one hasn't shown.
data OutOfDate {}

fn record(latest: Playthrough) fails OutOfDate {
  @practice = if latest.setup is :lesson(_) { latest } else { none }
  if @practice is none { save(latest) }
  inquiry.follow_game()
}

fn save(latest: Playthrough) fails OutOfDate {
  seen = copy @saved.value
  @saved.change(newest => {
    if newest != seen { fail OutOfDate {} }
    newest = copy latest
  })

  inquiry.drop_way_unless_followed()
}

// Shows the other tab's game, in place of doing what the player asked of the old one.
fn catch_up() {
  @saved.read_again()
  follow_other_tab()
  remarks.complain(words.out_of_date)
}

fn follow_other_tab() {
  clear_board()
  inquiry.follow_game()
}

// Drops whatever was only about the position that's being left.
fn clear_board() {
  playback.skip()
  hand.put_down()
  remarks.forget_news()
  hinting.hide()
}

// Takes in any save that this tab has missed.
pub fn read_again() { @saved.read_again() }

// Leaves the box under the board free for an answer.
pub fn hush() {
  remarks.dismiss_complaint()
  remarks.stop_pressing_call()
  hinting.hide()
}

pub fn toggle_hint() {
  playback.skip()
  hand.put_down()
  if hinting.shown is not none or hinting.available is none { return hinting.hide() }
  hinting.show()
  inquiry.hide()
}
