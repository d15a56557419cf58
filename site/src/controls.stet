// The player's commands that change the game, or that reach several parts of the page's state. This
// calls those parts, and none of them calls back.
import ./answer { Reply }
import ./auto_call_switch
import ./game { Action }
import ./hand
import ./hinting
import ./inquiry
import ./outcome { outcome_of }
import ./playback
import ./playthrough { Playthrough, Setup }
import ./remarks
import ./saves
import ./session
import ./words
import ./yard { Move, Track }

pub fn choose_card(track: Track, place: Int) {
  if hand.move_to(track) is some(move) { transfer(move) } else { hand.toggle_card(track, place) }
}

pub fn choose_track(track: Track) {
  if hand.move_to(track) is some(move) { transfer(move) } else { hand.take_another(track) }
}

pub fn drop() {
  if hand.aimed_move is some(move) { transfer(move) } else { hand.drop_unless_aimed() }
}

fn transfer(move: Move) {
  if session.current.yard.refusal(move) is some(refusal) {
    remarks.complain(words.refusal(refusal))
  } else {
    perform(:transfer(move))
  }
}

pub fn call_early() {
  if session.current.objection_to_calling() is some(objection) {
    remarks.complain(words.objection(objection))
  } else {
    perform(:call_early)
  }
}

pub fn take_way_step() {
  if inquiry.next_step is some(step) { perform(step) }
}

// The action has to be one that the rules allow.
fn perform(action: Action) {
  auto_call_switch.read_again()
  way = inquiry.shown_way?.steps else []
  outcome = outcome_of(session.current, action, auto_call_switch.is_on, way) catch _ {
    panic("the action was checked already")
  }

  // A hint stays up for as long as the player follows it.
  is_following_hint = hinting.goes_on_after(action)

  // A move and its automatic call are saved together, so no other tab can come between them.
  latest = Playthrough { ..session.story, actions: session.story.actions + outcome.steps }
  if not change_game(latest) { return }
  if session.current.ending() == :cleared and session.story.setup is :shift(shift, number) {
    saves.note_cleared(shift, number, session.current.score())
  }

  if is_following_hint { hinting.show() }
  remarks.report(outcome.news)
  playback.play(outcome.scenes)
}

pub fn undo() {
  if session.story.actions.is_empty() { clear_board() } else { _ = go_back(1) }
}

pub fn reply(chosen: Reply) {
  match chosen {
    :show_me => inquiry.show()
    :look_back => inquiry.look_back()
    :go_back => accept_offer()
    :stay_here => inquiry.decline()
  }
}

fn accept_offer() {
  some(:earlier(steps_back, found, _)) = copy inquiry.answer else return
  if go_back(steps_back) { inquiry.give(:yes(found)) }
}

fn go_back(steps: Int) -> Bool {
  change_game(session.story.up_to(session.story.actions.size - steps))
}

pub fn start(setup: Setup) {
  Window.scroll_into_view("masthead")

  // A fresh deal drops even a way that began just there.
  if change_game(Playthrough { setup }) and setup is :shift(..) { inquiry.drop_way() }
}

pub fn start_again() { start(session.story.setup) }

pub fn leave_lesson() {
  session.leave_lesson()
  follow_game()
}

pub fn toggle_hint() {
  playback.skip()
  hand.put_down()
  if hinting.shown is not none or hinting.available is none { return hinting.hide() }
  hinting.show()
  inquiry.hide()
}

pub fn toggle_auto_call() {
  remarks.dismiss_lost_save()
  auto_call_switch.toggle()
}

// Returns false if this tab had fallen behind. It then shows the other tab's game, in place of
// doing what the player asked of the old one.
fn change_game(latest: Playthrough) -> Bool {
  session.record(latest) catch _ {
    session.read_again()
    follow_game()
    remarks.complain(words.out_of_date)
    return false
  }

  if latest.setup is :shift(..) { inquiry.drop_way_unless_followed() }
  follow_game()
  true
}

// This runs before the other tab's game is drawn.
task follow_other_tabs {
  run while session.was_replaced

  follow_game()
}

// Every change of game ends here, whichever tab made it.
fn follow_game() {
  session.note_followed()
  clear_board()
  inquiry.lapse()
}

// Leaves just the cards, at rest on their tracks.
fn clear_board() {
  playback.skip()
  hand.put_down()
  hinting.hide()
  remarks.forget_news()
}
