// The question "Can I win?", and what has come of it.
import storage
import ./answer { Answer }
import ./game { Game }
import ./hand
import ./hindsight { Hindsight }
import ./hinting
import ./playback
import ./playthrough { Playthrough }
import ./remarks
import ./saves
import ./session
import ./trail { Trail }
import ./way { Way }
import ./way_search
import ./way_searcher { WaySearcher }

// This is always about the game as it stands.
pub var answer: Answer? = none

// The last way that was found, for as long as the game stays on it. Every tab has the same.
live kept = storage.slot<Trail?>(
  "turntable.way",
  none,
  shows_notice: false,
  on.outside_change: hide_if_left(),
)

// The way that "Show me" has put up in this tab.
var watched: Trail? = none

pub live shown_way = @watched?.rest(session.story)
pub live next_step = @shown_way?.steps.first()

pub live can_ask = session.story.setup is :shift(..) and session.current.ending() is none

pub fn ask() {
  if not @can_ask or @answer == :looking { return }
  look_back.stop()
  make_room_for_answer()
  @kept.read_again()
  if @kept.value?.rest(session.story) is some(rest) { give(:yes(rest)) } else { look_ahead() }
}

action look_ahead() {
  restart if running

  @answer = :looking
  found = await find_way(session.current) catch reason {
    return give(if reason is OutOfTime(_) { :out_of_time } else { :cannot_look })
  }

  give(if found is some(winning) { :yes(winning) } else { :no_way })
}

pub action look_back() {
  restart if running

  is_stuck = @answer == :no_way or session.current.ending() is not none
  make_room_for_answer()
  @answer = :looking_back
  found = await find_earlier_way(session.story, is_stuck) catch CannotLook(_) { :cannot_look }
  give(found)
}

// `is_stuck` says that the game is over, or that a search from where it stands finished and found
// no way. Otherwise that position is searched too.
fn find_earlier_way(take story: Playthrough, is_stuck: Bool) -> Answer {
  claim if succeeds {
    result.tells_of_time() == (WaySearcher.find_steps returned :timed_out)
  }

  claim if succeeds and result is :none_earlier {
    (is_stuck or WaySearcher.find_steps called)
      and every WaySearcher.find_steps(_) returned reply { reply is :finished(_) }
  }

  here = story.actions.size
  var narrowed = if is_stuck { Hindsight.before(here) } else { Hindsight.including(here) }
  var latest: Way? = none, ran_out_of_time = false
  while narrowed.next() is some(position) {
    start = story.up_to(position).replay() else panic("it was played before")
    found = await find_way(start) catch OutOfTime(_) {
      ran_out_of_time = true
      none
    }

    narrowed.note(found is not none)
    if found is not none { latest = found }
  }

  winning = latest else return if ran_out_of_time { :out_of_time } else { :none_earlier }
  steps_back = here - narrowed.winnable
  if steps_back == 0 { :yes(winning) } else { :earlier(steps_back, winning, ran_out_of_time) }
}

pub fn decline() { @answer = none }

// The browser couldn't load the search.
data CannotLook {}

data OutOfTime {}

fn find_way(take start: Game) -> Way? {
  claim if succeeds { WaySearcher.find_steps returned :finished(_) }

  match await WaySearcher.find_steps(way_search.puzzle_of(start)) {
    :finished(steps) => way.check(start, try steps)
    :timed_out => fail OutOfTime {}
    else => fail CannotLook {}
  }
}

pub fn give(latest: Answer) {
  // If this tab has missed a move in another, the answer is about a game that's gone.
  session.read_again()
  if session.was_replaced { return }
  make_room_for_answer()
  @answer = latest
  if latest is :yes(found) { keep(found) }
}

// Puts away what would be said in place of an answer, or before a shown way's next step.
fn make_room_for_answer() {
  remarks.dismiss_complaint()
  remarks.stop_pressing_call()
  hinting.hide()
}

// The rest of the way that's kept already is still that way, with the same beginning.
fn keep(found: Way) {
  if @kept.value?.rest(session.story) != found {
    @kept.set(Trail { from: session.story, steps: found.steps })
  }
}

pub fn show() {
  session.read_again()
  if session.was_replaced { return }
  some(:yes(found)) = copy @answer else return
  :shift(shift, number) = session.story.setup else return

  // Without the mark, the deal could set a best score after a reload.
  if not saves.mark_shown(shift, number) { return give(:cannot_show) }
  keep(found)
  playback.skip()
  hand.put_down()
  @answer = none
  @watched = @kept.value
}

pub fn hide() {
  if @watched.take() is not none { @answer = none }
}

fn hide_if_left() {
  if @shown_way is none or @watched != @kept.value { hide() }
}

// Drops any search or answer, for a game that has changed.
pub fn lapse() {
  look_ahead.stop()
  look_back.stop()
  @answer = none
  hide_if_left()
}

// The tab that changes the game drops a way that it has left, and so drops it for them all.
pub fn drop_way_unless_followed() {
  if @kept.value?.progress(session.story) is none { drop_way() }
}

pub fn drop_way() {
  if @kept.value is not none { @kept.set(none) }
  hide()
}
