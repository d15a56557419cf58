// The cards that the player has in hand, and the track that they're aimed at.
import ./playback
import ./remarks
import ./session
import ./words
import ./yard { Move, Track, table_capacity }

// The `count` cards of a track that are nearest the turntable.
pub data Run { track: Track, count: Int }

pub var held: Run? = none

// The track that the pointer or the focus is on.
pub var aim: Track? = none

pub fn aim_at(track: Track?) { @aim = track }

// The move that letting go now would try.
pub live aimed_move = move_to(@aim)

// Returns none unless there are cards in hand, and they're from another track.
pub fn move_to(track: Track?) -> Move? {
  run = try @held
  to = try track
  if to == run.track { none } else { Move { from: run.track, to, count: run.count } }
}

// The player is starting afresh, so any complaint about their last try goes too.
pub fn put_down() {
  @held = none
  remarks.dismiss_complaint()
}

// A run that's dropped on a track stays in hand, since that's often a click that slipped.
pub fn drop_unless_aimed() {
  if @aim is none { @held = none }
}

// Picks up a card with all those in its way, or puts them down again.
pub fn toggle_card(track: Track, place: Int) {
  run = run_from(track, place) else return playback.skip()
  if @held == run { put_down() } else { pick_up(run) }
}

// The run that starts with a card that's drawn, unless the scenes still to play will take it away.
fn run_from(track: Track, place: Int) -> Run? {
  cards = session.current.yard.tracks[track]
  if try cards.get(place) != try session.shown.yard.tracks[track].get(place) { return none }
  Run { track, count: cards.size - place }
}

// Picks up one card more from this track each time, and after the last puts them all down.
pub fn take_another(track: Track) {
  run = @held else return pick_up(Run { track, count: 1 })
  if run.count < min(table_capacity, session.current.yard.tracks[track].size) {
    pick_up(Run { track, count: run.count + 1 })
  } else {
    put_down()
  }
}

fn pick_up(run: Run) {
  playback.skip()
  put_down()
  if session.current.ending() is not none { return }
  if run.count > table_capacity {
    remarks.complain(words.refusal(:table_too_short))
  } else if run.count > session.current.yard.tracks[run.track].size {
    remarks.complain(words.refusal(:too_few_cards))
  } else {
    @held = run
  }
}
