// The game that's being played, and the cards that the player has in hand.
import ./game { Action }
import ./playthrough { Playthrough }
import ./words
import ./yard { Move, Track, table_capacity }

// The `count` cards of a track that are nearest the turntable.
pub data Run { track: Track, count: Int }

pub var story = Playthrough { setup: :shift(:branch, 1) }
pub live current = @story.replay() else panic("only allowed actions are recorded")

pub var held: Run? = none

// The track that the pointer or the focus is on.
pub var aim: Track? = none

// Why the player's last try didn't work.
pub var complaint: Text? = none

// The move that letting go now would try.
pub live aimed_move = move_to(@aim)

fn move_to(track: Track?) -> Move? {
  run = try @held
  to = try track
  if to == run.track { none } else { Move { from: run.track, to, count: run.count } }
}

pub fn aim_at(track: Track?) { @aim = track }

pub fn let_go() {
  @held = none
  @complaint = none
}

pub fn pick_up(run: Run) {
  let_go()
  if @current.ending() is not none { return }
  if run.count > table_capacity {
    @complaint = words.refusal(:table_too_short)
  } else if run.count > @current.yard.tracks[run.track].size {
    @complaint = words.refusal(:too_few_cards)
  } else {
    @held = run
  }
}

// Choosing a card picks it up with all those in its way, or puts them down again.
pub fn choose_card(run: Run) {
  if move_to(run.track) is some(move) { return transfer(move) }
  if @held == run { let_go() } else { pick_up(run) }
}

// Choosing a track again and again picks up one card more each time, and then puts them all down.
pub fn choose_track(track: Track) {
  if move_to(track) is some(move) { return transfer(move) }
  run = @held else return pick_up(Run { track, count: 1 })
  if run.count < min(table_capacity, @current.yard.tracks[track].size) {
    pick_up(Run { track, count: run.count + 1 })
  } else {
    let_go()
  }
}

fn transfer(move: Move) {
  if @current.yard.refusal(move) is some(refusal) {
    @complaint = words.refusal(refusal)
  } else {
    perform(:transfer(move))
  }
}

pub fn call_early() {
  if @current.objection_to_calling() is some(objection) {
    @complaint = words.objection(objection)
  } else {
    perform(:call_early)
  }
}

fn perform(action: Action) {
  var trial = copy @current
  trial.play(action) catch _ { return }
  let_go()
  @story.actions.push(action)
}

pub fn undo() {
  let_go()
  @story.actions.pop()
}
