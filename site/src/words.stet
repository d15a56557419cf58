// What the page calls things.
import ./answer { Answer }
import ./card { Card }
import ./game { Booking, Ending, Game, Objection }
import ./hint { Hint }
import ./outcome { AutomaticCall, News }
import ./train { Train }
import ./way { Way }
import ./yard { Move, Refusal, Track, track_capacity, track_count }

// People count tracks from 1.
pub fn track_name(track: Track) -> Text { "track {track + 1}" }

pub fn card_name(named: Card) -> Text {
  facing = if named.facing == :outward { "out" } else { "in" }
  match named.kind {
    :locomotive(load) => "{named.livery.name} 1–{load} locomotive facing {facing}"
    :wagon(number) => "{named.livery.name} {number} facing {facing}"
  }
}

// What a screen reader says for a track.
pub fn track_contents(track: Track, cards: [Card]) -> Text {
  if cards.is_empty() { return "Track {track + 1}: empty" }
  "Track {track + 1}, from the door: {cards.map(it => card_name(it)).join(", ")}"
}

pub fn refusal(reason: Refusal) -> Text {
  match reason {
    :same_track => "Choose a different track."
    :too_few_cards => "There's nothing on that track to move."
    :table_too_short => "The turntable holds only four cards, so that one is out of reach."
    :no_room => "There's no room. A track holds only six cards."
  }
}

pub fn batch_contents(batch: [Booking]) -> Text {
  if batch.is_empty() { return "No more arrivals" }
  "Next arrivals: {batch.map(it => "{card_name(it.card)} for {track_name(it.track)}").join(", ")}"
}

pub fn objection(reason: Objection) -> Text {
  match reason {
    :not_now => "This game is over."
    :nothing_to_call => "Every card has arrived."
    :track_full(track) => "Make room on {track_name(track)} before you call the next arrivals."
    :yard_full => "Calling now would fill every track and jam the yard."
  }
}

pub const out_of_date = "The game had moved on in another tab. This is how it stands now."
pub const unreadable_save = "Your saved game couldn't be read, so this is a new one."

// What to do about a game that would jam as it stands. Clearing one track is no use if the arrivals
// would fill them all.
pub fn jam_warning(now: Game) -> Text {
  if now.yard.card_count() + now.next_batch().size >= track_count * track_capacity {
    return "The next arrivals would fill every track. Make up a train, or the yard will jam."
  }

  full = now.blocked_tracks()
  "There's no room for the next arrival on {full.map(it => track_name(it)).join(" or ")}. Make some, or the yard will jam."
}

pub fn train_name(named: Train) -> Text { "the {named.livery.name} 1–{named.load} train" }

fn move_name(move: Move) -> Text {
  "{move.count.with_noun("card", "cards")} from {track_name(move.from)} to {move.to + 1}"
}

pub fn hint_steps(shown: Hint) -> Text {
  "To send out {train_name(shown.train)}, move {shown.moves.map(it => move_name(it)).join(", then ")}."
}

// An answer's words, and then any caveat, which the page may put on a line of its own.
pub fn answer_lines(given: Answer) -> List<Text> {
  if given is not :earlier(_, _, true) { return [gist(given)] }
  [gist(given), "I ran out of time. A later position may do, so try again."]
}

fn gist(given: Answer) -> Text {
  match given {
    :looking => "Looking for a way to win…"
    :yes(found) => "{yes(found)} After “Show me”, this deal never sets a best score."
    :no_way => "I found no way to win from here, though there may be one."
    :looking_back => "Looking back through the game…"
    :earlier(steps_back, ..) =>
      "There's a way to win from {steps_back.with_noun("step", "steps")} back."
    :none_earlier => "I found no way to win, even from the start of this deal."
    :out_of_time => "The search ran out of time. Please try again."
    :cannot_look => "The search couldn't be loaded. Check your connection, and try again."
    :cannot_show =>
      "The browser can't save that you've been shown this deal, so I can't show the way."
  }
}

fn yes(found: Way) -> Text {
  "Yes, in {found.steps.size.with_noun("step", "steps")}, with {found.score} points."
}

// Returns none once there's no step left.
pub fn way_ahead(shown: Way, was_asked_again: Bool) -> Text? {
  step = match try shown.steps.first() {
    :transfer(move) => "move {move_name(move)}"
    :call_early => "call the arrivals early"
  }

  left = "{shown.steps.size.with_noun("step", "steps")} left."
  "{if was_asked_again { yes(shown) } else { left }} Next, {step}."
}

pub table ending_title(ending: Ending) -> Str {
  :cleared => "All trains away!"
  :jammed  => "The yard is jammed"
  :closed  => "The shed has closed"
}

pub fn ending_reason(ended: Game, ending: Ending) -> Text {
  match ending {
    :cleared => "The roundhouse is empty, and the kettle is on."
    :closed => "The turns ran out with {ended.yard.card_count()} cards still inside."
    :jammed => if ended.expected.first() is some(booking) {
      "A card arrived for {track_name(booking.track)}, which was full."
    } else {
      "Every track is full, so nothing can move."
    }
  }
}

fn departure(left: Train) -> Text { "Away goes {train_name(left)}, for {left.points()} points." }

pub fn called(call: AutomaticCall) -> Text { "The arrivals were called, for {call.bonus} points." }

// Returns none if nothing followed from the action.
pub fn news(latest: News) -> Text? {
  var sentences = latest.departed.map(departure)
  if latest.arrivals > 0 {
    sentences.push("{latest.arrivals.with_noun("card has", "cards have")} come in.")
  }

  if latest.call is some(call) {
    sentences.push(called(call))
    sentences.extend(call.departed.map(departure))
  }

  if sentences.is_empty() { none } else { sentences.join(" ") }
}
