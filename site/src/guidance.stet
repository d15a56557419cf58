// The line under the board, which says what to do next.
import ./session
import ./words

pub view Guidance() {
  <p class="guidance" class.complaint={session.complaint is not none} role="status">
    {next_step()}
  </p>
}

fn next_step() -> Text {
  if session.complaint is some(complaint) { return complaint }
  if session.shown.ending() is some(ending) { return words.ending_title(ending) }
  if session.shown_hint is some(hint) { return words.hint_steps(hint) }
  if session.held is some(run) {
    return "{run.count.with_noun("card", "cards")} from {words.track_name(run.track)}. Now choose another track."
  }

  blocked = session.shown.blocked_tracks()
  if not blocked.is_empty() { return words.jam_warning(blocked) }
  "Pick a card. It moves with all those between it and the turntable."
}
