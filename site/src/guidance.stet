// The line under the board, which says what to do next.
import ./lesson
import ./session
import ./words

pub view Guidance() {
  <div class="guidance">
    <p class.complaint={session.complaint is not none} role="status">{next_step()}</p>
    if session.is_newcomer {
      <button class="primary small" on.click={session.start(:lesson(:turning))}>"Teach me"</button>
    }
  </div>
}

fn next_step() -> Text {
  if session.complaint is some(complaint) { return complaint }
  if session.shown.ending() is some(ending) { return words.ending_title(ending) }
  if session.shown_hint is some(hint) { return words.hint_steps(hint) }
  if session.story.setup is :lesson(taught) { return lesson.brief(taught) }
  if session.held is some(run) {
    return "{run.count.with_noun("card", "cards")} from {words.track_name(run.track)}. Now choose another track."
  }

  if session.shown.would_jam() { return words.jam_warning(session.shown) }
  if session.news is some(news) { return news }
  if session.story.actions.is_empty() {
    return "Move a locomotive to a door, facing out, with its wagons behind it in order."
  }

  "Pick a card. It moves with all those between it and the turntable."
}
