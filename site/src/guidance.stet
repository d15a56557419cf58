// The lines under the board, which warn of a jam and say what to do next.
import ./controls
import ./hand
import ./hinting
import ./inquiry
import ./lesson
import ./remarks
import ./session
import ./words

live is_jam_coming = session.shown.ending() is none and session.shown.would_jam()

pub view Guidance() {
  <div class="guidance">
    <div class="contents" class.stepping={inquiry.next_step is not none}>
      <div role="status" aria-atomic="false">
        if @is_jam_coming { <p class="warning">{words.jam_warning(session.shown)}</p> }
        if next_step() is some(step) {
          <p class.complaint={remarks.complaint is not none}>{step}</p>
        }
        if @said is some(given) and words.caveat(given) is some(caveat) {
          <p class="caveat">" {caveat}"</p>
        }
      </div>
      <div class="choices"><Choices/></div>
    </div>
  </div>
}

// An answer's buttons are never offered without its words.
live said = if remarks.complaint is none
    and hinting.shown is none
    and session.shown.ending() is none {
  inquiry.answer
} else {
  none
}

// A button can come up under the pointer in the middle of a double click, which mustn't press it.
view Choices() {
  if inquiry.next_step is not none {
    <button class="primary small" on.click={controls.take_way_step()}>"Next step"</button>
    <button class="small" on.click={inquiry.hide()}>"Hide"</button>
  } else if @said is some(:yes(_)) {
    <button class="primary small" on.click={if event.click_count < 2 { inquiry.show() }}>
      "Show me"
    </button>
  } else if @said is some(:no_way | :out_of_time) {
    <button class="primary small" on.click={inquiry.look_back()}>"Look back"</button>
  } else if @said is some(:earlier(_, _, ran_out_of_time)) {
    <button class="primary small" on.click={if event.click_count < 2 { controls.accept_offer() }}>
      "Go back"
    </button>
    <button class="small" on.click={if event.click_count < 2 { inquiry.decline() }}>
      "Stay here"
    </button>
    if ran_out_of_time {
      <button class="small" on.click={inquiry.look_back()}>"Look back"</button>
    }
  } else if session.is_newcomer and @said is none {
    <button class="primary small" on.click={controls.start(:lesson(:turning))}>"Teach me"</button>
  }
}

// Returns none if there's nothing to add to the warning.
fn next_step() -> Text? {
  if remarks.complaint is some(complaint) { return complaint }
  if remarks.is_save_lost { return words.unreadable_save }
  if session.shown.ending() is some(ending) { return after_any_call(words.ending_title(ending)) }
  if hinting.shown is some(hint) { return words.hint_steps(hint) }
  if inquiry.shown_way is some(shown) {
    return after_any_call(try words.way_ahead(shown, inquiry.answer is not none))
  }

  if inquiry.answer is some(answer) { return words.answer(answer) }
  if session.story.setup is :lesson(taught) { return lesson.brief(taught) }
  if hand.held is some(run) {
    return "{run.count.with_noun("card", "cards")} from {words.track_name(run.track)}. Now choose another track."
  }

  if @is_jam_coming { return remarks.pressing_call.map(words.called) }
  if remarks.news is some(news) and words.news(news) is some(told) { return told }
  if session.story.actions.is_empty() {
    return "Move a locomotive to a door, facing out, with its wagons behind it in order."
  }

  "Pick a card. It moves with all those between it and the turntable."
}

// An automatic call is told of even when there's no room for the rest of the news.
fn after_any_call(line: Str) -> Text {
  if remarks.pressing_call is some(call) { "{words.called(call)} {line}" } else { line }
}
