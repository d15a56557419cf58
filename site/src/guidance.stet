// The lines under the board, which warn of a jam and say what to do next.
import ./answer { Answer, Reply }
import ./controls
import ./gesture
import ./hand
import ./hinting
import ./inquiry
import ./lesson
import ./remarks
import ./session
import ./words

live is_jam_coming = session.shown.ending() is none and session.shown.would_jam()

// What's said beside any warning. An answer is kept whole, since it has replies too.
type Message = complaint(Text) | line(Text) | answer(Answer)

live message = most_pressing()

pub view Guidance() {
  live lines: List<Text> = match @message {
    some(:complaint(line) | :line(line)) => [line]
    some(:answer(given)) => words.answer_lines(given)
    none => []
  }

  <div class="guidance">
    <div class="contents" class.stepping={inquiry.next_step is not none}>
      <div role="status" aria-atomic="false">
        if @is_jam_coming { <p class="warning">{words.jam_warning(session.shown)}</p> }
        if @lines is [first, ..] {
          <p class.complaint={@message is some(:complaint(_))}>{first}</p>
        }
        if @lines is [_, caveat] { <p class="caveat">" {caveat}"</p> }
      </div>
      <div class="choices"><Choices/></div>
    </div>
  </div>
}

// An answer's replies are never offered without its words.
view Choices() {
  if inquiry.next_step is not none {
    <button class="primary small" on.click={controls.take_way_step()}>"Next step"</button>
    <button class="small" on.click={inquiry.hide()}>"Hide"</button>
  } else if @message is some(:answer(given)) {
    for i, reply in given.replies() key reply {
      <button class.primary={i == 0} class="small" on.click={choose(reply, event)}>
        {reply.label}
      </button>
    }
  } else if session.is_newcomer {
    <button class="primary small" on.click={controls.start(:lesson(:turning))}>"Teach me"</button>
  }
}

// A button can come up under the pointer in the middle of a double click. That mustn't press "Show
// me", "Go back" or "Stay here", which give up a best score, some steps or the offer. "Look back",
// "Hide" and "Teach me" leave the game and its score alone, and "Next step" is for pressing
// quickly.
fn choose(reply: Reply, click: PointerEvent) {
  if reply == :look_back or not gesture.is_repeat(click) { controls.reply(reply) }
}

// These are in order of rank. Returns none if there's nothing to add to the warning.
fn most_pressing() -> Message? {
  if remarks.complaint is some(complaint) { return :complaint(complaint) }
  if remarks.is_save_lost { return :line(words.unreadable_save) }
  if session.shown.ending() is some(ending) { return after_any_call(words.ending_title(ending)) }
  if hinting.shown is some(hint) { return :line(words.hint_steps(hint)) }
  if inquiry.shown_way is some(shown) {
    return after_any_call(try words.way_ahead(shown, inquiry.answer is not none))
  }

  if inquiry.answer is some(given) { return :answer(given) }
  :line(try everyday_advice())
}

fn everyday_advice() -> Text? {
  if session.story.setup is :lesson(taught) { return lesson.brief(taught) }
  if hand.held is some(run) {
    return "{run.count.with_noun("card", "cards")} from {words.track_name(run.track)}. Now choose another track."
  }

  if @is_jam_coming { return remarks.pressing_call.map(words.called) }
  if remarks.news is some(news) and words.news(news) is some(told) { return told }
  if session.story.actions.is_empty() {
    return "Move a locomotive to a door, facing out, with its wagons behind it in order."
  }

  "Pick a card. It moves with all those between it and the turntable."
}

// An automatic call is told of even when there's no room for the rest of the news.
fn after_any_call(line: Str) -> Message {
  :line(if remarks.pressing_call is some(call) { "{words.called(call)} {line}" } else { line })
}
