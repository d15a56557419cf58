// The notice that comes up over the board when a game has ended.
import ./answer { Reply }
import ./controls
import ./game { Ending, Game }
import ./inquiry
import ./new_game { any_number }
import ./saves
import ./session
import ./words

// A tap that begins sooner than this after the buttons came up was meant for something else.
const settling_time = 1s

helper settling() {
  pub var is_over = false

  // A browser gives a tap to whatever is under the finger when it lifts, however early it went
  // down.
  var was_over_at_press = false

  // The game and the answer decide which buttons there are, and their words decide where.
  task count_down {
    restart on session.story, inquiry.answer

    @is_over = false
    @was_over_at_press = false
    await sleep(settling_time)
    @is_over = true
  }

  pub fn note_press() { @was_over_at_press = @is_over }

  // A key's click has no count, and needn't wait.
  pub fn allows(click: PointerEvent) -> Bool { click.click_count == 0 or @was_over_at_press }
}

// The notice takes the focus, and not one of its buttons, so that a stray Enter can't end a game
// that might be taken back.
pub view EndingNotice(ended: Game, ending: Ending) {
  live pause = settling()

  <section
    class="ending"
    class.cleared={ending == :cleared}
    aria-label="Result"
    tabindex="-1"
    autofocus
    on.pointerdown={@pause.note_press()}
  >
    <h2>{words.ending_title(ending)}</h2>
    if ending == :cleared and session.story.setup is :lesson(taught) {
      <p>{taught.moral}</p>
    } else {
      <p role="status" class.answer={inquiry.answer is not none}>
        {
          inquiry.answer.map(it => words.answer_lines(it).join(" "))
            else words.ending_reason(ended, ending)
        }
      </p>
      <Takings ended={ended}/>
      if ending == :cleared { <Record score={ended.score()}/> }
    }
    <div class="choices"><Choices pause={@pause} is_lost={ending != :cleared}/></div>
  </section>
}

view Choices(pause: settling, is_lost: Bool) {
  // An offer to go back takes the place of the usual buttons.
  if inquiry.answer is some(offer) and offer is :earlier(..) {
    for i, reply in offer.replies() key reply {
      <ReplyChoice pause={pause} reply={reply} class.primary={i == 0}/>
    }
  } else {
    if is_lost {
      <Choice pause={pause} on.choose={controls.undo()}>"Take that back"</Choice>
    }
    if is_lost and session.story.setup is :shift(..) {
      <ReplyChoice pause={pause} reply={:look_back}/>
    }
    <Choice pause={pause} on.choose={controls.start_again()}>"Play it again"</Choice>
    <Onward pause={pause}/>
  }
}

view ReplyChoice(pause: settling, reply: Reply, ...Choice) {
  <Choice pause={pause} on.choose={controls.reply(reply)} ...>{reply.label}</Choice>
}

view Onward(pause: settling) {
  match session.story.setup {
    :shift(shift, _) => <Choice
      pause={pause}
      class="primary"
      on.choose={controls.start(:shift(shift, any_number()))}
    >
      "Another deal"
    </Choice>
    :lesson(taught) => if taught.next() is some(next) {
      <Choice pause={pause} class="primary" on.choose={controls.start(:lesson(next))}>
        "Next lesson"
      </Choice>
    } else {
      <Choice pause={pause} class="primary" on.choose={controls.leave_lesson()}>
        "Play a real game"
      </Choice>
    }
  }
}

// It's never `disabled`, which would shut out the keys too.
view Choice(pause: settling, children: view(), on.choose, ...button) {
  <button aria-disabled={not pause.is_over} on.click={if pause.allows(event) { on.choose() }} ...>
    children()
  </button>
}

view Record(score: Int) {
  :shift(shift, number) = session.story.setup else return
  counts = not saves.is_marked(shift, number)

  if not counts {
    <p class="uncounted">
      "This doesn't count as a best score, since you were shown a way for this deal."
    </p>
  }
  if saves.best(shift) is some(best) {
    <p class="record">
      if counts and best == score {
        "That's your best on this shift."
      } else {
        "Your best on this shift is {best}."
      }
    </p>
  }
}

view Takings(ended: Game) {
  <dl>
    <dt>{ended.departed.size.with_noun("train", "trains")}</dt>
    <dd>"{ended.train_points()}"</dd>
    <dt>"{ended.early_turns.with_noun("turn", "turns")} called early"</dt>
    <dd>"{ended.early_points()}"</dd>
    if ended.ending() == :cleared {
      <dt>"{ended.turns_left.with_noun("turn", "turns")} to spare"</dt>
      <dd>"{ended.spare_points()}"</dd>
    }
    <dt class="total">"Total"</dt>
    <dd class="total">"{ended.score()}"</dd>
  </dl>
}
