// The notice that comes up over the board when a game has ended.
import ./game { Ending, Game }
import ./inquiry
import ./new_game { any_number }
import ./saves
import ./session
import ./words

// The notice takes the focus, and not one of its buttons, so that a stray Enter can't end a game
// that might be taken back.
pub view EndingNotice(ended: Game, ending: Ending) {
  <section
    class="ending"
    class.cleared={ending == :cleared}
    aria-label="Result"
    tabindex="-1"
    autofocus
  >
    <h2>{words.ending_title(ending)}</h2>
    if ending == :cleared and session.story.setup is :lesson(taught) {
      <p>{taught.moral}</p>
    } else {
      <p role="status" class.answer={inquiry.answer is not none}>
        {inquiry.answer.map(words.answer) else words.ending_reason(ended, ending)}
      </p>
      <Takings ended={ended}/>
      if ending == :cleared { <Record score={ended.score()}/> }
    }
    <div class="choices"><Choices is_lost={ending != :cleared}/></div>
  </section>
}

view Choices(is_lost: Bool) {
  if inquiry.answer is some(:earlier(..)) {
    // These can come up in the middle of a double click on "Look back".
    <button class="primary" on.click={if event.click_count < 2 { inquiry.accept() }}>
      "Go back"
    </button>
    <button on.click={if event.click_count < 2 { inquiry.decline() }}>
      "Stay here"
    </button>
  } else {
    if is_lost {
      <button on.click={session.undo()}>"Take that back"</button>
    }
    if is_lost and session.story.setup is :shift(..) {
      <button on.click={inquiry.look_back()}>"Look back"</button>
    }
    <button on.click={session.start_again()}>"Play it again"</button>
    <Onward/>
  }
}

view Onward() {
  match session.story.setup {
    :shift(shift, _) => <button
      class="primary"
      on.click={session.start(:shift(shift, any_number()))}
    >
      "Another deal"
    </button>
    :lesson(taught) => if taught.next() is some(next) {
      <button class="primary" on.click={session.start(:lesson(next))}>"Next lesson"</button>
    } else {
      <button class="primary" on.click={session.leave_lesson()}>"Play a real game"</button>
    }
  }
}

view Record(score: Int) {
  :shift(shift, number) = session.story.setup else return
  counts = not saves.is_marked(shift, number)

  if not counts {
    <p class="uncounted">
      "This doesn't count as a best score, since you were shown a way for this deal."
    </p>
  }
  if saves.best(shift) is some(best) {
    <p class="record">
      if counts and best == score {
        "That's your best on this shift."
      } else {
        "Your best on this shift is {best}."
      }
    </p>
  }
}

view Takings(ended: Game) {
  <dl>
    <dt>{ended.departed.size.with_noun("train", "trains")}</dt>
    <dd>"{ended.train_points()}"</dd>
    <dt>"{ended.early_turns.with_noun("turn", "turns")} called early"</dt>
    <dd>"{ended.early_points()}"</dd>
    if ended.ending() == :cleared {
      <dt>"{ended.turns_left.with_noun("turn", "turns")} to spare"</dt>
      <dd>"{ended.spare_points()}"</dd>
    }
    <dt class="total">"Total"</dt>
    <dd class="total">"{ended.score()}"</dd>
  </dl>
}
