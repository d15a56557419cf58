// The notice that comes up over the board when a game has ended.
import ./game { Ending, Game }
import ./new_game { any_number }
import ./saves
import ./session
import ./words

pub view EndingNotice(ended: Game, ending: Ending) {
  :shift(shift, _) = session.story.setup

  <section class="ending" class.cleared={ending == :cleared} aria-label="Result">
    <h2>{words.ending_title(ending)}</h2>
    <p>{words.ending_reason(ended, ending)}</p>
    <Takings ended={ended}/>
    if ending == :cleared and saves.best(shift) is some(best) {
      <p class="record">
        if best == ended.score() {
          "That's your best on this shift."
        } else {
          "Your best on this shift is {best}."
        }
      </p>
    }
    <div class="choices">
      if ending != :cleared {
        <button on.click={session.undo()}>"Take that back"</button>
      }
      <button on.click={session.start_again()}>"Play it again"</button>
      <button class="primary" autofocus on.click={session.start(:shift(shift, any_number()))}>
        "Another deal"
      </button>
    </div>
  </section>
}

view Takings(ended: Game) {
  <dl>
    <dt>{ended.departed.size.with_noun("train", "trains")}</dt>
    <dd>"{ended.train_points()}"</dd>
    <dt>"{ended.early_turns.with_noun("turn", "turns")} called early"</dt>
    <dd>"{ended.early_points()}"</dd>
    if ended.ending() == :cleared {
      <dt>"{ended.turns_left.with_noun("turn", "turns")} to spare"</dt>
      <dd>"{ended.spare_points()}"</dd>
    }
    <dt class="total">"Total"</dt>
    <dd class="total">"{ended.score()}"</dd>
  </dl>
}
