// The dialog in which to choose a shift and a deal.
import locale
import widgets/dialog
import ./controls
import ./deal { DealNumber, Shift, last_number }
import ./saves
import ./session

pub fn any_number() -> DealNumber { 1 + Random.below(last_number) }

pub view NewGame(on.close) {
  var shift = session.story.setup.shift_or_easiest()
  var number: DealNumber? = any_number()

  fn start() {
    controls.start(:shift(@shift, @number else return))
    on.close()
  }

  <dialog.Dialog aria-label="New game" on.close={on.close()}>
    <h2>"New game"</h2>
    <form on.submit={start()}>
      <fieldset>
        <legend class="sr-only">"Shift"</legend>
        for choice in Shift.all {
          <label class="shift">
            <input
              type="radio"
              name="shift"
              aria-label={choice.title}
              checked={@shift == choice}
              on.change={@shift = choice}
            />
            <Summary shift={choice}/>
          </label>
        }
      </fieldset>
      <div class="deal">
        <label>"Deal number" <input inputmode="numeric" required value={edit @number}/></label>
        <button
          type="button"
          on.click={@number = locale.local_date(Clock.now()).map(deal.of_the_day)}
        >
          "Today's deal"
        </button>
      </div>
      if session.is_under_way {
        <p class="muted">"This ends the game that you're playing."</p>
      }
      <footer>
        <button type="button" on.click={on.close()}>"Cancel"</button>
        if session.is_under_way {
          <button
            type="button"
            on.click={
              controls.start_again()
              on.close()
            }
          >
            "Restart this one"
          </button>
        }
        <button class="primary">"Deal"</button>
      </footer>
    </form>
  </dialog.Dialog>
}

view Summary(shift: Shift) {
  <span class="summary">
    <b>{shift.title}</b>
    <small>"{shift.train_count()} trains, with arrivals every {shift.pace.interval} turns"</small>
  </span>
  if saves.best(shift) is some(best) { <span class="best">"Best {best}"</span> }
}
