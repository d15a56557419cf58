// The figures beside the board: the clock, the trains and the score.
import icons { Icon }
import ./controls
import ./game { Game }
import ./gesture
import ./hinting
import ./inquiry
import ./roster { Service, roster }
import ./session
import ./suggestion

pub view Timetable(shown: Game) {
  live is_closing = shown.expected.is_empty()
  live allowed = if @is_closing { shown.pace.closing } else { shown.pace.interval }

  <section class="timetable" class.urgent={shown.turns_left <= 1}>
    <h2>
      if @is_closing { "Shed closes in" } else { "Next arrivals in" }
    </h2>
    <p class="turns">
      <b>"{shown.turns_left}"</b> if shown.turns_left == 1 { " turn" } else { " turns" }
    </p>
    <div class="pips" aria-hidden="true">
      for turn in 0..@allowed { <i class.lit={turn < shown.turns_left}></i> }
    </div>
    <p class="remark">
      if @is_closing {
        "Every card has arrived."
      } else {
        "{shown.expected.size.with_noun("card", "cards")} still to come"
      }
    </p>
  </section>
}

// The second half of a double click is ignored, since it would call a second batch.
pub view CallButton() {
  live can_call = session.current.ending() is none and not session.current.expected.is_empty()

  <button
    class="call"
    class.lit={suggestion.step == :call_early}
    aria-label="Call early"
    disabled={not @can_call}
    on.click={if not gesture.is_repeat(event) { controls.call_early() }}
  >
    <Icon name={icons.bell_ring}/>
    "Call early"
    if @can_call { <b>"+{session.current.call_bonus()}"</b> }
  </button>
}

pub view HintButton() {
  <button
    class="hint"
    class.lit={hinting.available is not none}
    aria-label="Hint"
    aria-pressed={hinting.shown is not none}
    disabled={hinting.available is none}
    on.click={controls.toggle_hint()}
  >
    <Icon name={icons.lightbulb}/>
    if hinting.available is some(hint) {
      "Hint: {hint.moves.size.with_noun("move", "moves")}"
    } else {
      "No hint"
    }
  </button>
}

pub view AskButton() {
  <button
    class="ask"
    aria-label="Can I win?"
    disabled={not inquiry.can_ask}
    on.click={inquiry.ask()}
  >
    <Icon name={icons.telescope}/>
    if inquiry.answer == :looking { "Looking…" } else { "Can I win?" }
  </button>
}

pub view Departures(shown: Game) {
  live services = roster(shown)

  <section class="departures">
    <h2>"Departures" <span>"{shown.departed.size} of {@services.size}"</span></h2>
    <ul>
      for i, service in @services key i { <Ticket service={service}/> }
    </ul>
  </section>
}

view Ticket(service: Service) {
  <li class="livery-{service.livery.name}" class.gone={service.points is not none}>
    <b>"{service.livery.suit} 1–{service.load}"</b>
    <small>
      if service.points is some(points) { "+{points}" } else { "waiting" }
    </small>
  </li>
}

pub view Score(shown: Game) {
  <section class="score">
    <h2>"Score"</h2>
    <p><b>"{shown.score()}"</b></p>
  </section>
}
