import icons { Icon }
import site
import ./auto_call_switch
import ./board { Board }
import ./controls
import ./ending { EndingNotice }
import ./guidance { Guidance }
import ./help { Help }
import ./keys
import ./new_game { NewGame }
import ./panel { AskButton, CallButton, Departures, HintButton, Score, Timetable }
import ./remarks
import ./session
import ./sound
import ./way_searcher { InWorker, WaySearcher }

const config = site.Config { wasm: ["site/src/way_search"] }

with WaySearcher = InWorker {}

type Sheet = new_game | help

var sheet: Sheet? = none

view Page() {
  <main class="game dark" on.keydown={keys.press(event)}>
    <header id="masthead" class="masthead">
      <h1>"Turntable Patience"</h1>
      <p>{session.story.setup.title()}</p>
    </header>
    <div class="stage">
      <Board shown={session.shown}/>
      if session.shown.ending() is some(ending) {
        <EndingNotice ended={session.shown} ending={ending}/>
      }
    </div>
    <Guidance/>
    <aside class="panel">
      <Timetable shown={session.shown}/>
      <div class="tools">
        <CallButton/>
        <HintButton/>
        <button disabled={session.story.actions.is_empty()} on.click={controls.undo()}>
          <Icon name={icons.undo_2}/>
          "Undo"
        </button>
        if session.story.setup is :shift(..) { <AskButton/> }
      </div>
      <Departures shown={session.shown}/>
      <Score shown={session.shown}/>
      <div class="menu" role="presentation" on.click={remarks.dismiss_lost_save()}>
        <label class="auto-call">
          <input
            type="checkbox"
            role="switch"
            checked={auto_call_switch.is_on}
            on.change={controls.toggle_auto_call()}
          />
          "Auto-call"
        </label>
        if session.story.setup is :lesson(_) {
          <button on.click={controls.leave_lesson()}>"Leave the lesson"</button>
        } else {
          <button on.click={@sheet = :new_game}>
            <Icon name={icons.shuffle}/>"New game"
          </button>
        }
        <button on.click={@sheet = :help}>"Rules"</button>
        <button
          class="icon"
          aria-label="Sound"
          aria-pressed={sound.is_on}
          on.click={sound.toggle()}
        >
          <Icon name={if sound.is_on { icons.volume_2 } else { icons.volume_x }}/>
        </button>
      </div>
    </aside>
    if @sheet == :new_game { <NewGame on.close={@sheet = none}/> }
    if @sheet == :help { <Help on.close={@sheet = none}/> }
  </main>
}
