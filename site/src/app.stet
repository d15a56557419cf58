import icons { Icon }
import ./board { Board }
import ./guidance { Guidance }
import ./panel { CallButton, Departures, HintButton, Score, Timetable }
import ./session

view Page() {
  <main class="game dark">
    <header class="masthead"><h1>"Turntable Patience"</h1></header>
    <div class="stage"><Board shown={session.shown}/></div>
    <Guidance/>
    <aside class="panel">
      <Timetable shown={session.shown}/>
      <div class="tools">
        <CallButton/>
        <HintButton/>
        <button disabled={session.story.actions.is_empty()} on.click={session.undo()}>
          <Icon name={icons.undo_2}/>
          "Undo"
        </button>
      </div>
      <Departures shown={session.shown}/>
      <Score shown={session.shown}/>
    </aside>
  </main>
}
