// The question "Can I win?", and what has come of it.
import worker
import ./game { Game }
import ./planner
import ./session
import ./way { Answer, Way }

// A search normally ends by itself well before this, which is for a slow device.
const time_limit = 3500ms

// This is always about the game as it stands.
pub var answer: Answer? = none

pub live can_ask = session.story.setup is :shift(..) and session.current.ending() is none

pub fn ask() {
  if not @can_ask or @answer == :looking { return }
  session.hush()
  look_ahead()
}

action look_ahead() {
  restart if running

  @answer = :looking
  found = await find_way(session.current) catch CannotLook(_) { return give(:cannot_look) }
  give(if found is some(winning) { :yes(winning) } else { :no_way })
}

// The browser couldn't load the search.
data CannotLook {}

fn find_way(take start: Game) -> Way? {
  await race(() => await search(start), () => {
    await sleep(time_limit)
    none
  })
}

fn search(take start: Game) -> Way? {
  steps = await worker.run(() => planner.find_steps(start)) else fail CannotLook {}
  way.check(start, try steps)
}

fn give(latest: Answer) {
  @answer = latest
  session.hush()

  // If this tab has missed a move in another, the answer lapses before it's drawn.
  session.read_again()
}

// This is called whenever the game has changed, in any tab.
pub fn follow_game() {
  look_ahead.stop()
  @answer = none
}
