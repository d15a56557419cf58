// The question "Can I win?", and what has come of it.
import storage
import worker
import ./game { Game }
import ./planner
import ./session
import ./trail { Trail }
import ./way { Answer, Way }

// A search normally ends by itself well before this, which is for a slow device.
const time_limit = 3500ms

// This is always about the game as it stands.
pub var answer: Answer? = none

// The last way that was found, for as long as the game stays on it. Every tab has the same.
live kept = storage.slot<Trail?>("turntable.way", none, shows_notice: false)

pub live can_ask = session.story.setup is :shift(..) and session.current.ending() is none

pub fn ask() {
  if not @can_ask or @answer == :looking { return }
  session.hush()
  @kept.read_again()
  if @kept.value?.rest(session.story) is some(rest) { give(:yes(rest)) } else { look_ahead() }
}

action look_ahead() {
  restart if running

  @answer = :looking
  found = await find_way(session.current) catch CannotLook(_) { return give(:cannot_look) }
  if found is some(winning) { say_yes(winning) } else { give(:no_way) }
}

fn say_yes(found: Way) {
  give(:yes(found))
  if @answer is not none { @kept.set(Trail { from: session.story, steps: found.steps }) }
}

// The browser couldn't load the search.
data CannotLook {}

fn find_way(take start: Game) -> Way? {
  await race(() => await search(start), () => {
    await sleep(time_limit)
    none
  })
}

fn search(take start: Game) -> Way? {
  steps = await worker.run(() => planner.find_steps(start)) else fail CannotLook {}
  way.check(start, try steps)
}

fn give(latest: Answer) {
  @answer = latest
  session.hush()

  // If this tab has missed a move in another, the answer lapses before it's drawn.
  session.read_again()
}

// This is called whenever the game has changed, in any tab.
pub fn follow_game() {
  look_ahead.stop()
  @answer = none
}

// The tab that changes the game drops a way that it has left, and so drops it for them all.
pub fn drop_way_unless_followed() {
  if @kept.value?.progress(session.story) is none { drop_way() }
}

pub fn drop_way() {
  if @kept.value is not none { @kept.set(none) }
}
