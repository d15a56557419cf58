// Auto-call, as it's played on the page.
import json
import test_tabs { BrowserTab, css, wait }
import ./deal { DealNumber, Shift }
import ./driver { advice, card, drawn, lines, open_game, open_played, play, score }
import ./stories { story_of }

with test_tabs

// Opens a deal in which these steps have been played, and then turns the switch on.
fn open_switched_on(shift: Shift, number: DealNumber, steps: Str = "") -> BrowserTab {
  tab = open_played(shift, number, steps)
  tab.click("Auto-call")
  tab
}

// The score, the turns that are left and the cards to come.
fn figures(tab: BrowserTab) -> List<Text> { [score(tab)] + tab.texts(css(".timetable p")) }

const after_the_move: List<Text> = ["50", "5 turns", "12 cards still to come"]
const after_the_call: List<Text> = ["125", "6 turns", "8 cards still to come"]

test "a train's departure calls the arrivals, and saves just what a call by hand would" {
  tab = open_switched_on(:branch, 27)
  play(tab, "382")
  expect figures(tab) == after_the_call
  expect lines(tab)
    == ["Away goes the blue 1–2 train, for 50 points. The arrivals were called, for 75 points."]
  expect tab.stored(:local, "turntable.game") == json.encode(story_of(:branch, 27, "382 C"))
}

test "the switch is off at first, and turning it on after a move calls nothing" {
  tab = open_played(:branch, 27, "")
  expect not tab.is_checked("Auto-call")
  play(tab, "382")
  expect figures(tab) == after_the_move
  expect lines(tab) == ["Away goes the blue 1–2 train, for 50 points."]
  tab.click("Auto-call")
  expect tab.is_checked("Auto-call") and figures(tab) == after_the_move
}

test "one Undo takes back the call and another the move, and a reload between them calls nothing" {
  tab = open_switched_on(:branch, 27)
  play(tab, "382")
  tab.click("Undo")
  expect figures(tab) == after_the_move and not advice(tab).contains("were called")
  tab.reload()
  expect figures(tab) == after_the_move and tab.is_checked("Auto-call")
  tab.click("Undo")
  expect figures(tab) == ["0", "6 turns", "12 cards still to come"]
}

test "a train that leaves on the last turn is followed by one batch, with no bonus" {
  tab = open_switched_on(:branch, 27)
  play(tab, "121 211 121 211 121 382")
  expect figures(tab) == ["50", "6 turns", "8 cards still to come"]
  expect lines(tab) == ["Away goes the blue 1–2 train, for 50 points. 4 cards have come in."]
}

test "two trains call one batch" {
  tab = open_switched_on(:branch, 1)
  tab.click("Call early")
  play(tab, "512 184")
  expect figures(tab) == ["250", "6 turns", "4 cards still to come"]
  expect advice(tab)
    == "Away goes the red 1–2 train, for 40 points. Away goes the blue 1–2 train, for 60 points. The arrivals were called, for 60 points."
}

test "a train that the arrivals complete calls nothing more" {
  tab = open_switched_on(:branch, 119)
  play(tab, "262 122 312 613")
  expect figures(tab) == ["130", "6 turns", "8 cards still to come"]
  expect advice(tab)
    == "Away goes the red 1–2 train, for 40 points. The arrivals were called, for 30 points. Away goes the blue 1–2 train, for 60 points."
}

test "a call that would be refused isn't made, then or later" {
  tab = open_switched_on(:rush, 162)
  play(tab, "243 181")
  expect figures(tab) == ["40", "3 turns", "28 cards still to come"]
  expect lines(tab)
    == ["There's no room for the next arrival on track 4. Make some, or the yard will jam."]
  play(tab, "471")
  expect figures(tab) == ["40", "2 turns", "28 cards still to come"]
}

test "every tab shares the switch, and a move is followed by one call between them" {
  (here, there) = (open_played(:branch, 27, ""), open_game())
  here.press("a")
  expect there.is_checked("Auto-call")
  play(there, "382")
  expect figures(here) == after_the_call and figures(there) == after_the_call
  there.press("a")
  expect not here.is_checked("Auto-call") and figures(here) == after_the_call
}

test "a tab that missed a turn of the switch goes by how it stands now" {
  is_on = each(false, true)
  tab = if is_on { open_played(:branch, 27, "") } else { open_switched_on(:branch, 27) }
  tab.store(:local, "turntable.auto_call", "{is_on}", is_heard: false)
  play(tab, "382")
  expect tab.is_checked("Auto-call") == is_on
  expect figures(tab) == if is_on { after_the_call } else { after_the_move }
}

test "a tab that missed another's move neither moves nor calls" {
  tab = open_switched_on(:branch, 27)
  newer = json.encode(story_of(:branch, 27, "382"))
  tab.store(:local, "turntable.game", newer, is_heard: false)
  play(tab, "382")
  expect figures(tab) == after_the_move and tab.stored(:local, "turntable.game") == newer
  expect lines(tab) == ["The game had moved on in another tab. This is how it stands now."]
}

test "the switch works, on or off, when the browser can't save it" {
  is_on = each(false, true)
  tab = if is_on { open_played(:branch, 27, "") } else { open_switched_on(:branch, 27) }
  tab.set_storage_full(true)
  tab.press("a")
  play(tab, "382")
  expect figures(tab) == if is_on { after_the_call } else { after_the_move }
}

test "a game and a best score from before the switch open as they were, with it on or off" {
  tab = open_game()
  if each(false, true) { tab.click("Auto-call") }
  tab.store(
    :local,
    "turntable.game",
    `{"setup":{"shift":["branch",27]},"actions":[{"transfer":{"from":2,"to":7,"count":2}}]}`,
  )
  tab.store(:local, "turntable.records", `{"best":[["branch",700]]}`)
  tab.reload()
  expect figures(tab) == after_the_move and driver.best_scores(tab) == ["Best 700"]
}

test "the keys work while the switch has the focus, and A leaves the cards in hand" {
  tab = open_switched_on(:branch, 27)
  expect tab.is_focused("Auto-call")
  for key in ["3", "3", "a"] { tab.press(key) }
  expect not tab.is_checked("Auto-call")
  tab.key_down("a")
  tab.key_repeat("a")
  tab.key_up("a")
  tab.press("8")
  expect figures(tab) == after_the_call
}

test "the called cards roll in after the train has gone" {
  tab = open_switched_on(:branch, 27)
  tab.set_reduced_motion(false)
  play(tab, "382")
  wait(2s)
  expect tab.texts(css(".takings")) == ["+50"] and score(tab) == "0"
  wait(1s)
  expect tab.count(css(".rolling")) == 1 and tab.count(css(".queued")) == 3
  wait(3s)
  expect tab.count(css(".rolling")) == 0 and figures(tab) == after_the_call
}
