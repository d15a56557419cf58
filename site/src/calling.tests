// Auto-call, as it's played on the page.
import test_tabs { BrowserTab, becomes_true, css, wait }
import ./deal { DealNumber, Shift }
import ./driver {
  advice, ask, best_scores, figures, lines, notice, open_game, open_played, open_with_way, play,
  saved_game, score, screen_sizes, store_game,
}
import ./stories { save_of }

with test_tabs

// Opens a deal in which these steps have been played, and then turns the switch on.
fn open_switched_on(shift: Shift, number: DealNumber, steps: Str = "") -> BrowserTab {
  tab = open_played(shift, number, steps)
  tab.click("Auto-call")
  tab
}

const after_the_move: List<Text> = ["50", "5 turns", "12 cards still to come"]
const after_the_call: List<Text> = ["125", "6 turns", "8 cards still to come"]

test "a train's departure calls the arrivals, and saves just what a call by hand would" {
  tab = open_switched_on(:branch, 27)
  play(tab, "382")
  expect figures(tab) == after_the_call
  expect lines(tab)
    == ["Away goes the blue 1–2 train, for 50 points. The arrivals were called, for 75 points."]
  expect saved_game(tab) == save_of(:branch, 27, "382 C")
}

test "the switch is off at first, and turning it on after a move calls nothing" {
  tab = open_played(:branch, 27, "")
  expect not tab.is_checked("Auto-call")
  play(tab, "382")
  expect figures(tab) == after_the_move
  expect lines(tab) == ["Away goes the blue 1–2 train, for 50 points."]
  tab.click("Auto-call")
  expect tab.is_checked("Auto-call") and figures(tab) == after_the_move
}

test "one Undo takes back the call and another the move, and a reload between them calls nothing" {
  tab = open_switched_on(:branch, 27)
  play(tab, "382")
  tab.click("Undo")
  expect figures(tab) == after_the_move and not advice(tab).contains("were called")
  tab.reload()
  expect figures(tab) == after_the_move and tab.is_checked("Auto-call")
  tab.click("Undo")
  expect figures(tab) == ["0", "6 turns", "12 cards still to come"]
}

test "a train that leaves on the last turn is followed by one batch, with no bonus" {
  tab = open_switched_on(:branch, 27)
  play(tab, "121 211 121 211 121 382")
  expect figures(tab) == ["50", "6 turns", "8 cards still to come"]
  expect lines(tab) == ["Away goes the blue 1–2 train, for 50 points. 4 cards have come in."]
}

test "two trains call one batch" {
  tab = open_switched_on(:branch, 1)
  tab.click("Call early")
  play(tab, "512 184")
  expect figures(tab) == ["250", "6 turns", "4 cards still to come"]
  expect advice(tab)
    == "Away goes the red 1–2 train, for 40 points. Away goes the blue 1–2 train, for 60 points. The arrivals were called, for 60 points."
}

test "a train that the arrivals complete calls nothing more" {
  tab = open_switched_on(:branch, 119)
  play(tab, "262 122 312 613")
  expect figures(tab) == ["130", "6 turns", "8 cards still to come"]
  expect advice(tab)
    == "Away goes the red 1–2 train, for 40 points. The arrivals were called, for 30 points. Away goes the blue 1–2 train, for 60 points."
}

test "a call that would be refused isn't made, then or later" {
  tab = open_switched_on(:rush, 162)
  play(tab, "243 181")
  expect figures(tab) == ["40", "3 turns", "28 cards still to come"]
  expect lines(tab)
    == ["There's no room for the next arrival on track 4. Make some, or the yard will jam."]
  play(tab, "471")
  expect figures(tab) == ["40", "2 turns", "28 cards still to come"]
}

test "every tab shares the switch, and a move is followed by one call between them" {
  (here, there) = (open_played(:branch, 27, ""), open_game())
  here.press("a")
  expect there.is_checked("Auto-call")
  play(there, "382")
  expect figures(here) == after_the_call and figures(there) == after_the_call
  there.press("a")
  expect not here.is_checked("Auto-call") and figures(here) == after_the_call
}

test "a tab that missed a turn of the switch goes by how it stands now" {
  is_on = each(false, true)
  tab = if is_on { open_played(:branch, 27, "") } else { open_switched_on(:branch, 27) }
  tab.store(:local, "turntable.auto_call", "{is_on}", is_heard: false)
  play(tab, "382")
  expect tab.is_checked("Auto-call") == is_on
  expect figures(tab) == if is_on { after_the_call } else { after_the_move }
}

test "a tab that missed another's move neither moves nor calls" {
  tab = open_switched_on(:branch, 27)
  newer = save_of(:branch, 27, "382")
  store_game(tab, newer, is_heard: false)
  play(tab, "382")
  expect figures(tab) == after_the_move and saved_game(tab) == newer
  expect lines(tab) == ["The game had moved on in another tab. This is how it stands now."]
}

test "the switch works, on or off, when the browser can't save it" {
  is_on = each(false, true)
  tab = if is_on { open_played(:branch, 27, "") } else { open_switched_on(:branch, 27) }
  tab.set_storage_full(true)
  tab.press("a")
  play(tab, "382")
  expect figures(tab) == if is_on { after_the_call } else { after_the_move }
}

test "a game and a best score from before the switch open as they were, with it on or off" {
  tab = open_game()
  if each(false, true) { tab.click("Auto-call") }
  store_game(
    tab,
    `{"setup":{"shift":["branch",27]},"actions":[{"transfer":{"from":2,"to":7,"count":2}}]}`,
  )
  tab.store(:local, "turntable.records", `{"best":[["branch",700]]}`)
  tab.reload()
  expect figures(tab) == after_the_move and best_scores(tab) == ["Best 700"]
}

test "the keys work while the switch has the focus, and A leaves the cards in hand" {
  tab = open_switched_on(:branch, 27)
  expect tab.is_focused("Auto-call")
  for key in ["3", "3", "a"] { tab.press(key) }
  expect not tab.is_checked("Auto-call")
  tab.key_down("a")
  tab.key_repeat("a")
  tab.key_up("a")
  tab.press("8")
  expect figures(tab) == after_the_call
}

test "the called cards roll in after the train has gone" {
  tab = open_switched_on(:branch, 27)
  tab.set_reduced_motion(false)
  play(tab, "382")
  wait(2s)
  expect tab.texts(css(".takings")) == ["+50"] and score(tab) == "0"
  wait(1s)
  expect tab.count(css(".rolling")) == 1 and tab.count(css(".queued")) == 3
  wait(3s)
  expect tab.count(css(".rolling")) == 0 and figures(tab) == after_the_call
}

test "a call is told of beside a warning about the batch after it, until the next step" {
  tab = open_switched_on(:rush, 2, "133 421 212")
  play(tab, "411")
  expect tab.count(css("#track-3 .standing")) == 6 and tab.texts(css(".tag")).has("3")
  warning = "There's no room for the next arrival on track 3. Make some, or the yard will jam."
  expect lines(tab) == [warning, "The arrivals were called, for 15 points."]
  play(tab, "211")
  expect lines(tab) == [warning]
}

test "word of a call comes back after a card in hand or a way, but isn't added to a later way" {
  tab = open_switched_on(:branch, 27)
  play(tab, "382")
  news = "Away goes the blue 1–2 train, for 50 points. The arrivals were called, for 75 points."
  expect lines(tab) == [news]
  tab.press("1")
  expect lines(tab) == ["1 card from track 1. Now choose another track."]
  tab.press("escape")
  expect lines(tab) == [news]
  tab.press("w")
  expect becomes_true(5s, () => tab.is_visible("Show me"))
  tab.click("Show me")
  expect lines(tab) == ["15 steps left. Next, move 2 cards from track 1 to 3."]
  tab.click("Hide")
  expect lines(tab) == [news]
}

test "a call that clears the shed is told of, and sets the best score with its bonus" {
  tab = open_switched_on(
    :branch,
    45,
    "252 321 641 583 832 412 364 781 864 173 781 452 132 732 584 842",
  )
  play(tab, "413")
  expect lines(tab) == ["The arrivals were called, for 15 points. All trains away!"]
  expect score(tab) == "605" and best_scores(tab) == ["Best 605"]
}

// The fourth step sends out a train, with two turns left.
const way_without_calls =
  "252 121 141 483 831 343 651 641 211 512 122 761 161 683 211 513 242 461 622 432"

fn show_with_switch_on(tab: BrowserTab) -> ignorable Text {
  tab.press("a")
  promise = ask(tab)
  tab.click("Show me")
  promise
}

test "a way that's shown still wins in just its steps and with just its score" {
  set_time_limit(120s)
  tab = open_with_way("", way_without_calls, number: 27)
  promise = show_with_switch_on(tab)
  is_by_hand = each(false, true)
  for done, move in way_without_calls.words().list() {
    expect advice(tab).contains("{(20 - done).with_noun("step", "steps")} left.")
    if is_by_hand { play(tab, move) } else { tab.press("n") }
  }

  expect notice(tab)[0] == "All trains away!"
  expect promise.starts_with("Yes, in 20 steps, with {score(tab)} points.")
}

test "a move that leaves the way, or follows one that's hidden, calls as any other does" {
  tab = open_with_way("", way_without_calls, number: 27)
  show_with_switch_on(tab)
  (is_hidden, moves, bonus) = each((false, "382", 75), (true, "252 121 141 483", 30))
  if is_hidden { tab.click("Hide") }
  play(tab, moves)
  expect advice(tab).ends_with("The arrivals were called, for {bonus} points.")
  expect figures(tab)[2] == "8 cards still to come" and not tab.is_visible("Next step")
}

// The call leaves three booked tracks full, so this has about the longest texts that there are.
fn open_way_with_a_call() -> BrowserTab {
  steps =
    "741 C 681 274 571 621 344 622 631 324 581 763 171 511 532 434 851 423 251 723 242 743 322"
      + " 343 574 541 151 453 432 831 231 431 641 244 434 761 134 141 642 673 621 813 123 811 851"
      + " 712 312 322 132 322"
  open_with_way("C C C 453 141 763", steps, shift: :rush, number: 48)
}

test "a call that's the way's own next step is made, and the way goes on after it" {
  tab = open_way_with_a_call()
  show_with_switch_on(tab)
  tab.press("n")
  next = "Next, move 1 card from track 6 to 8."
  expect lines(tab)[1..] == ["The arrivals were called, for 15 points. 48 steps left. {next}"]
  expect ask(tab).starts_with("Yes, in 48 steps")
  tab.click("Undo")
  expect lines(tab).last() == "49 steps left. Next, call the arrivals early."
}

test "word of a call moves neither the board nor the tools, beside a warning and a way" {
  set_time_limit(120s)
  tab = open_way_with_a_call()
  show_with_switch_on(tab)
  for (width, height) in screen_sizes {
    tab.resize(width, height)
    before = tab.bounding_boxes(css("#board, .guidance, .tools"))
    tab.press("n")
    expect lines(tab).size == 2 and advice(tab).contains("were called")
    expect tab.bounding_boxes(css("#board, .guidance, .tools")) == before
    for _ in 0..2 { tab.press("u") }
  }
}
