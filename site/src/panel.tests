import test_tabs { BrowserTab, css }
import ./driver {
  card, drawn, figures, lines, on_track, open_game, open_rush_hour, saved_game, score, shunt, track,
  turns,
}

with test_tabs

fn counting_down_to(tab: BrowserTab) -> Text { tab.texts(css(".timetable h2")).join("") }

fn tickets(tab: BrowserTab, part: Str) -> List<Text> {
  tab.texts(css(".departures {part}")).map(it => it.replace("\u{FE0E}", ""))
}

test "the cards that are shown as due arrive after six turns" {
  tab = open_game()
  expect counting_down_to(tab) == "Next arrivals in"
  expect figures(tab) == ["0", "6 turns", "12 cards still to come"]
  expect tab.texts(css(".tag")) == ["1", "3", "5", "8"]
  expect drawn(tab, ".queued") == "<b1 r4> bL2> <r1"
  expect [1, 2, 3, 5, 8].map(n => drawn(tab, "#track-{n} .due"))
    == ["b1>", "", "<r4", "<bL2", "r1>"]

  for _ in 0..2 {
    shunt(tab, 6, 7, 1)
    shunt(tab, 7, 6, 1)
  }

  shunt(tab, 6, 7, 1)
  expect turns(tab) == "1 turn" and tab.count(css(".pips .lit")) == 1
  expect on_track(tab, 1) == "<r1 b2>"

  shunt(tab, 7, 6, 1)
  expect [1, 3, 5, 8].map(n => on_track(tab, n))
    == ["<r1 b2> b1>", "<b4 <rL4 <r4", "r2> <bL2", "<rL2 r1>"]
  expect counting_down_to(tab) == "Next arrivals in"
  expect figures(tab) == ["0", "6 turns", "8 cards still to come"]
  expect tab.texts(css(".tag")) == ["2", "3", "6", "8"]
}

test "calling early pays what the button says, until there's nothing to call" {
  tab = open_game()
  shunt(tab, 6, 7, 1)
  expect tab.texts(css(".call b")) == ["+75"]
  tab.click("Call early")
  expect score(tab) == "75" and on_track(tab, 8) == "<rL2 r1>"
  tab.click("Call early")
  tab.click("Call early")
  expect counting_down_to(tab) == "Shed closes in" and tab.is_disabled("Call early")
  expect figures(tab) == ["255", "24 turns", "Every card has arrived."]
  tab.click("Undo")
  expect score(tab) == "165" and figures(tab)[2] == "4 cards still to come"
}

test "a double click calls one batch, and puts down what was held" {
  tab = open_game()
  tab.click(card(1, 2))
  tab.double_click("Call early")
  expect figures(tab)[2] == "8 cards still to come" and tab.count(css(".held")) == 0
}

test "a full track that has a booking is marked, and stops an early call" {
  tab = open_game()
  shunt(tab, 2, 3, 2)
  expect tab.count(css(".blocked")) == 0
  shunt(tab, 4, 3, 2)
  expect tab.count(css("#track-3 .blocked")) == 1
  warning = "There's no room for the next arrival on track 3. Make some, or the yard will jam."
  expect lines(tab) == [warning]
  tab.click("Call early")
  expect lines(tab) == [warning, "Make room on track 3 before you call the next arrivals."]
  expect score(tab) == "0"
}

test "an early call that would fill every track is refused, and changes nothing" {
  tab = open_rush_hour(3774, calls: 6)
  saved = saved_game(tab)
  if each(false, true) { tab.press("c") } else { tab.click("Call early") }
  expect figures(tab) == ["450", "5 turns", "4 cards still to come"]
  expect lines(tab) == [
    "The next arrivals would fill every track. Make up a train, or the yard will jam.",
    "Calling now would fill every track and jam the yard.",
  ]
  expect saved_game(tab) == saved
  tab.click("Undo")
  expect score(tab) == "375"
}

test "a preview shows when a move would leave no room for an arrival" {
  tab = open_game()
  shunt(tab, 2, 3, 2)
  tab.click(card(4, 1))
  tab.hover(track(3))
  expect tab.count(css("#track-3 .blocked")) == 1
  tab.hover(track(5))
  expect tab.count(css(".blocked")) == 0
}

test "the departure board shows which train left, and what it earned" {
  tab = open_game()
  expect tickets(tab, "b") == ["♥ 1–2", "♥ 1–3", "♥ 1–4", "♠ 1–2", "♠ 1–3", "♠ 1–4"]
  shunt(tab, 1, 4, 1)
  shunt(tab, 1, 8, 1)
  shunt(tab, 5, 8, 1)

  // Two wagons are 40, and one of them faced forward.
  expect tickets(tab, ".gone :is(b, small)") == ["♥ 1–2", "+50"]
  expect tab.texts(css(".departures h2 span")) == ["1 of 6"] and score(tab) == "50"
}
