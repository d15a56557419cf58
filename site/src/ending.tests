import test_tabs { BrowserTab, css }
import ./driver {
  best_scores, choose, lines, notice, on_track, open_game, open_played, play, score, title,
  uncounted,
}
import ./stories { opening }

with test_tabs

fn takings(tab: BrowserTab) -> List<Text> { tab.texts(css(".ending :is(dt, dd)")) }

test "clearing the shed adds up the score, and keeps the best" {
  set_time_limit(120s)
  tab = open_game()
  play(tab, "121 151 582 243 711 631 151 412 451 811 344 462 632 353 452 462 261 811 621 643")
  play(tab, "262 161 123 633 131 631 232 312 211")

  // There were 18 wagons, of which 9 faced forward, and 29 of the 42 turns were used.
  expect takings(tab)
    == ["6 trains", "450", "0 turns called early", "0", "13 turns to spare", "65", "Total", "515"]
  expect notice(tab)[0] == "All trains away!"
    and notice(tab)[2] == "That's your best on this shift."

  // The long way round wastes two turns, and doesn't replace the record.
  tab.click("Undo")
  play(tab, "281 871 711")
  expect score(tab) == "505" and notice(tab)[2] == "Your best on this shift is 515."

  choose(tab, "Another deal")
  expect score(tab) == "0" and title(tab) != "Branch line, deal 1" and notice(tab) == []
  tab.click("New game")
  expect tab.texts(css(".best")) == ["Best 515"]
}

test "a jam ends the game, and can be taken back" {
  tab = open_game()
  play(tab, "232 432 671 761 671 761")
  expect notice(tab) == ["The yard is jammed", "A card arrived for track 3, which was full."]
  expect tab.is_disabled("Call early") and tab.is_disabled("Hint")
  tab.press("enter")
  tab.press_in(css("#track-1"), "enter")
  expect tab.count(css(".held")) == 0
  choose(tab, "Take that back")
  expect notice(tab) == [] and on_track(tab, 7) == "rL3> <r3"
}

test "a yard that's full says so, and a call is then refused because the game is over" {
  tab = open_played(:rush, 3774, "C C C C C C")
  play(tab, "341 631 461 341 431")
  expect notice(tab) == ["The yard is jammed", "Every track is full, so nothing can move."]
  tab.press("c")
  expect lines(tab) == ["This game is over."] and score(tab) == "450"
}

test "the shed closes when the turns run out" {
  set_time_limit(120s)
  tab = open_game()
  for _ in 0..3 { tab.click("Call early") }
  play(tab, "571 751 ".repeat(12))
  expect notice(tab) == ["The shed has closed", "The turns ran out with 24 cards still inside."]
  expect takings(tab) == ["0 trains", "0", "18 turns called early", "270", "Total", "270"]
  choose(tab, "Play it again")
  expect title(tab) == "Branch line, deal 1" and on_track(tab, 1) == "<r1 b2>"
  tab.click("New game")
  expect tab.count(css(".best")) == 0
}

test "a deal that's been shown sets no best score, even in a tab that never heard of it" {
  tab = open_played(:branch, 29, opening)
  tab.store(:local, "turntable.shown.branch.29", "true", is_heard: false)
  play(tab, "711")
  expect notice(tab)[2..] == [uncounted] and best_scores(tab) == []
}

test "showing a deal doesn't stop another number, or that number in another shift, from counting" {
  tab = open_played(:branch, 29, opening)
  for other in ["main.29", "branch.2", "branch.290"] {
    tab.store(:local, "turntable.shown.{other}", "true")
  }

  play(tab, "711")
  expect notice(tab)[2..] == ["That's your best on this shift."]
    and best_scores(tab) == ["Best 790"]
}
