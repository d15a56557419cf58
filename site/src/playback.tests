import test_tabs { css, open_tab, wait }
import ./driver { card, drawn, on_track, score, shunt }

with test_tabs

test "a run is drawn once while it crosses the table, and then stands on its new track" {
  tab = open_tab("/")
  shunt(tab, 1, 5, 2)
  wait(600ms)
  expect tab.count(css(".rolling")) == 2 and on_track(tab, 1) == "" and on_track(tab, 5) == "r2>"
  wait(700ms)
  expect tab.count(css(".rolling")) == 0 and on_track(tab, 5) == "r2> <b2 r1>"
}

test "a player who doesn't wait loses no move, and the score follows the train" {
  tab = open_tab("/")
  shunt(tab, 6, 7, 1)
  shunt(tab, 1, 4, 1)
  shunt(tab, 1, 8, 1)
  shunt(tab, 5, 8, 1)
  wait(2s)
  expect tab.texts(css(".takings")) == ["+50"] and score(tab) == "0"
  wait(1s)
  expect score(tab) == "50" and on_track(tab, 7) == "rL3> <r3"
}

test "Undo in the middle of a scene leaves nothing rolling" {
  tab = open_tab("/")
  tab.click("Call early")
  wait(1s)
  expect tab.count(css(".rolling")) == 1 and tab.count(css(".queued")) == 2
  tab.click("Undo")
  wait(500ms)
  expect tab.count(css(".rolling")) == 0 and on_track(tab, 1) == "<r1 b2>"
}

test "a card that's chosen while others are on their way to it comes with them" {
  tab = open_tab("/")
  tab.click("Call early")
  tab.click(card(3, 2))
  expect drawn(tab, "#track-3 .held") == "<rL4 <r4"
}

test "choosing a card that's about to leave doesn't pick up the one that takes its place" {
  tab = open_tab("/")
  shunt(tab, 1, 4, 1)
  shunt(tab, 1, 8, 1)
  shunt(tab, 2, 8, 2)
  tab.click(card(8, 1))
  expect on_track(tab, 8) == "b3>" and tab.count(css(".held")) == 0
}
