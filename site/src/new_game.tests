import test_tabs { css, wait }
import ./driver { on_track, open_game, play, title }

with test_tabs

test "a chosen shift and number are dealt" {
  tab = open_game()
  tab.click("New game")
  tab.click("Rush hour")
  tab.type("Deal number", "4021")
  tab.click("Deal")
  expect title(tab) == "Rush hour, deal 4021" and tab.count(css("dialog")) == 0
  expect tab.count(css(".standing")) == 20 and tab.count(css(".departures li")) == 12
}

test "a number that isn't a deal's leaves the game alone" {
  tab = open_game()
  play(tab, "152")
  tab.click("New game")
  expect tab.is_visible("This ends the game that you're playing.")
  for typed in ["", "0", "100000", "x"] {
    tab.type("Deal number", typed)
    tab.click("Deal")
    expect tab.count(css("dialog")) == 1
  }

  tab.click("Cancel")
  expect title(tab) == "Branch line, deal 1" and on_track(tab, 1) == ""
  tab.click("New game")
  tab.click("Restart this one")
  expect on_track(tab, 1) == "<r1 b2>" and tab.is_disabled("Undo")
}

test "today's deal changes with the date" {
  tab = open_game()
  tab.click("New game")
  tab.click("Today's deal")
  expect tab.value("Deal number") == "27063"
  wait(24h)
  tab.click("Today's deal")
  expect tab.value("Deal number") == "27064"
}
