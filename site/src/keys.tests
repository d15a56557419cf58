import test_tabs { BrowserTab, css, wait }
import ./driver { ask, drawn, on_track, open_game, open_played, open_with_way, score, turns }
import ./stories { to_the_last_turn }

with test_tabs

test "the game can be played by its shortcuts" {
  tab = open_game()
  for key in ["1", "1"] { tab.press(key) }
  expect drawn(tab, "#track-1 .held") == "<r1 b2>"
  tab.press("escape")
  expect tab.count(css(".held")) == 0
  tab.press("h")
  expect tab.count(css(".route")) == 1
  for key in ["1", "2", "1", "5", "5", "5", "8", "c"] { tab.press(key) }
  expect score(tab) == "105"
  tab.press("u")
  tab.press("ctrl+z")
  expect score(tab) == "0" and on_track(tab, 5) == "r2> r1>"
}

test "a key that's held down calls only one batch" {
  tab = open_game()
  tab.key_down("c")
  tab.key_repeat("c")
  tab.key_up("c")
  expect score(tab) == "90"
}

// Holds keys such as "ctrl+z" for a tenth of a second for each repeat.
fn hold(tab: BrowserTab, chord: Str, repeats: Int) {
  keys = chord.split('+').list()
  for key in keys { tab.key_down(key) }
  for _ in 0..repeats {
    wait(100ms)
    tab.key_repeat(keys[keys.size - 1])
  }

  for key in reverse keys { tab.key_up(key) }
}

test "holding U or Ctrl+Z undoes one step, and pressing it again undoes another" {
  tab = open_played(:branch, 29, "{to_the_last_turn} 721")
  chord = each("u", "ctrl+z")
  hold(tab, chord, 20)
  expect score(tab) == "660" and turns(tab) == "1 turn"
  tab.press(chord)
  expect turns(tab) == "2 turns"
}

test "no shortcut does anything more for being held" {
  set_time_limit(120s)

  // With a way on show, N has a step to take.
  tab = open_with_way("C C", "C 253 542 523 184 822 511 411 814 721 641 362 624 423 711")
  ask(tab)
  tab.click("Show me")
  keys = each(commands).keys.replace("mod", "ctrl").split('+').list()
  for key in keys { tab.key_down(key) }
  pressed = tab.screen()
  tab.key_repeat(keys[keys.size - 1])
  expect tab.screen() == pressed
}

test "keys do nothing to the game behind a dialog" {
  tab = open_game()
  tab.click("Rules")
  for key in ["1", "2", "c", "escape"] { tab.press(key) }
  expect tab.count(css("dialog")) == 0 and tab.is_disabled("Undo")
}
