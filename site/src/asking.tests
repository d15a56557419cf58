import test_tabs { becomes_true, css, wait }
import ./driver {
  advice, ask, card, drawn, lines, open_game, open_played, open_rush_hour, open_with_way, play,
  saved_game, score, store_game, turns,
}
import ./stories { opening, save_of, to_a_dead_end, to_the_last_turn }

with test_tabs

const looking = "Looking for a way to win…"

test "a yes gives the steps and the final score, and changes nothing" {
  tab = open_played(:branch, 29, to_the_last_turn)
  saved = saved_game(tab)
  tab.press("w")
  expect advice(tab) == looking
  wait(5s)
  expect advice(tab).starts_with("Yes, in 1 step, with 740 points.")
  expect saved_game(tab) == saved and tab.count(css(".route")) == 0
}

test "when no way is found, the page doesn't say that there's none" {
  tab = open_played(:rush, 462, to_a_dead_end)
  expect ask(tab) == "I found no way to win from here, though there may be one."
  expect lines(tab)[0].ends_with("or the yard will jam.")
}

test "a move is accepted during a search, in this tab or another, and no answer follows" {
  (here, there) = (open_rush_hour(3), open_game())
  here.press("w")
  expect advice(here) == looking
  mover = if each(false, true) { there } else { here }
  for key in ["1", "2"] { mover.press(key) }
  wait(6s)
  expect turns(here) == "4 turns"
  expect advice(here) == "Pick a card. It moves with all those between it and the turntable."
}

test "a tab that missed another's move gives no answer for the old position" {
  tab = open_rush_hour(3)
  tab.press("w")
  store_game(tab, save_of(:rush, 3, "C"), is_heard: false)
  always(() => not advice(tab).contains("Yes"), () => wait(6s))
  expect score(tab) == "75" and ask(tab).starts_with("Yes")
}

test "an answer outlasts a card in hand, and lapses at any change to the game" {
  set_time_limit(120s)
  tab = open_played(:branch, 29, "C")
  answer = ask(tab)
  tab.click(card(1, 1))
  expect answer.starts_with("Yes") and advice(tab) == answer
  match each(0..5) {
    0 => tab.press("8")
    1 => tab.press("c")
    2 => tab.press("u")
    3 => open_game().press("u")
    else => for control in ["New game", "Restart this one"] { tab.click(control) }
  }

  expect not advice(tab).contains("Yes")
}

test "asking keeps the moves that the browser couldn't save" {
  tab = open_played(:branch, 29, opening)
  tab.set_storage_full(true)
  play(tab, "721 271 ".repeat(5))
  expect ask(tab).starts_with("Yes, in 1 step, with 740 points.")
}

test "there's no asking in a lesson, or once the game is over" {
  tab = open_played(:branch, 29, "{to_the_last_turn} 721")
  tab.press("w")
  expect tab.is_disabled("Can I win?") and advice(tab) == "The shed has closed"
  tab.click("Rules")
  tab.click("Take the lessons")
  before = tab.screen()
  for key in ["w", "n"] { tab.press(key) }
  wait(6s)
  expect tab.screen() == before and not tab.is_visible("Can I win?")
}

// The search would never take this detour, so these answers can only come from the way that's kept.
test "asking again gives the rest of the same way, until the game leaves it" {
  tab = open_with_way(opening, "721 271 721 271 711")
  play(tab, "721 271")
  tab.reload()
  expect ask(tab).starts_with("Yes, in 3 steps, with 770 points.")
  expect ask(open_game()).starts_with("Yes, in 3 steps, with 770 points.")
  play(tab, "731")
  tab.click("Undo")
  expect ask(tab).starts_with("Yes, in 1 step, with 780 points.")
}

test "a stored way that doesn't win, or can't be read, is never offered" {
  tab = open_with_way(opening, "721 271")
  if each(false, true) { tab.store(:local, "turntable.way", "garbage") }
  expect ask(tab).starts_with("Yes, in 1 step, with 790 points.")
}

test "an answer replaces a hint but leaves the hand, and a hint only covers an answer" {
  tab = open_game()
  for key in ["h", "1"] { tab.press(key) }
  expect tab.count(css(".route")) == 1 and drawn(tab, "#track-1 .held") == "b2>"
  tab.press("w")
  expect tab.count(css(".route")) == 0
  expect becomes_true(5s, () => tab.is_visible("Show me"))
  answer = advice(tab)
  expect answer.starts_with("Yes, in 21 steps, with 545 points.")
  expect tab.count(css(".route")) == 0 and drawn(tab, "#track-1 .held") == "b2>"
  tab.press("h")
  expect tab.count(css(".held")) == 0 and not tab.is_visible("Show me")
  expect advice(tab).starts_with("To send out the red 1–2 train")
  tab.press("h")
  expect advice(tab) == answer and tab.is_visible("Show me")
}
