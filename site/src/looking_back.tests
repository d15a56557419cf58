import json
import test_tabs { becomes_true, wait }
import ./driver {
  Pixel, Pointer, advice, ask, best_scores, choose, lines, look_back, notice, open_game,
  open_played, play, saved_game, score, store_game, title, turns,
}
import ./stories { save_of, story_of, to_a_dead_end, to_the_last_turn }

with test_tabs

test "the page says that it's looking back until it has an offer, on a notice or under the board" {
  tab = open_played(:rush, 462, each(to_a_dead_end, "{to_a_dead_end} 581"))
  if tab.is_enabled("Can I win?") { ask(tab) }
  choose(tab, "Look back")
  expect tab.is_visible("Looking back through the game…")
  expect becomes_true(30s, () => tab.is_visible("Go back"))
}

test "a lost game goes back to a yes, and can then set a best score" {
  tab = open_played(:branch, 29, to_the_last_turn)
  play(tab, "721")
  look_back(tab)
  expect notice(tab) == ["The shed has closed", "There's a way to win from 1 step back."]
  choose(tab, "Go back")
  expect turns(tab) == "1 turn" and advice(tab).starts_with("Yes, in 1 step, with 740 points.")
  play(tab, "711")
  expect best_scores(tab) == ["Best 740"] and not tab.is_visible("Look back")
}

test "where no way is found, nothing changes until the offer is accepted, and its way wins" {
  set_time_limit(120s)
  tab = open_played(:rush, 462, to_a_dead_end)
  ask(tab)
  look_back(tab)
  tab.click("Stay here")
  expect score(tab) == "125" and turns(tab) == "1 turn" and not tab.is_visible("Go back")

  ask(tab)
  look_back(tab)
  expect lines(tab)[1] == "There's a way to win from 1 step back."
  tab.click("Go back")
  expect saved_game(tab) == save_of(:rush, 462, "C 133 242 711")
  tab.click("Show me")
  while tab.is_visible("Next step") { tab.press("n") }
  expect notice(tab)[0] == "All trains away!"
}

test "a game that was lost long ago goes back to the step before no way is found" {
  set_time_limit(120s)
  dawdling = "C C C" + " 571 751".repeat(12)
  (tab, story) = (open_played(:branch, 1, dawdling), story_of(:branch, 1, dawdling))
  look_back(tab)
  kept = 27 - notice(tab)[1].words().list().filter_map(it => it.to_int())[0]
  choose(tab, "Go back")
  expect kept < 20 and saved_game(tab) == json.encode(story.up_to(kept))
  expect advice(tab).starts_with("Yes")
  store_game(tab, json.encode(story.up_to(kept + 1)))
  expect ask(tab).starts_with("I found no way")
}

test "looking back lapses when another tab changes the game, before or after the offer" {
  (here, there) = (open_played(:rush, 462, to_a_dead_end), open_game())
  ask(here)
  if each(false, true) {
    expect look_back(here) == "There's a way to win from 1 step back."
      and here.is_visible("Go back")
  } else {
    here.click("Look back")
  }

  there.click("Undo")
  wait(30s)
  expect not advice(here).contains("back") and not here.is_visible("Go back")
}

test "going back doesn't replace a saved game that its tab hasn't shown" {
  tab = open_played(:branch, 29, "{to_the_last_turn} 721")
  look_back(tab)
  newer = save_of(:rush, 7, "C")
  store_game(tab, newer, is_heard: false)
  choose(tab, "Go back")
  expect saved_game(tab) == newer and title(tab) == "Rush hour, deal 7"
  tab.press("escape")
  expect not advice(tab).contains("Yes")
}

test "a lost lesson offers no looking back" {
  tab = open_game()
  tab.click("Teach me")
  play(tab, "341 431 ".repeat(4))
  expect tab.is_visible("Take that back") and not tab.is_visible("Look back")
}

test "a double click on “Go back” doesn't press the “Show me” that comes up under it" {
  set_time_limit(120s)
  tab = open_played(:rush, 462, to_a_dead_end)
  tab.resize(1280, 800)
  tab.press("w")
  expect becomes_true(5s, () => tab.is_visible("Look back"))
  look_back(tab)
  go_back = tab.bounding_box("Go back")
  (across, down) = (go_back.width - 5.0, go_back.height / 2.0)
  tab.point_at("Go back", across, down)
  tab.double_click("Go back")
  expect score(tab) == "75" and turns(tab) == "2 turns"
  expect advice(tab).contains("Yes, in 40 steps, with 1070 points.")
  expect tab.is_visible("Show me") and tab.stored(:local, "turntable.shown.rush.462") is none

  // A single click in the same place does press it.
  wait(1s)
  Pointer.mouse.tap(tab, Pixel { x: go_back.x + across, y: go_back.y + down })
  expect tab.stored(:local, "turntable.shown.rush.462") == "true"
}
