import test_tabs { css }
import ./driver { advice, choose, on_track, open_game, play, score, title, turns }

with test_tabs

test "doing what each lesson says finishes it" {
  tab = open_game()
  tab.click("Teach me")
  expect title(tab) == "Lesson 1 of 3: End for end" and advice(tab) == brief(:turning)
  play(tab, "353")
  choose(tab, "Next lesson")
  play(tab, "653 533")
  choose(tab, "Next lesson")
  play(tab, "361")
  tab.click("Call early")

  // That's two trains of 60, three turns called early, and eight to spare.
  expect score(tab) == "205"
  choose(tab, "Play a real game")
  expect title(tab) == "Branch line, deal 1" and on_track(tab, 1) == "<r1 b2>"
  tab.click("New game")
  expect tab.count(css(".best")) == 0
}

test "a lesson that goes wrong can be tried again, or left" {
  tab = open_game()
  tab.click("Teach me")
  play(tab, "351 531 ".repeat(4))
  expect tab.texts(css(".ending h2")) == ["The shed has closed"]
  choose(tab, "Play it again")
  expect on_track(tab, 3) == "r2> r1> rL2>"
  tab.click("Leave the lesson")
  expect title(tab) == "Branch line, deal 1"
}

test "a lesson leaves the game that was under way as it stood" {
  tab = open_game()
  play(tab, "152")
  tab.click("Rules")
  tab.click("Take the lessons")
  play(tab, "351")
  is_finished = each(false, true)
  if is_finished {
    tab.click("Undo")
    play(tab, "353")
  }

  if each(false, true) { tab.reload() } else { tab.click("Leave the lesson") }
  expect title(tab) == "Branch line, deal 1" and on_track(tab, 5) == "r2> <b2 r1>"
}

test "a lesson goes on while another tab plays, and leaving it shows that tab's game" {
  (here, there) = (open_game(), open_game())
  for control in ["Rules", "Take the lessons"] { here.click(control) }
  play(here, "351")
  there.click("Call early")
  expect title(here) == "Lesson 1 of 3: End for end"
  expect on_track(here, 5) == "<rL2" and turns(here) == "7 turns"
  here.click("Leave the lesson")
  expect title(here) == "Branch line, deal 1" and score(here) == "90"
  expect here.is_visible("8 cards still to come")
}
