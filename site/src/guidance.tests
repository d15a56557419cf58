import random
import test_tabs { BrowserTab, becomes_true, css }
import ./driver {
  advice, ask, card, drawn, expect_in_reach, figures, lines, open_game, open_played, open_rush_hour,
  play, saved_game, score, screen_sizes, shunt,
}
import ./saves
import ./stories { to_a_dead_end }

with test_tabs

test "a hint leads, a move at a time, to the train that it names" {
  tab = open_game()
  expect tab.texts(css(".hint")) == ["Hint: 3 moves"] and tab.count(css(".route")) == 0
  tab.click("Hint")
  expect advice(tab)
    == "To send out the red 1–2 train, move 1 card from track 1 to 2, then 1 card from track 1 to 5, then 2 cards from track 5 to 8."
  expect drawn(tab, "#track-1 .suggested") == "b2>" and tab.count(css(".route")) == 1
  shunt(tab, 1, 2, 1)
  shunt(tab, 1, 5, 1)
  expect advice(tab) == "To send out the red 1–2 train, move 2 cards from track 5 to 8."
  expect drawn(tab, "#track-5 .suggested") == "r2> r1>"

  // The arrow ends on track 8, whose bearing is 87.5 degrees, one place short of its dotted card.
  expect tab.attribute(css(".route .head"), "transform") == "rotate(87.5) translate(0 -402.0)"
  shunt(tab, 5, 8, 2)
  expect score(tab) == "60" and tab.count(css(".route")) == 0
}

test "a hint is put away by another move, and by a second press" {
  tab = open_game()
  tab.click("Hint")
  tab.click("Hint")
  expect tab.count(css(".route")) == 0
  tab.click("Hint")
  shunt(tab, 6, 7, 1)
  expect tab.count(css(".route, .suggested")) == 0 and tab.is_enabled("Hint")
}

test "no hint is offered once the arrivals would come before its train" {
  tab = open_game()
  shunt(tab, 6, 7, 1)
  shunt(tab, 7, 6, 1)
  shunt(tab, 6, 7, 1)
  expect tab.texts(css(".hint")) == ["Hint: 3 moves"]
  shunt(tab, 7, 6, 1)
  expect tab.texts(css(".hint")) == ["No hint"] and tab.is_disabled("Hint")
}

test "the page says what followed from a move, until the next one" {
  tab = open_game()
  play(tab, "671 761 671 121 151 582")
  expect advice(tab) == "Away goes the red 1–2 train, for 60 points. 4 cards have come in."
  tab.click("Undo")
  expect advice(tab) == "Pick a card. It moves with all those between it and the turntable."
}

test "a hint in rush hour puts its train on the departure board before any card comes in" {
  tab = open_rush_hour(46766)
  play(tab, "511")
  tab.click("Hint")
  expect advice(tab)
    == "To send out the green 1–2 train, move 1 card from track 3 to 1, then 1 card from track 7 to 1, then 2 cards from track 3 to 7."
  play(tab, "311 711 372")
  expect tab.texts(css(".departures .gone b")) == ["♣\u{FE0E} 1–2"]
  expect figures(tab)[1..] == ["1 turn", "28 cards still to come"]
}

// Makes the moves that the hint's text lists.
fn follow_hint(tab: BrowserTab) {
  tab.click("Hint")
  steps = advice(tab).cut_text(", move ").1 else panic("no hint is shown")
  digits = steps.bytes.filter(it => it.is_digit()).map(it => Int(it - '0'))
  for step in digits.chunks(3) { shunt(tab, step[1], step[2], step[0]) }
}

test "a hint doesn't fill more booked tracks than there are turns left to clear" {
  tab = open_rush_hour(462, calls: 1)
  expect tab.texts(css(".hint")) == ["Hint: 4 moves"]
  follow_hint(tab)
  expect tab.count(css(".departures .gone")) == 1
  expect figures(tab)[1..] == ["1 turn", "24 cards still to come"]
  expect tab.count(css(".blocked")) <= 1
}

test "the button counts the moves of a safe hint, or says that there's none" {
  (number, calls, label) =
    each((608, 4, "Hint: 4 moves"), (691, 3, "No hint"), (19, 3, "Hint: 2 moves"))
  expect open_rush_hour(number, calls: calls).texts(css(".hint")) == [label]
}

test "the page warns when the next arrivals would fill every track, and the help gives that rule" {
  tab = open_rush_hour(3774, calls: 6)
  expect advice(tab)
    == "The next arrivals would fill every track. Make up a train, or the yard will jam."
  play(tab, "341 631 461 341 431")
  expect tab.texts(css(".ending h2")) == ["The yard is jammed"]
  expect lines(tab) == ["The yard is jammed"]
  tab.click("Rules")
  expect tab.texts(css(".help p")).any(it => it.contains("or they fill every track, the yard jams"))
}

const no_room_on_2 =
  "There's no room for the next arrival on track 2. Make some, or the yard will jam."

test "the warning stays up beside a hint, and beside a card in hand" {
  tab = open_rush_hour(19, calls: 3)
  expect lines(tab) == [no_room_on_2]
  tab.click("Hint")
  expect lines(tab) == [
    no_room_on_2,
    "To send out the green 1–2 train, move 2 cards from track 3 to 4, then 1 card from track 1 to 3.",
  ]
  tab.click("Hint")
  tab.click(card(2, 6))
  expect lines(tab) == [no_room_on_2, "1 card from track 2. Now choose another track."]
}

test "whatever the player presses, the page warns just when a game that's still on would jam" {
  set_time_limit(240s)
  (number, calls) = each((19, 3), (3774, 6), (73357, 5))
  tab = open_rush_hour(number, calls: calls)
  var rng = random.new(number)
  presses = ["1", "2", "3", "4", "5", "6", "7", "8", "c", "h", "u", "escape"]
  for _ in 0..50 {
    tab.press(presses[rng.below(presses.size)])
    saved = saves.read_game(saved_game(tab) else "")
    now = saved?.replay() else panic("the game wasn't saved")
    expect advice(tab).contains("or the yard will jam")
      == (now.ending() is none and now.would_jam())
  }
}

// Deal 73357 has about the longest texts that there are: a hint of four moves, and four full
// tracks.
test "the board stays put whatever is said under it, and all of that can be read" {
  set_time_limit(240s)
  (number, calls) = each((19, 3), (73357, 5))
  tab = open_rush_hour(number, calls: calls - 1)
  for (width, height) in screen_sizes {
    tab.resize(width, height)
    board = tab.bounding_box(css("#board"))

    // That's the call that brings the warning, a card in hand, a refusal, the hint, and back again.
    for key in ["c", "2", "c", "h", "u"] {
      tab.press(key)
      expect tab.bounding_box(css("#board")) == board
      var top = board.y + board.height
      for box in tab.bounding_boxes(css(".guidance p")) {
        expect box.y >= top - 0.5 and box.x >= 0.0 and box.x + box.width <= F64(width)
        top = box.y + box.height
      }

      expect top <= F64(height)
    }
  }
}

test "the arrow passes under the dotted cards, and its head isn't under one" {
  tab = open_rush_hour(462, calls: 1)
  tab.click("Hint")
  expect drawn(tab, "#track-1 .due") == "<b1" and drawn(tab, "#track-3 .due") == "g1>"
  expect tab.count(css(".route ~ .stall .due")) == 4
  head = tab.bounding_box(css(".route .head"))
  expect not tab.bounding_boxes(css(".due .van")).any(it => it.overlaps(head))
}

test "the warning stays up and the board stays put, through asking, watching and looking back" {
  set_time_limit(240s)
  (number, steps, controls) =
    each((19, "C C C", "Show me,Hide"), (462, to_a_dead_end, "Look back,Stay here"))
  tab = open_played(:rush, number, steps)
  warning = lines(tab)[0]
  for (width, height) in screen_sizes {
    tab.resize(width, height)
    board = tab.bounding_box(css("#board"))
    tab.press("w")
    for control in controls.split(',') {
      expect becomes_true(30s, () => tab.is_visible(control))
      expect tab.bounding_box(css("#board")) == board and lines(tab)[0] == warning
      expect_in_reach(tab, width, height)
      tab.click(control)
    }
  }
}

test "at 360 by 640, a way is asked for and stepped through without scrolling, on as large a board" {
  set_time_limit(120s)
  tab = open_rush_hour(19, calls: 3)
  tab.resize(360, 640)
  board = tab.bounding_box(css("#board"))
  expect (board.width, board.height) == (360.0, 408.0)
  expect tab.bounding_boxes(css(".tools button")).all(it => it.y + it.height <= 640.0)
  ask(tab)
  tab.click("Show me")
  button = tab.bounding_box("Next step")
  while tab.is_visible("Next step") {
    expect tab.bounding_box(css("#board")) == board and tab.bounding_box("Next step") == button
    expect_in_reach(tab, 360, 640)
    tab.click("Next step")
  }

  expect advice(tab) == "All trains away!"
}
