import test_tabs { css, open_tab }
import ./driver { advice, card, drawn, on_track, open_game, open_rush_hour, shunt, track }

with test_tabs

test "the page opens on the first deal of the branch line" {
  tab = open_game()
  expect List.filled_by(8, i => on_track(tab, i + 1))
    == ["<r1 b2>", "<b3 <r2", "<b4 <rL4", "<b2 b3>", "r2>", "r3>", "rL3>", "<rL2"]
  expect tab.name_of(css("#track-3"))
    == "Track 3, from the door: blue 4 facing out, red 1–4 locomotive facing out"
}

test "the example in README.md sends out its train" {
  tab = open_game()
  for (from, place, picked, to) in [(1, 2, "b2>", 2), (1, 1, "<r1", 5), (5, 1, "r2> r1>", 8)] {
    tab.click(card(from, place))
    expect drawn(tab, "#track-{from} .held") == picked
    tab.click(track(to))
  }

  expect advice(tab) == "Away goes the red 1–2 train, for 60 points."
}

test "a run lands as its preview showed, and Undo takes it back" {
  tab = open_game()
  expect tab.is_disabled("Undo")
  tab.click(card(1, 1))
  expect drawn(tab, "#track-1 .held") == "<r1 b2>"
  expect advice(tab) == "2 cards from track 1. Now choose another track."
  tab.hover(track(5))
  expect drawn(tab, "#track-5 .preview") == "<b2 r1>"
  tab.click(track(5))
  expect on_track(tab, 1) == "" and on_track(tab, 5) == "r2> <b2 r1>"
  expect tab.count(css(".held, .preview")) == 0
  tab.click("Undo")
  expect on_track(tab, 1) == "<r1 b2>" and on_track(tab, 5) == "r2>"
}

test "a card can be put down again, or swapped for another on its track" {
  tab = open_game()
  tab.click(card(1, 1))
  tab.click(card(1, 2))
  expect drawn(tab, "#track-1 .held") == "b2>"
  tab.click(card(1, 2))
  expect tab.count(css(".held")) == 0
  tab.click(card(1, 2))
  tab.click(css(".pivot"))
  expect tab.count(css(".held")) == 0 and tab.is_disabled("Undo")
}

test "the page says why a move can't be made, and moves nothing" {
  tab = open_game()
  shunt(tab, 1, 5, 2)
  shunt(tab, 2, 5, 2)
  tab.click(card(5, 1))
  expect advice(tab) == "The turntable holds only four cards, so that one is out of reach."
  tab.click(track(1))
  expect advice(tab) == "There's nothing on that track to move."

  tab.click(card(3, 1))
  tab.hover(track(5))
  expect tab.count(css("#track-5.lacks-room")) == 1 and tab.count(css(".preview")) == 0
  tab.click(track(5))
  expect advice(tab) == "There's no room. A track holds only six cards."
  expect on_track(tab, 5) == "r2> <b2 r1> r2> b3>" and drawn(tab, "#track-3 .held") == "<b4 <rL4"
}

test "a train leaves as soon as it's complete" {
  tab = open_game()
  shunt(tab, 1, 4, 1)
  shunt(tab, 1, 8, 1)
  expect on_track(tab, 8) == "<rL2 r1>"
  shunt(tab, 5, 8, 1)
  expect on_track(tab, 8) == ""
}

test "Enter on a track picks up one card more each time, and on another track delivers them" {
  tab = open_game()
  tab.press_in(css("#track-2"), "enter")
  tab.press("enter")
  tab.focus(css("#track-6"))
  expect drawn(tab, "#track-6 .preview") == "r2> b3>"
  tab.press("enter")
  expect on_track(tab, 6) == "r3> r2> b3>"
}

test "the sound stays off once it's turned off" {
  tab = open_game()
  expect tab.attribute("Sound", "aria-pressed") == "true"
  tab.click("Sound")
  tab.reload()
  expect tab.attribute("Sound", "aria-pressed") == "false"
}

test "the board and its tools fit a phone" {
  tab = open_game()
  (width, height) = each((360, 640), (390, 844), (844, 390))
  tab.resize(width, height)
  expect not tab.overflows_horizontally(css("html"))
  for target in ["Undo", track(1), track(4), track(8), css("#arrivals")] {
    box = tab.bounding_box(target)
    expect box.x >= 0.0 and box.x + box.width <= F64(width)
    expect box.y >= 0.0 and box.y + box.height <= F64(height)
  }
}

test "Undo isn't cut off on a narrow phone" {
  tab = open_game()
  width = each(280, 320)
  tab.resize(width, 568)
  box = tab.bounding_box("Undo")
  expect box.x + box.width <= F64(width)
}

test "no button or track runs off the side of the screen, at any width" {
  set_time_limit(120s)
  tab = open_game()
  for width in [280, 300, 320, 340, 360, 420, 600, 800, 1280] {
    for height in [400, 900] {
      tab.resize(width, height)
      for box in tab.bounding_boxes(css("button, .plate")) {
        expect box.x >= 0.0 and box.x + box.width <= F64(width)
      }
    }
  }
}

test "clicking and typing at random never breaks the page" {
  set_time_limit(240s)
  open_tab("/").run_random_steps(150)
}

test "a locomotive's picture points the way that its card does" {
  tab = open_game()
  expect tab.attribute(css("#track-8 .standing .engine"), "transform")
    == "translate(0 -9) scale(1 1)"
  expect tab.attribute(css("#track-7 .standing .engine"), "transform")
    == "translate(0 -9) scale(-1 1)"
}

// The first two cards on track 2 are blue locomotives, nose to nose.
test "on a phone, a locomotive's load is as large as a wagon's number, and its lamp is its own" {
  tab = open_rush_hour(19, calls: 3)
  tab.resize(360, 640)
  number = tab.bounding_box(css("#track-2 [data-place='3'] .numeral"))
  loads = tab.bounding_boxes(css("#track-2 .standing .load tspan"))
  expect loads.size == 3 and loads.all(it => it.height >= number.height)
  lamps = tab.bounding_boxes(css("#track-2 .standing .headlamp"))
  expect lamps[1].y - lamps[0].y > 5.0
}
