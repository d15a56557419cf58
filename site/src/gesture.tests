import test_tabs { BrowserTab, css, wait }
import ./driver {
  Pixel, Pointer, advice, card, drawn, middle, on_track, open_game, open_on_phone, play, track,
  turns,
}

with test_tabs

fn free_place(number: Int) -> Text { css("#track-{number} > :nth-child(3) .berth") }

fn drag_over(tab: BrowserTab, from: Str, to: Str) {
  tab.hover(from)
  tab.pointer_down()
  tab.hover(to)
}

test "a run can be dragged to another track, on a wide screen or a tall one" {
  tab = open_game()
  (width, height) = each((1400, 700), (900, 800), (390, 844))
  tab.resize(width, height)
  drag_over(tab, card(1, 1), free_place(6))
  expect drawn(tab, "#track-6 .preview") == "<b2 r1>" and tab.count(css(".dragged .piece")) == 2
  tab.pointer_up()
  expect on_track(tab, 6) == "r3> <b2 r1>" and tab.count(css(".held, .dragged")) == 0
}

test "a drag that ends off the tracks, or is called off, moves nothing" {
  tab = open_game()
  drag_over(tab, card(1, 1), css(".pivot"))
  tab.pointer_up()
  expect tab.count(css(".held")) == 0
  drag_over(tab, card(1, 1), free_place(6))
  tab.press("escape")
  tab.pointer_up()
  expect tab.count(css(".held, .dragged")) == 0 and tab.is_disabled("Undo")
}

test "a click that slips a little still picks up the card" {
  tab = open_game()
  drag_over(tab, card(1, 1), card(1, 2))
  tab.pointer_up()
  expect drawn(tab, "#track-1 .held") == "<r1 b2>"
}

test "a run that's dropped where there's no room stays where it was" {
  tab = open_game()
  play(tab, "152 252")
  drag_over(tab, card(3, 1), card(5, 3))
  tab.pointer_up()
  expect advice(tab) == "There's no room. A track holds only six cards."
  expect on_track(tab, 3) == "<b4 <rL4"
}

test "a finger can tap or drag, and an interrupted drag moves nothing" {
  tab = test_tabs.open_blank_tab()
  tab.add_touch_screen()
  tab.set_reduced_motion(true)
  tab.visit("/")
  tab.tap(card(1, 2))
  tab.tap(track(2))
  expect on_track(tab, 2) == "<b3 <r2 <b2"

  tab.finger_down(card(1, 1), 20.0, 20.0)
  tab.finger_move(free_place(8), 20.0, 20.0)
  tab.cancel_touch()
  expect on_track(tab, 1) == "<r1" and tab.count(css(".held, .dragged")) == 0

  tab.finger_down(card(1, 1), 20.0, 20.0)
  tab.finger_move(free_place(8), 20.0, 20.0)
  tab.finger_up()
  expect on_track(tab, 8) == "<rL2 r1>"
}

// Presses at the first place, slides through the rest, and lifts.
fn trace_out(tab: BrowserTab, device: Pointer, places: [Pixel]) {
  device.press(tab, places[0])
  for place in places[1..] { device.slide(tab, place) }
  device.lift(tab)
}

test "a tap that slips on another track's card still makes the move" {
  set_time_limit(120s)
  tab = open_on_phone(:branch, 1, "")
  tab.tap(card(1, 2))
  slip = each(5.0, 8.0, 12.0)
  trace_out(tab, each(Pointer.all), [
    Pixel { x: 256.0, y: 397.0 },
    Pixel { x: 256.0 + slip, y: 397.0 },
  ])
  wait(2s)
  expect on_track(tab, 1) == "<r1" and on_track(tab, 6) == "r3> <b2"
  expect turns(tab) == "5 turns" and tab.count(css(".held")) == 0
}

test "a tap that slips on a full track is refused, and the card stays in hand" {
  tab = open_on_phone(:rush, 162, "243 181")
  tab.press("7")
  at = middle(tab, card(4, each(1, 6)))
  trace_out(tab, Pointer.finger, [at, Pixel { x: at.x + 8.0, y: at.y }])
  expect advice(tab).ends_with("There's no room. A track holds only six cards.")
  expect tab.count(css("#track-7 .held")) == 1 and turns(tab) == "3 turns"
}

test "with a card in hand, a drag that leaves its track takes the dragged card instead" {
  set_time_limit(120s)
  tab = open_on_phone(:branch, 1, "")
  tab.tap(card(1, 2))
  (red_3, track_2) = (middle(tab, card(6, 1)), middle(tab, card(2, 1)))
  comes_back = each(false, true)
  trace_out(
    tab,
    each(Pointer.all),
    if comes_back { [red_3, track_2, red_3].list() } else { [red_3, track_2].list() },
  )
  wait(2s)
  expect on_track(tab, 1) == "<r1 b2>"
  expect on_track(tab, 2) == if comes_back { "<b3 <r2" } else { "<b3 <r2 <r3" }
  expect drawn(tab, "#track-6 .held") == if comes_back { "r3>" } else { "" }
}

test "with cards in hand, a press that stays on another track is a tap, wherever it begins and ends" {
  set_time_limit(240s)
  tab = open_game()
  (device, width, height) = each((Pointer.finger, 360, 640), (Pointer.mouse, 1280, 800))
  tab.resize(width, height)
  parts = [card(2, 1), card(2, 2), free_place(2), track(2)].map(it => middle(tab, it))
  for from in parts {
    for to in parts {
      tab.press("1")
      device.press(tab, from)
      device.slide(tab, to)
      wait(1s)
      expect drawn(tab, "#track-1 .held") == "b2>"
      device.lift(tab)
      expect on_track(tab, 2) == "<b3 <r2 <b2" and tab.count(css(".held, .dragged")) == 0
      tab.press("u")
      expect tab.is_disabled("Undo")
    }
  }
}

test "with cards in hand, a swipe from a free place to another track plays nothing" {
  tab = open_on_phone(:branch, 1, "")
  tab.press("1")
  trace_out(tab, each(Pointer.all), [middle(tab, free_place(6)), middle(tab, free_place(3))])
  expect tab.is_disabled("Undo")
}

test "with cards in hand, a touch that's interrupted or joined by a second finger plays nothing" {
  tab = open_on_phone(:branch, 1, "")
  tab.press("1")
  Pointer.finger.press(tab, middle(tab, each(free_place(6), card(6, 1))))
  if each(false, true) {
    tab.cancel_touch()
  } else {
    tab.finger_down(free_place(3), 10.0, 10.0, finger: 2)
    for finger in [2, 1] { tab.finger_up(finger: finger) }
  }

  expect tab.is_disabled("Undo") and drawn(tab, "#track-1 .held") == "b2>"
}

test "the first tap after a finger's drag counts, wherever it lands" {
  set_time_limit(120s)
  tab = open_on_phone(:branch, 1, "")
  trace_out(tab, :finger, [middle(tab, card(6, 1)), middle(tab, card(2, 1))])
  wait(2s)
  tab.tap(each(card(1, 2), free_place(1), track(1)))
  expect drawn(tab, "#track-1 .held") == "b2>"
}

test "with a card in hand, a right click on another track plays nothing, and a left click does" {
  tab = open_game()
  tab.press("1")
  tab.right_click(each(card(6, 1), track(6)))
  expect drawn(tab, "#track-1 .held") == "b2>" and turns(tab) == "6 turns"
  tab.click(track(6))
  expect on_track(tab, 1) == "<r1" and on_track(tab, 6) == "r3> <b2" and turns(tab) == "5 turns"
}

test "a finger that's put down during a mouse's drag leaves the cards in sight, and can tap" {
  tab = open_on_phone(:branch, 1, "")
  drag_over(tab, card(1, 2), free_place(2))
  Pointer.finger.press(tab, middle(tab, free_place(6)))
  expect tab.count(css(".dragged .piece")) == 1
  Pointer.finger.lift(tab)
  wait(2s)
  expect on_track(tab, 6) == "r3> <b2" and turns(tab) == "5 turns"
}
