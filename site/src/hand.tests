import test_tabs { BrowserTab, css }
import ./driver { advice, card, drawn, on_track, open_game, play, track }

with test_tabs

fn free_place(number: Int) -> Text { css("#track-{number} > :nth-child(3) .berth") }

fn drag_over(tab: BrowserTab, from: Str, to: Str) {
  tab.hover(from)
  tab.pointer_down()
  tab.hover(to)
}

test "a run can be dragged to another track, on a wide screen or a tall one" {
  tab = open_game()
  (width, height) = each((1400, 700), (900, 800), (390, 844))
  tab.resize(width, height)
  drag_over(tab, card(1, 1), free_place(6))
  expect drawn(tab, "#track-6 .preview") == "<b2 r1>" and tab.count(css(".dragged .piece")) == 2
  tab.pointer_up()
  expect on_track(tab, 6) == "r3> <b2 r1>" and tab.count(css(".held, .dragged")) == 0
}

test "a drag that ends off the tracks, or is called off, moves nothing" {
  tab = open_game()
  drag_over(tab, card(1, 1), css(".pivot"))
  tab.pointer_up()
  expect tab.count(css(".held")) == 0
  drag_over(tab, card(1, 1), free_place(6))
  tab.press("escape")
  tab.pointer_up()
  expect tab.count(css(".held, .dragged")) == 0 and tab.is_disabled("Undo")
}

test "a click that slips a little still picks up the card" {
  tab = open_game()
  drag_over(tab, card(1, 1), card(1, 2))
  tab.pointer_up()
  expect drawn(tab, "#track-1 .held") == "<r1 b2>"
}

test "a run that's dropped where there's no room stays where it was" {
  tab = open_game()
  play(tab, "152 252")
  drag_over(tab, card(3, 1), card(5, 3))
  tab.pointer_up()
  expect advice(tab) == "There's no room. A track holds only six cards."
  expect on_track(tab, 3) == "<b4 <rL4"
}

test "a finger can tap or drag, and an interrupted drag moves nothing" {
  tab = test_tabs.open_blank_tab()
  tab.add_touch_screen()
  tab.set_reduced_motion(true)
  tab.visit("/")
  tab.tap(card(1, 2))
  tab.tap(track(2))
  expect on_track(tab, 2) == "<b3 <r2 <b2"

  tab.finger_down(card(1, 1), 20.0, 20.0)
  tab.finger_move(free_place(8), 20.0, 20.0)
  tab.cancel_touch()
  expect on_track(tab, 1) == "<r1" and tab.count(css(".held, .dragged")) == 0

  tab.finger_down(card(1, 1), 20.0, 20.0)
  tab.finger_move(free_place(8), 20.0, 20.0)
  tab.finger_up()
  expect on_track(tab, 8) == "<rL2 r1>"
}
