// Taps that land on the ending notice's buttons before the player can have seen them.
import test_tabs { BrowserTab, css, wait }
import ./driver {
  Pixel, Pointer, card, figures, look_back, middle, notice, open_on_phone, open_played, play, score,
  store_game, title,
}
import ./stories { save_of, to_a_dead_end, to_the_last_turn }

with test_tabs

const take_that_back = Pixel { x: 125.0, y: 371.0 }
const play_it_again = Pixel { x: 117.0, y: 426.0 }
const another_deal = Pixel { x: 187.0, y: 426.0 }

// Loses on the last turn, and begins another move while the card rolls, which brings up the notice.
fn play_on() -> BrowserTab {
  tab = open_on_phone(:branch, 29, to_the_last_turn)
  for key in ["7", "2"] { tab.press(key) }
  wait(500ms)
  expect notice(tab) == []
  tab.tap(card(1, 1))
  expect notice(tab)[0] == "The shed has closed"
  tab
}

const deal_29 = "Branch line, deal 29"
const as_lost: List<Text> = ["660", "0 turns"]
const on_the_last_turn: List<Text> = ["660", "1 turn"]
const as_dealt: List<Text> = ["0", "6 turns"]

test "playing on without waiting leaves a lost game as it was" {
  set_time_limit(120s)
  tab = play_on()
  (delay, rest) = each((400ms, 0ms), (900ms, 300ms))
  wait(delay)
  Pointer.finger.press(tab, each(another_deal, play_it_again, take_that_back))
  wait(rest)
  Pointer.finger.lift(tab)
  expect title(tab) == deal_29 and figures(tab) == as_lost
  tab.reload()
  expect title(tab) == deal_29 and figures(tab) == as_lost
  expect notice(tab)[0] == "The shed has closed"
}

test "after a tap that came too soon, a single tap works" {
  tab = play_on()
  wait(400ms)
  Pointer.finger.tap(tab, another_deal)
  wait(1500ms)
  (button, expected) = each((take_that_back, on_the_last_turn), (play_it_again, as_dealt))
  Pointer.finger.tap(tab, button)
  expect title(tab) == deal_29 and figures(tab) == expected
}

test "U and the Undo button work as soon as the notice comes up" {
  tab = play_on()
  if each(false, true) { tab.press("u") } else { tab.tap("Undo") }
  expect title(tab) == deal_29 and figures(tab) == on_the_last_turn
}

test "tapping “Stay here” twice stays" {
  set_time_limit(120s)
  tab = open_on_phone(:rush, 462, "{to_a_dead_end} 581")
  expect look_back(tab, pointer: :finger) == "There's a way to win from 2 steps back."
  wait(1500ms)
  for _ in 0..2 {
    Pointer.finger.tap(tab, Pixel { x: 228.0, y: 398.0 })
    wait(600ms)
  }

  expect title(tab) == "Rush hour, deal 462" and score(tab) == "125"
  expect notice(tab)[0] == "The yard is jammed" and tab.is_visible("Another deal")
}

// Every way in which the notice gets its buttons.
type Occasion =
  | lost
  | won
  | reloaded
  | replaced_by_another_tab
  | way_offered
  | offer_declined
  | lesson_lost
  | lesson_won

// Returns at the moment when the buttons come up.
fn Occasion.bring_about(self, tab: BrowserTab) {
  if self is :lesson_lost | :lesson_won {
    for control in ["Rules", "Take the lessons"] { tab.click(control) }
    return play(tab, if self == :lesson_won { "353" } else { "351 531 ".repeat(4) })
  }

  play(tab, if self == :won { "711" } else { "721" })
  if self is :lost | :won { return }
  wait(2s)
  if self == :reloaded { return tab.reload() }
  if self == :replaced_by_another_tab {
    return store_game(tab, save_of(:rush, 462, "{to_a_dead_end} 581"))
  }

  look_back(tab)
  expect tab.is_visible("Go back")
  if self == :way_offered { return }
  wait(2s)
  tab.click("Stay here")
}

fn outcome(tab: BrowserTab) -> List<Text> { [title(tab)] + figures(tab) + notice(tab) }

fn buttons(tab: BrowserTab) -> List<Text> { tab.texts(css(".ending button")) }

fn unavailable(tab: BrowserTab) -> List<Text> {
  tab.texts(css(".ending button[aria-disabled='true']"))
}

test "for their first second, and no longer, any notice's buttons take no tap or click" {
  set_time_limit(240s)
  tab = open_played(:branch, 29, to_the_last_turn)
  (pointer, width, height) = each((Pointer.finger, 360, 640), (Pointer.mouse, 1280, 800))
  tab.resize(width, height)
  each(Occasion.all).bring_about(tab)
  (offered, before) = (buttons(tab), outcome(tab))
  for pause in [0ms, 900ms] {
    wait(pause)
    for label in offered {
      pointer.tap(tab, middle(tab, label))
      expect outcome(tab) == before
    }

    expect unavailable(tab) == offered
  }

  // It's the beginning of a press that counts.
  last = middle(tab, offered[offered.size - 1])
  pointer.press(tab, last)
  wait(100ms)
  expect unavailable(tab) == []
  wait(200ms)
  pointer.lift(tab)
  expect outcome(tab) == before
  pointer.tap(tab, last)
  expect outcome(tab) != before
}

test "a press that was begun on something else doesn't count for a button that comes up under it" {
  set_time_limit(120s)
  tab = open_on_phone(:branch, 29, to_the_last_turn)
  pointer = each(Pointer.all)
  for key in ["7", "2"] { tab.press(key) }
  if each(false, true) {
    wait(4s)
    tab.press_in("Look back", "enter")
  }

  pointer.press(tab, Pixel { x: 228.0, y: 410.0 })
  wait(4s)
  before = outcome(tab)
  pointer.lift(tab)
  expect outcome(tab) == before and score(tab) == "660"
}

test "a key presses a notice's button at once" {
  tab = play_on()
  tab.press_in("Take that back", each("enter", "space"))
  expect title(tab) == deal_29 and figures(tab) == on_the_last_turn
}
