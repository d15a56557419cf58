// Taps that land on the ending notice's buttons before the player can have seen them.
import test_tabs { BrowserTab, becomes_true, wait }
import ./driver { Pixel, Pointer, card, notice, open_on_phone, score, title, turns }
import ./stories { to_a_dead_end, to_the_last_turn }

with test_tabs

const take_that_back = Pixel { x: 125.0, y: 371.0 }
const play_it_again = Pixel { x: 117.0, y: 426.0 }
const another_deal = Pixel { x: 187.0, y: 426.0 }

// Loses on the last turn, and begins another move while the card rolls, which brings up the notice.
fn play_on() -> BrowserTab {
  tab = open_on_phone(:branch, 29, to_the_last_turn)
  for key in ["7", "2"] { tab.press(key) }
  wait(500ms)
  expect notice(tab) == []
  tab.tap(card(1, 1))
  expect notice(tab)[0] == "The shed has closed"
  tab
}

fn standing(tab: BrowserTab) -> List<Text> { [title(tab), score(tab), turns(tab)] }

test "playing on without waiting leaves a lost game as it was" {
  set_time_limit(120s)
  tab = play_on()
  (delay, rest) = each((400ms, 0ms), (900ms, 300ms))
  wait(delay)
  Pointer.finger.press(tab, each(another_deal, play_it_again, take_that_back))
  wait(rest)
  Pointer.finger.lift(tab)
  expect standing(tab) == ["Branch line, deal 29", "660", "0 turns"]
  tab.reload()
  expect standing(tab) == ["Branch line, deal 29", "660", "0 turns"]
  expect notice(tab)[0] == "The shed has closed"
}

test "after a tap that came too soon, a single tap works" {
  tab = play_on()
  wait(400ms)
  Pointer.finger.tap(tab, another_deal)
  wait(1500ms)
  (button, points, left) = each((take_that_back, "660", "1 turn"), (play_it_again, "0", "6 turns"))
  Pointer.finger.tap(tab, button)
  expect standing(tab) == ["Branch line, deal 29", points, left]
}

test "U and the Undo button work as soon as the notice comes up" {
  tab = play_on()
  if each(false, true) { tab.press("u") } else { tab.tap("Undo") }
  expect standing(tab) == ["Branch line, deal 29", "660", "1 turn"]
}

test "tapping “Stay here” twice stays" {
  set_time_limit(120s)
  tab = open_on_phone(:rush, 462, "{to_a_dead_end} 581")
  wait(1500ms)
  tab.tap("Look back")
  expect becomes_true(30s, () => tab.is_visible("There's a way to win from 2 steps back."))
  wait(1500ms)
  for _ in 0..2 {
    Pointer.finger.tap(tab, Pixel { x: 228.0, y: 398.0 })
    wait(600ms)
  }

  expect title(tab) == "Rush hour, deal 462" and score(tab) == "125"
  expect notice(tab)[0] == "The yard is jammed" and tab.is_visible("Another deal")
}
