import test_tabs { BrowserTab, css, wait }
import ./driver {
  advice, card, on_track, open_game, play, saved_game, score, store_game, title, turns,
}

with test_tabs

const to_a_jam = "232 432 671 761 671 761"
const first_advice = "Move a locomotive to a door, facing out, with its wagons behind it in order."
const unreadable = "Your saved game couldn't be read, so this is a new one."

test "a game is still there after a reload, and can still be undone" {
  tab = open_game()
  play(tab, "152")
  tab.reload()
  expect on_track(tab, 5) == "r2> <b2 r1>"
  tab.click("Undo")
  expect on_track(tab, 5) == "r2>"
}

test "a saved game that's damaged or breaks the rules isn't loaded" {
  tab = open_game()
  play(tab, "152")
  good = saved_game(tab) else panic("nothing was saved")
  for bad in ["[", good.replace(`"count":2`, `"count":3`), good.replace(`"to":4`, `"to":8`)] {
    expect bad != good
    store_game(tab, bad)
    tab.reload()
    expect on_track(tab, 1) == "<r1 b2>" and title(tab) == "Branch line, deal 1"
    expect advice(tab) == unreadable
  }
}

fn open_garbage() -> BrowserTab {
  tab = open_game()
  store_game(tab, "garbage")
  tab.reload()
  tab
}

test "the page says that a save couldn't be read, but not after a move, nor on a first visit" {
  expect advice(open_game()) == first_advice
  tab = open_garbage()
  expect title(tab) == "Branch line, deal 1" and advice(tab) == unreadable
  play(tab, "152")
  expect advice(tab) == "Pick a card. It moves with all those between it and the turntable."
  tab.reload()
  expect advice(tab) == "Pick a card. It moves with all those between it and the turntable."
}

test "word of an unreadable save goes once the player does anything, even if nothing is saved" {
  set_time_limit(120s)
  tab = open_garbage()
  ways: List<(Text, Text)> = [
    (card(1, 2), card(1, 2)),
    ("Hint", "Hint"),
    ("Teach me", "Leave the lesson"),
    ("Rules", "Back to the game"),
  ]
  (there, back) = ways[each(0..ways.size)]
  tab.click(there)
  tab.click(back)
  expect advice(tab) == first_advice
}

test "a tab that has read its game keeps it, and doesn't call it lost, if the save is then damaged" {
  tab = open_game()
  play(tab, "152")
  tab.reload()
  store_game(tab, "garbage")
  expect on_track(tab, 5) == "r2> <b2 r1>" and advice(tab) != unreadable
}

test "a move in another tab shows here, and puts down what was held" {
  (here, there) = (open_game(), open_game())
  here.click(card(1, 1))
  play(there, "121")
  expect on_track(here, 1) == "<r1" and here.count(css(".held")) == 0
  play(here, "181")
  expect on_track(there, 8) == "<rL2 r1>"
}

test "the game goes on when the browser can't save it" {
  tab = open_game()
  tab.set_storage_full(true)
  play(tab, "121 181")
  expect on_track(tab, 8) == "<rL2 r1>"
}

test "moves that couldn't be saved are kept, and are saved once there's room" {
  tab = open_game()
  play(tab, "671")
  tab.set_storage_full(true)
  play(tab, "121 181")
  tab.set_storage_full(false)
  play(tab, "761")
  tab.reload()
  expect on_track(tab, 8) == "<rL2 r1>" and turns(tab) == "2 turns"
}

test "a game can be played and saved over one that can't be read" {
  tab = open_game()
  store_game(tab, "[")
  tab.reload()
  play(tab, "152")
  tab.reload()
  expect on_track(tab, 5) == "r2> <b2 r1>"
}

// Another tab saves a game, and this one isn't told.
fn miss_a_save(tab: BrowserTab) -> Text {
  newer = `{"setup":{"shift":["rush",7]},"actions":["call_early"]}`
  store_game(tab, newer, is_heard: false)
  newer
}

test "a move in a tab that missed another's save doesn't erase that game" {
  tab = open_game()
  play(tab, "152")
  newer = miss_a_save(tab)
  play(tab, "671")
  expect saved_game(tab) == newer
  expect title(tab) == "Rush hour, deal 7" and score(tab) == "75"
  expect advice(tab) == "The game had moved on in another tab. This is how it stands now."
  tab.click("Undo")
  expect title(tab) == "Rush hour, deal 7" and score(tab) == "0"
}

test "no control replaces a saved game that its tab hasn't shown" {
  set_time_limit(120s)
  tab = open_game()
  (moves, controls) = each(
    ("152", "Call early"),
    ("152", "Undo"),
    ("152", "New game, Deal"),
    ("152", "New game, Restart this one"),
    (to_a_jam, "Take that back"),
    (to_a_jam, "Play it again"),
    (to_a_jam, "Another deal"),
  )
  play(tab, moves)
  wait(1s)
  newer = miss_a_save(tab)
  for control in controls.split(',') { tab.click(control.trim()) }
  expect saved_game(tab) == newer and title(tab) == "Rush hour, deal 7"
}

test "a lesson that's found in place of the saved game doesn't shut the player out of the shifts" {
  tab = open_game()
  store_game(tab, `{"setup":{"lesson":"turning"},"actions":[]}`)
  tab.reload()
  expect title(tab) == "Branch line, deal 1" and tab.is_enabled("New game")
}
