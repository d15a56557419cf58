import test_tabs { BrowserTab, css }
import ./driver { open_played, turns }

with test_tabs

// How many cards are in hand after each of that many presses of a key.
fn held_after_each(tab: BrowserTab, key: Str, presses: Int) -> List<Int> {
  var counts = List<Int>()
  for _ in 0..presses {
    tab.press(key)
    counts.push(tab.count(css(".held")))
  }

  counts
}

test "choosing a track again and again stops at four cards or at its last, and puts them down" {
  tab = open_played(:rush, 162, "243 181")
  expect [1, 4].map(n => tab.count(css("#track-{n} .standing"))) == [2, 6]
  expect held_after_each(tab, "4", 5) == [1, 2, 3, 4, 0]
  tab.focus(css("#track-1"))
  expect held_after_each(tab, "space", 3) == [1, 2, 0]
  expect turns(tab) == "3 turns"
}
