// What the page says when a search runs out of time.
import test_tabs { BrowserTab, becomes_true, css }
import ./driver { ask, choose, notice, open_game, open_played }
import ./planner { Puzzle }
import ./searcher { Searcher }
import ./stories { to_the_last_turn }

// `is_slow` says of each search in turn whether it runs out of time. Any after those finish.
type SlowSearcher { is_slow: List<Bool> = [] }

SlowSearcher is Searcher {
  fn find_steps(edit self, start: Puzzle) -> Searcher.find_steps {
    if not @is_slow.is_empty() and @is_slow.remove(0) { return :timed_out }
    :finished(planner.find_steps(start))
  }
}

with test_tabs, Searcher = SlowSearcher {}

fn look_back(tab: BrowserTab) -> Text {
  choose(tab, "Look back")
  expect becomes_true(30s, () => not tab.has_text(css("main"), "Looking"))
  tab.texts(css(".ending .answer, main:not(:has(.ending)) .guidance p:not(.warning)")).join("")
}

const out_of_time = "The search ran out of time. Please try again."

test "“Can I win?” says that it ran out of time, and asking again gives a yes" {
  tab = open_game()
  Searcher.is_slow = [true]
  expect ask(tab) == out_of_time and tab.is_visible("Look back")
  expect ask(tab).starts_with("Yes")
}

test "“Look back” says that it ran out of time, and looking again gives the right offer" {
  set_time_limit(120s)
  tab = open_played(:branch, 29, "{to_the_last_turn} 721")

  // A download that takes 12 s outlasts three searches, and one of 35 s outlasts them all.
  (slow_searches, said) = each(
    (
      3,
      "There's a way to win from 23 steps back. The search ran out of time, so a later position may do. Try again.",
    ),
    (8, out_of_time),
  )
  Searcher.is_slow = List.filled(slow_searches, true)
  expect look_back(tab) == said
  Searcher.is_slow = []
  expect look_back(tab) == "There's a way to win from 1 step back."
  choose(tab, "Go back")
  expect tab.has_text(css(".guidance"), "Yes, in 1 step, with 740 points.")
}
