// What the page says when a search runs out of time.
import test_tabs { css, open_blank_tab }
import ./deal { Shift }
import ./driver {
  ask, choose, expect_in_reach, look_back, open_game, open_played, screen_sizes, store_game,
}
import ./stories { game_of, save_of, to_a_dead_end, to_the_last_turn }
import ./way_search { Puzzle }
import ./way_searcher { WaySearcher }

// `is_slow` says of each search in turn whether it runs out of time. Any after those finish.
type SlowSearcher { is_slow: List<Bool> = [], timeouts: Int = 0, dead_ends: List<Puzzle> = [] }

SlowSearcher is WaySearcher {
  fn find_steps(edit self, start: Puzzle) -> WaySearcher.find_steps {
    if not @is_slow.is_empty() and @is_slow.remove(0) {
      @timeouts += 1
      return :timed_out
    }

    steps = way_search.find_steps(start)
    if steps is none { @dead_ends.push(start) }
    :finished(steps)
  }
}

with test_tabs, WaySearcher = SlowSearcher {}

const out_of_time = "The search ran out of time. Please try again."

test "“Can I win?” says that it ran out of time, and asking again gives a yes" {
  tab = open_game()
  WaySearcher.is_slow = [true]
  expect ask(tab) == out_of_time and tab.is_visible("Look back")
  expect ask(tab).starts_with("Yes")
}

test "“Look back” says that it ran out of time, and looking again gives the right offer" {
  set_time_limit(120s)
  tab = open_played(:branch, 29, "{to_the_last_turn} 721")

  // A download that takes 12 s outlasts three searches, and one of 35 s outlasts them all.
  (slow_searches, said) = each(
    (
      3,
      "There's a way to win from 23 steps back. I ran out of time. A later position may do, so try again.",
    ),
    (8, out_of_time),
  )
  WaySearcher.is_slow = List.filled(slow_searches, true)
  expect look_back(tab) == said
  WaySearcher.is_slow = []
  expect look_back(tab) == "There's a way to win from 1 step back."
  choose(tab, "Go back")
  expect tab.has_text(css(".guidance"), "Yes, in 1 step, with 740 points.")
}

test "whichever searches run out of time, the answer says so, and never that no way was found" {
  set_time_limit(240s)
  (shift, number, steps) = each(
    (Shift.branch, 1, ""),
    (Shift.branch, 1, "C C"),
    (Shift.branch, 29, "{to_the_last_turn} 721"),
    (Shift.rush, 462, to_a_dead_end),
  )
  tab = open_blank_tab()
  store_game(tab, save_of(shift, number, steps))
  tab.visit("/")
  WaySearcher.is_slow = [each(false, true), each(false, true), each(false, true), each(false, true)]
  if tab.is_enabled("Can I win?") {
    said = ask(tab)
    expect said.contains("ran out of time") == (WaySearcher.timeouts > 0)
    expect said.contains("no way")
      == WaySearcher.dead_ends.has(way_search.puzzle_of(game_of(shift, number, steps)))
    if said.starts_with("Yes") { return }
  }

  WaySearcher.timeouts = 0
  said = look_back(tab)
  was_slow = WaySearcher.timeouts > 0
  expect said.contains("ran out of time") == was_slow and tab.is_visible("Look back") == was_slow
  expect said.contains("A later position may do") == (was_slow and tab.is_visible("Go back"))

  // Each of these deals can be won from its start.
  expect not said.contains("no way")
}

test "when every search finishes and finds nothing, the page says that it found no way" {
  (steps, searches) = each(("", 1), ("C C", 3))
  tab = open_played(:branch, 1, steps)
  for _ in 0..searches { WaySearcher.find_steps.answer_next(:finished(none)) }
  expect ask(tab) == "I found no way to win from here, though there may be one."
  expect look_back(tab) == "I found no way to win, even from the start of this deal."
}

test "looking back after “Can I win?” ran out of time gives a yes, if there's a way from here" {
  tab = open_played(:branch, 29, to_the_last_turn)
  WaySearcher.is_slow = [true]
  ask(tab)
  expect look_back(tab).starts_with("Yes, in 1 step, with 740 points.")
}

test "an answer that only changes the notice's words starts its buttons' second again" {
  tab = open_played(:branch, 29, "{to_the_last_turn} 721")
  WaySearcher.is_slow = List.filled(8, true)
  expect look_back(tab) == out_of_time
  expect tab.count(css(".ending [aria-disabled='true']")) == 4
}

test "an offer that tells of the time fits beside the warning, and the board stays put" {
  set_time_limit(240s)
  tab = open_played(:rush, 462, to_a_dead_end)
  for (width, height) in screen_sizes {
    tab.resize(width, height)
    board = tab.bounding_box(css("#board"))
    WaySearcher.is_slow = [true, true]

    // A click on the button would scroll the smallest screen.
    tab.press("w")
    expect look_back(tab).contains("A later position may do")
    expect tab.bounding_box(css("#board")) == board
    expect_in_reach(tab, width, height)
  }
}

const not_loaded = "The search couldn't be loaded. Check your connection, and try again."

test "if the search can't be loaded, “Can I win?” says so, and offers nothing" {
  tab = open_game()
  WaySearcher.find_steps.answer_next(:not_loaded)
  expect ask(tab) == not_loaded and tab.count(css(".guidance button")) == 0
}

test "if the search can't be loaded, a lost game's notice says so, and keeps its buttons" {
  tab = open_played(:branch, 29, "{to_the_last_turn} 721")
  WaySearcher.find_steps.answer_next(:not_loaded)
  expect look_back(tab) == not_loaded
  expect tab.texts(css(".ending button"))
    == ["Take that back", "Look back", "Play it again", "Another deal"]
}
