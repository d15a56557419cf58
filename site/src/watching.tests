import test_tabs { BrowserTab, css, wait }
import ./driver {
  advice, ask, best_scores, lines, notice, open_game, open_played, open_rush_hour, open_with_way,
  play, score, shunt, turns, uncounted,
}
import ./stories { opening, to_the_last_turn }

with test_tabs

fn numbers_in(line: Str) -> List<Int> {
  line.replace(".", "").words().list().filter_map(it => it.to_int())
}

// Asks, presses "Show me", and returns the steps and the score that were promised.
fn show_way(tab: BrowserTab) -> ignorable (Int, Int) {
  promised = numbers_in(ask(tab))
  tab.click("Show me")
  (promised[0], promised[1])
}

fn is_way_up(tab: BrowserTab) -> Bool {
  expect tab.is_visible("Next step") == (tab.count(css(".suggested")) > 0)
  tab.is_visible("Next step")
}

fn directions(tab: BrowserTab) -> Text { lines(tab).last() else panic("nothing is said") }

fn step_by_hand(tab: BrowserTab) {
  [_, count, from, to] = numbers_in(directions(tab)) else return tab.click("Call early")
  shunt(tab, from, to, count)
}

fn start_deal(tab: BrowserTab, number: Int) {
  tab.click("New game")
  tab.type("Deal number", "{number}")
  tab.click("Deal")
}

test "a way clears the shed in just the steps and with just the score promised, and doesn't count" {
  set_time_limit(120s)
  tab = open_rush_hour(3)
  expect tab.is_disabled("Hint")
  (steps, points) = show_way(tab)
  for left in reverse 1..=steps {
    expect numbers_in(directions(tab))[0] == left and is_way_up(tab)
    tab.press("n")
  }

  expect notice(tab)[0] == "All trains away!" and score(tab) == "{points}"
  expect notice(tab)[2..] == [uncounted] and best_scores(tab) == []
}

test "a way stays up through arrivals and Undo, outlasts a reload, and goes at another move" {
  set_time_limit(120s)
  tab = open_rush_hour(3)
  (steps, points) = show_way(tab)
  for _ in 0..3 {
    step_by_hand(tab)
    tab.click("Next step")
  }

  seventh = directions(tab)
  step_by_hand(tab)
  expect is_way_up(tab) and not tab.is_visible("28 cards still to come")
  tab.click("Undo")
  expect directions(tab) == seventh
  tab.reload()
  expect show_way(tab) == (steps - 6, points) and directions(tab) == seventh
  tab.click("Undo")
  expect numbers_in(directions(tab))[0] == steps - 5
  expect not directions(tab).ends_with("1 card from track 1 to 2.")
  play(tab, "121")
  expect not is_way_up(tab)
  tab.click("Undo")
  expect not is_way_up(tab)
}

test "the cost is given before a way is shown, and then its step is pointed out" {
  tab = open_played(:branch, 29, to_the_last_turn)
  yes = "Yes, in 1 step, with 740 points. After “Show me”, this deal never sets a best score."
  expect ask(tab) == yes
  tab.press("n")
  expect advice(tab) == yes and not is_way_up(tab)
  tab.press("c")
  expect advice(tab) == "Every card has arrived." and not tab.is_visible("Show me")
  tab.press("escape")
  tab.click("Show me")
  expect advice(tab) == "1 step left. Next, move 1 card from track 7 to 1."
  expect tab.count(css(".suggested")) == 1 and tab.count(css("#track-7 .suggested")) == 1
  expect (tab.attribute(css(".route .head"), "transform") else "").starts_with("rotate(-87.5)")
}

test "an early call is pointed out too, and Undo goes back only as far as the way began" {
  tab = open_with_way("C", "{opening[2..]} 711")
  expect show_way(tab) == (16, 790)
  tab.click("Call early")
  expect directions(tab) == "15 steps left. Next, call the arrivals early."
  expect tab.count(css(".queued.suggested")) == 4 and tab.count(css(".call.lit")) == 1
  expect ask(tab) == "Yes, in 15 steps, with 790 points. Next, call the arrivals early."
  tab.click("Undo")
  expect directions(tab) == "16 steps left. Next, call the arrivals early."
  tab.click("Undo")
  expect not is_way_up(tab)
  tab.click("Call early")
  expect not is_way_up(tab)
}

test "Hide or a hint hides a way, and asking brings back the same one" {
  tab = open_with_way(opening, "721 271 711")
  show_way(tab)
  if each(false, true) { tab.click("Hide") } else { tab.click("Hint") }
  tab.press("n")
  expect not tab.is_visible("Next step") and turns(tab) == "11 turns"
  expect show_way(tab) == (3, 780) and tab.attribute("Hint", "aria-pressed") == "false"
}

test "a double click on “Next step” takes two steps" {
  tab = open_with_way(opening, "721 271 711")
  show_way(tab)
  tab.double_click("Next step")
  expect directions(tab) == "1 step left. Next, move 1 card from track 7 to 1."
}

test "a restart drops a way, even one that began at the start, in this tab or another" {
  (here, there) = (open_with_way("", "{opening} 711"), open_game())
  show_way(here)
  there.press("c")
  expect numbers_in(directions(here)) == [16] and not is_way_up(there)
  restarter = if each(false, true) { there } else { here }
  for control in ["New game", "Restart this one"] { restarter.click(control) }
  expect not is_way_up(here) and show_way(here) != (17, 790)
}

test "a way isn't shown in a lesson" {
  tab = open_with_way(opening, "721 271 711")
  show_way(tab)
  for control in ["Rules", "Take the lessons"] { tab.click(control) }
  tab.press("n")
  expect not is_way_up(tab) and tab.is_disabled("Undo")
  tab.click("Leave the lesson")
  expect show_way(tab) == (3, 780)
}

test "a deal that's been shown never counts, after other deals, a reload or in another tab" {
  set_time_limit(120s)
  (here, there) = (open_game(), open_game())
  here.store(:local, "turntable.records", `{"best":[["branch",700]]}`)
  start_deal(here, 29)
  show_way(here)
  start_deal(here, 30)
  show_way(here)
  here.reload()
  start_deal(there, 29)
  for _ in 0..3 { there.press("c") }
  play(there, "{opening[6..]} 711")
  expect score(there) == "790"
  expect notice(there)[2..] == [uncounted, "Your best on this shift is 700."]
  expect notice(here) == notice(there) and best_scores(there) == ["Best 700"]
}

test "a way isn't shown unless the browser can remember that it was" {
  tab = open_played(:branch, 29, opening)
  tab.set_storage_full(true)
  show_way(tab)
  expect advice(tab).ends_with("so I can't show the way.") and not is_way_up(tab)
  tab.set_storage_full(false)
  show_way(tab)
  expect is_way_up(tab)
}

test "steps can be taken while the cards are still rolling, but not by holding the key down" {
  tab = open_with_way("", "{opening} 711")
  tab.set_reduced_motion(false)
  show_way(tab)
  tab.key_down("n")
  tab.key_repeat("n")
  tab.key_up("n")
  expect numbers_in(directions(tab)) == [16] and tab.count(css(".rolling")) == 1
  for _ in 0..17 { tab.press("n") }
  wait(5s)
  expect notice(tab)[0] == "All trains away!" and score(tab) == "790"
  tab.click("Undo")
  expect directions(tab) == "1 step left. Next, move 1 card from track 7 to 1."
}
