// Helpers with which the page tests play, and read the board back.
import json
import test_tabs { BrowserTab, becomes_true, css, open_blank_tab, wait }
import ./deal { DealNumber, Shift }
import ./stories { save_of, steps_of, story_of }
import ./trail { Trail }

// A tab in which nothing is animated.
pub fn open_game(address: Str = "/") -> BrowserTab {
  tab = open_blank_tab()
  tab.set_reduced_motion(true)
  tab.visit(address)
  tab
}

pub fn track(number: Int) -> Text { css("#track-{number} .plate") }

// Places are numbered from 1, at the door.
pub fn card(number: Int, place: Int) -> Text {
  css("#track-{number} .standing[data-place='{place}']")
}

pub fn shunt(tab: BrowserTab, from: Int, to: Int, count: Int) {
  tab.click(card(from, tab.count(css("#track-{from} .standing")) - count + 1))
  tab.click(track(to))
}

// What's said under the board.
pub fn lines(tab: BrowserTab) -> List<Text> { tab.texts(css(".guidance p")) }

pub fn advice(tab: BrowserTab) -> Text { lines(tab).join("") }

// The cards that are drawn, as notation.stet writes them. This goes by the drawings themselves: the
// color, the printed number, and the way that the card is turned.
pub fn drawn(tab: BrowserTab, selector: Str) -> Text {
  var words = List<Text>()
  for i, printed in tab.texts(css("{selector} :is(.numeral, .load)")) {
    piece = ":nth-child({i + 1} of {selector})"
    classes = tab.attribute(css(piece), "class") else ""
    letter = [("red", "r"), ("blue", "b"), ("green", "g"), ("gold", "y")].first_where(
      it => classes.contains("livery-{it.0}")
    )?.1 else "?"
    name =
      "{letter}{if classes.contains("locomotive") { "L" } else { "" }}{printed[printed.size - 1..]}"
    is_outward = tab.attribute(css("{piece} > g"), "transform") == "rotate(0)"
    words.push(if is_outward { "<{name}" } else { "{name}>" })
  }

  words.join(" ")
}

pub fn on_track(tab: BrowserTab, number: Int) -> Text { drawn(tab, "#track-{number} .standing") }

pub fn score(tab: BrowserTab) -> Text { tab.texts(css(".score b")).join("") }

pub fn turns(tab: BrowserTab) -> Text { tab.texts(css(".turns")).join("") }

// The score, the turns that are left and, except on a phone, the cards to come.
pub fn figures(tab: BrowserTab) -> List<Text> { [score(tab)] + tab.texts(css(".timetable p")) }

// Plays moves such as "582", which takes two cards from track 5 to track 8.
pub fn play(tab: BrowserTab, moves: Str) {
  for move in moves.words() {
    shunt(tab, Int(move[0] - '0'), Int(move[1] - '0'), Int(move[2] - '0'))
  }
}

pub fn title(tab: BrowserTab) -> Text { tab.texts(css(".masthead p")).join("") }

// Starts a deal of rush hour, and calls that many batches early.
pub fn open_rush_hour(number: Int, calls: Int = 0) -> BrowserTab {
  tab = open_game()
  tab.click("New game")
  tab.click("Rush hour")
  tab.type("Deal number", "{number}")
  tab.click("Deal")
  for _ in 0..calls { tab.press("c") }
  tab
}

// This is written out, so that the tests fail if the page ever looks under another key.
const game_key = "turntable.game"

pub fn saved_game(tab: BrowserTab) -> Text? { tab.stored(:local, game_key) }

// Saves a game as another tab would, though this one may not be told.
pub fn store_game(tab: BrowserTab, text: Str, is_heard: Bool = true) {
  tab.store(:local, game_key, text, is_heard: is_heard)
}

// Opens a deal in which these steps have been played.
pub fn open_played(shift: Shift, number: DealNumber, steps: Str) -> BrowserTab {
  tab = open_game()
  store_game(tab, save_of(shift, number, steps))
  tab.reload()
  tab
}

// The same on a touch screen of 360 by 640, with animations on.
pub fn open_on_phone(shift: Shift, number: DealNumber, steps: Str) -> BrowserTab {
  tab = open_blank_tab()
  tab.add_touch_screen()
  tab.resize(360, 640)
  store_game(tab, save_of(shift, number, steps))
  tab.visit("/")
  tab
}

// A place in the window, in pixels.
pub data Pixel { x: F64, y: F64 }

pub fn middle(tab: BrowserTab, target: Str) -> Pixel {
  box = tab.bounding_box(target)
  Pixel { x: box.x + box.width / 2.0, y: box.y + box.height / 2.0 }
}

// These act on whatever is at a place, as a person who isn't looking would.
pub type Pointer = finger | mouse

pub fn Pointer.press(self, tab: BrowserTab, at: Pixel) {
  if self == :finger { return tab.finger_down(css("html"), at.x, at.y) }
  tab.point_at(css("html"), at.x, at.y)
  tab.pointer_down()
}

pub fn Pointer.slide(self, tab: BrowserTab, to: Pixel) {
  if self == :finger { return tab.finger_move(css("html"), to.x, to.y) }
  tab.point_at(css("html"), to.x, to.y)
}

pub fn Pointer.lift(self, tab: BrowserTab) {
  if self == :finger { tab.finger_up() } else { tab.pointer_up() }
}

pub fn Pointer.tap(self, tab: BrowserTab, at: Pixel) {
  @press(tab, at)
  @lift(tab)
}

// Asks "Can I win?", and returns the answer.
pub fn ask(tab: BrowserTab) -> ignorable Text {
  tab.click("Can I win?")
  expect becomes_true(5s, () => not advice(tab).contains("Looking"))
  lines(tab).last() else panic("nothing is said")
}

// Opens a deal as if these steps had been found after those had been played.
pub fn open_with_way(
  played: Str,
  steps: Str,
  shift: Shift = :branch,
  number: DealNumber = 29,
) -> BrowserTab {
  tab = open_played(shift, number, played)
  found = Trail { from: story_of(shift, number, played), steps: steps_of(steps) }
  tab.store(:local, "turntable.way", json.encode(found))
  tab
}

pub fn notice(tab: BrowserTab) -> List<Text> { tab.texts(css(".ending :is(h2, p)")) }

// Presses one of the ending notice's buttons, once it takes clicks.
pub fn choose(tab: BrowserTab, label: Str) {
  wait(1s)
  tab.click(label)
}

// Presses "Look back", on the notice or under the board, and returns the answer as it comes up.
pub fn look_back(tab: BrowserTab, pointer: Pointer = :mouse) -> ignorable Text {
  wait(1s)
  if pointer == :finger { tab.tap("Look back") } else { tab.click("Look back") }
  expect becomes_true(30s, () => not tab.has_text(css("main"), "Looking"))
  tab.texts(css(".ending .answer, main:not(:has(.ending)) .guidance p:not(.warning)")).join(" ")
}

pub const uncounted =
  "This doesn't count as a best score, since you were shown a way for this deal."

pub fn best_scores(tab: BrowserTab) -> List<Text> {
  tab.click("New game")
  listed = tab.texts(css(".best"))
  tab.click("Cancel")
  listed
}

// Phones that are upright and on their side, and then larger screens.
pub const screen_sizes = [
  (360, 640), (390, 844), (320, 568), (640, 360), (844, 390), (800, 600), (1280, 800), (1920, 1080),
]

// Everything under the board is on the screen, and nothing there covers anything else.
pub fn expect_in_reach(tab: BrowserTab, width: Int, height: Int) {
  boxes = tab.bounding_boxes(css("#board, .guidance :is(p, button)"))
  for i, box in boxes {
    expect box.x >= 0.0 and box.x + box.width <= F64(width) and box.y + box.height <= F64(height)
    expect not boxes[..i].any(it => it.overlaps(box))
  }
}
