// Taking a run to another track, by a drag or a tap.
import browser
import page
import extra/sortable/dragging
import ./card_art { CardArt }
import ./controls
import ./hand
import ./plan { Point, Spot, card_pitch }
import ./screen
import ./session
import ./yard { Track }

live drag = dragging.drag<(Track, Int)>(
  on.lift: lift(value.0, value.1),
  on.follow: follow(),
  on.drop: drop(),
  on.cancel: cancel(),
)

// Where the pointer is on the ground plan, during a drag.
var pointer: Point? = none

// With cards in hand, a press on another track is a tap for as long as it stays on that track.
var tapped: Track? = none

// The card that a drag began on, until it's picked up. That waits while the press may be a tap.
var to_lift: (Track, Int)? = none

pub live is_pressed = @drag.is_pressed or @tapped is not none

// The browser may send a click after a drag or a tap that's been dealt with here.
var is_click_spent = false

pub fn is_real_click() -> Bool { not replace(edit @is_click_spent, false) }

// Every press on the board begins with this. A second finger makes it a pinch, and not a tap.
pub fn begin_gesture(track: Track?, event: PointerEvent) {
  event.stop_propagation()
  @is_click_spent = false
  is_second = browser.event_of(event.handle)?.as<browser.PointerEvent>()?.is_primary == false
  is_target = hand.held is some(run) and run.track != track
  @tapped = if is_target and event.button == 0 and not is_second { track } else { none }
}

// A card is its own handle, so a finger needn't rest on it first.
pub fn press(track: Track, place: Int, event: PointerEvent) {
  begin_gesture(track, event)
  _ = @drag.begin((track, place), event.handle, on_handle: true)
}

pub fn slide(x: F64, y: F64) {
  if @tapped is not none and plan.track_at(on_board(x, y) else return) != @tapped { give_up_tap() }
}

pub fn give_up_tap() { @tapped = none }

// This doesn't wait for a click, since a finger that has slid or rested gives none.
pub fn end_tap() {
  track = @tapped.take() else return
  @drag.stop()
  @is_click_spent = true
  controls.choose_track(track)
}

fn on_board(x: F64, y: F64) -> Point? { screen.on_plan(x, y, try page.rect("#board")) }

fn lift(track: Track, place: Int) {
  @to_lift = (track, place)
  follow()
}

fn follow() {
  slide(@drag.pointer.x, @drag.pointer.y)
  if @tapped is not none { return }
  if @to_lift.take() is some((track, place)) {
    // A drag starts afresh, whatever was held before it.
    hand.put_down()
    hand.toggle_card(track, place)
  }

  point = on_board(@drag.pointer.x, @drag.pointer.y) else return
  @pointer = point
  @is_click_spent = true
  hand.aim_at(plan.track_at(point))
}

fn drop() {
  follow()
  if @tapped is not none { return end_tap() }
  controls.drop()
  @pointer = none
}

// Puts down whatever is held, whether it was dragged or clicked.
pub fn cancel() {
  @drag.stop()
  give_up_tap()
  hand.put_down()
  @pointer = none
}

// The run that's being dragged, in small, beside the pointer.
pub view Dragged() {
  point = @pointer else return
  run = hand.held else return
  cards = session.current.yard.tracks[run.track]

  <g class="dragged" pointer-events="none" transform="translate({point.x} {point.y}) scale(0.7)">
    for i, carried in cards[cards.size - run.count..] key i {
      spot = Spot { bearing: plan.bearing_of(run.track), distance: -F64(i) * card_pitch }
      <CardArt shown={carried} spot={spot}/>
    }
  </g>
}
