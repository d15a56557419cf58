// Follows one press on the board, and decides whether it's a click, a tap or a drag.
//
// A click is the browser's own. But with cards in hand, a press that stays on another track has to
// make the move however far it slips or long it rests, and a browser may send no click for that. So
// such a press is followed here as a tap, and `release` makes the move.
import browser
import page
import extra/sortable/dragging
import ./card_art { CardArt }
import ./controls
import ./hand
import ./plan { Point, Spot, card_pitch }
import ./screen
import ./session
import ./yard { Track }

// What's under the pointer. A card's place is counted from its track's door.
pub type Target = floor | track(Track) | card(Track, Int)

// What the latest press would come to, if it ended now.
type Press =
  // It's left to the browser's click.
  | click
  // It began on this track, with cards from another in hand, and has stayed there.
  | tap(Track)
  // It's been dealt with as a tap or a drag, so a click that the browser sends for it is ignored.
  | spent

// How far a drag has got. That's apart from the press, since a finger can tap while a mouse drags.
type Drag =
  | idle
  // It began on this card, which isn't picked up for as long as the press may be a tap.
  | waiting(Track, place: Int)
  // The cards are at this point of the ground plan.
  | carrying(Point)

var press = Press.click
var drag = Drag.idle

// This says when a press on a card has gone far enough to be a drag, and follows it from there.
live tracker = dragging.drag<(Track, Int)>(
  on.lift: start_drag(value.0, value.1),
  on.follow: follow_drag(),
  on.drop: end_drag(),
  on.cancel: cancel(),
)

pub live is_under_way = @tracker.is_pressed or @press is :tap(_)

pub fn begin(target: Target, event: PointerEvent) {
  event.stop_propagation()
  @press = match target {
    :track(track) | :card(track, _) if can_tap(track, event) => :tap(track)
    else => :click
  }

  // A card is its own handle, so a finger needn't rest on it first.
  if target is :card(track, place) {
    _ = @tracker.begin((track, place), event.handle, on_handle: true)
  }
}

// A second finger makes it a pinch, and not a tap.
fn can_tap(track: Track, event: PointerEvent) -> Bool {
  is_second = browser.event_of(event.handle)?.as<browser.PointerEvent>()?.is_primary == false
  hand.move_to(track) is not none and event.button == 0 and not is_second
}

pub fn slide(x: F64, y: F64) {
  :tap(track) = @press else return
  if plan.track_at(on_board(x, y) else return) != track { give_up_tap() }
}

pub fn give_up_tap() {
  if @press is :tap(_) { @press = :click }
}

// Every tap ends here, whether the board or the tracker is the first to hear that it's over.
pub fn release() {
  :tap(track) = @press else return
  @tracker.stop()
  @press = :spent

  // If another pointer was carrying cards, their point is kept until the next drag or Escape.
  if @drag is :waiting(..) { @drag = :idle }
  controls.choose_track(track)
}

pub fn click(target: Target, event: PointerEvent) {
  event.stop_propagation()
  if @press is :spent {
    @press = :click
    return
  }

  match target {
    :floor => hand.put_down()
    :track(track) => controls.choose_track(track)
    :card(track, place) => controls.choose_card(track, place)
  }
}

// Whether this click follows another so closely that it's the rest of a double click.
pub fn is_repeat(event: PointerEvent) -> Bool { event.click_count >= 2 }

// Puts down whatever is held, whether it was dragged or clicked.
pub fn cancel() {
  @tracker.stop()
  @drag = :idle
  give_up_tap()
  hand.put_down()
}

fn start_drag(track: Track, place: Int) {
  @drag = :waiting(track, place)
  follow_drag()
}

fn follow_drag() {
  slide(@tracker.pointer.x, @tracker.pointer.y)
  if @press is :tap(_) { return }
  point = on_board(@tracker.pointer.x, @tracker.pointer.y) else return

  // A drag starts afresh, whatever was held before it.
  if @drag is :waiting(track, place) {
    hand.put_down()
    hand.toggle_card(track, place)
  }

  @press = :spent
  @drag = :carrying(point)
  hand.aim_at(plan.track_at(point))
}

fn end_drag() {
  follow_drag()
  if @press is :tap(_) { return release() }
  @drag = :idle
  controls.drop()
}

fn on_board(x: F64, y: F64) -> Point? { screen.on_plan(x, y, try page.rect("#board")) }

// The run that's being dragged, in small, beside the pointer.
pub view Dragged() {
  :carrying(point) = @drag else return
  run = hand.held else return
  cards = session.current.yard.tracks[run.track]

  <g class="dragged" pointer-events="none" transform="translate({point.x} {point.y}) scale(0.7)">
    for i, carried in cards[cards.size - run.count..] key i {
      spot = Spot { bearing: plan.bearing_of(run.track), distance: -F64(i) * card_pitch }
      <CardArt shown={carried} spot={spot}/>
    }
  </g>
}
