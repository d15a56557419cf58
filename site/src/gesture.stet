// Follows one press on the board, and decides whether it's a click, a tap or a drag.
//
// A click is the browser's own. But with cards in hand, a press that stays on another track has to
// make the move however far it slips or long it rests, and a browser may send no click for that. So
// such a press is followed here as a tap, and `release` makes the move.
import browser
import page
import extra/sortable/dragging
import ./card_art { CardArt }
import ./controls
import ./hand
import ./plan { Point, Spot, card_pitch }
import ./screen
import ./session
import ./yard { Track }

// What's under the pointer. A card's place is counted from its track's door.
pub type Target = floor | track(Track) | card(Track, Int)

type Press =
  // There's no press, or it's one that's left to the browser's click.
  | plain
  // It would be a tap on this track, if it ended now.
  | tapping(Track)
  // So would this, though it began on a card and has gone far enough to be a drag.
  | slipping(Track, place: Int)
  // It's a drag and can't be a tap, so its card is picked up as soon as the drag is followed.
  | lifting(Track, place: Int)
  // The cards are being dragged, at this point of the ground plan.
  | dragging(Point)
  // A tap or a drag is over, and any click that the browser sends for it has to be ignored.
  | spent

var press = Press.plain

// This says when a press on a card has gone far enough to be a drag, and follows it from there.
live drag = dragging.drag<(Track, Int)>(
  on.lift: start_drag(value.0, value.1),
  on.follow: follow_drag(),
  on.drop: end_drag(),
  on.cancel: cancel(),
)

live tapped: Track? = match @press {
  :tapping(track) | :slipping(track, _) => track
  else => none
}

pub live is_under_way = @drag.is_pressed or @tapped is not none

pub fn begin(target: Target, event: PointerEvent) {
  event.stop_propagation()
  give_up_tap()
  if @press is :spent { @press = :plain }
  if target is :track(track) | :card(track, _) and can_tap(track, event) {
    @press = :tapping(track)
  }

  // A card is its own handle, so a finger needn't rest on it first.
  if target is :card(track, place) {
    _ = @drag.begin((track, place), event.handle, on_handle: true)
  }
}

// A second finger makes it a pinch, and not a tap.
fn can_tap(track: Track, event: PointerEvent) -> Bool {
  is_second = browser.event_of(event.handle)?.as<browser.PointerEvent>()?.is_primary == false
  hand.move_to(track) is not none and event.button == 0 and not is_second
}

pub fn slide(x: F64, y: F64) {
  if @tapped is not none and plan.track_at(on_board(x, y) else return) != @tapped { give_up_tap() }
}

pub fn give_up_tap() {
  match @press {
    :tapping(_) => @press = :plain
    :slipping(track, place) => @press = :lifting(track, place)
    else => {}
  }
}

// Every tap ends here, whether the board or the drag is the first to hear that the press is over.
pub fn release() {
  track = @tapped else return
  @drag.stop()
  @press = :spent
  controls.choose_track(track)
}

pub fn click(target: Target, event: PointerEvent) {
  event.stop_propagation()
  if @press is :spent {
    @press = :plain
    return
  }

  match target {
    :floor => hand.put_down()
    :track(track) => controls.choose_track(track)
    :card(track, place) => controls.choose_card(track, place)
  }
}

// Whether this click follows another so closely that it's the rest of a double click.
pub fn is_repeat(event: PointerEvent) -> Bool { event.click_count >= 2 }

// Puts down whatever is held, whether it was dragged or clicked.
pub fn cancel() {
  @drag.stop()
  @press = if @press is :dragging(_) | :spent { :spent } else { :plain }
  hand.put_down()
}

fn start_drag(track: Track, place: Int) {
  @press = if @tapped == track { :slipping(track, place) } else { :lifting(track, place) }
  follow_drag()
}

fn follow_drag() {
  slide(@drag.pointer.x, @drag.pointer.y)
  if @tapped is not none { return }
  point = on_board(@drag.pointer.x, @drag.pointer.y) else return

  // A drag starts afresh, whatever was held before it.
  if @press is :lifting(track, place) {
    hand.put_down()
    hand.toggle_card(track, place)
  }

  @press = :dragging(point)
  hand.aim_at(plan.track_at(point))
}

fn end_drag() {
  follow_drag()
  if @tapped is not none { return release() }
  @press = :spent
  controls.drop()
}

fn on_board(x: F64, y: F64) -> Point? { screen.on_plan(x, y, try page.rect("#board")) }

// The run that's being dragged, in small, beside the pointer.
pub view Dragged() {
  :dragging(point) = @press else return
  run = hand.held else return
  cards = session.current.yard.tracks[run.track]

  <g class="dragged" pointer-events="none" transform="translate({point.x} {point.y}) scale(0.7)">
    for i, carried in cards[cards.size - run.count..] key i {
      spot = Spot { bearing: plan.bearing_of(run.track), distance: -F64(i) * card_pitch }
      <CardArt shown={carried} spot={spot}/>
    }
  </g>
}
