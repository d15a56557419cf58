// Dragging a run to another track.
import page
import extra/sortable/dragging
import ./card_art { CardArt }
import ./plan { Point, Spot, card_pitch }
import ./screen
import ./session
import ./yard { Track }

live drag = dragging.drag<(Track, Int)>(
  on.lift: lift(value.0, value.1),
  on.follow: follow(),
  on.drop: drop(),
  on.cancel: cancel(),
)

// Where the pointer is on the ground plan, during a drag.
var pointer: Point? = none

pub live is_pressed = @drag.is_pressed

// The browser sends a click when a drag ends, which mustn't count as a choice.
var has_dragged = false

pub fn begin_gesture() { @has_dragged = false }

pub fn is_real_click() -> Bool { not replace(edit @has_dragged, false) }

// A card is its own handle, so a finger needn't rest on it first.
pub fn press(track: Track, place: Int, event: PointerEvent) {
  _ = @drag.begin((track, place), event.handle, on_handle: true)
}

fn lift(track: Track, place: Int) {
  session.lift(track, place)
  follow()
}

fn follow() {
  box = page.rect("#board") else return
  point = screen.on_plan(@drag.pointer.x, @drag.pointer.y, box)
  @pointer = point
  @has_dragged = true
  session.aim_at(plan.track_at(point))
}

fn drop() {
  follow()
  session.drop()
  @pointer = none
}

// Puts down whatever is held, whether it was dragged or clicked.
pub fn cancel() {
  @drag.stop()
  session.let_go()
  @pointer = none
}

// The run that's being dragged, in small, beside the pointer.
pub view Dragged() {
  point = @pointer else return
  run = session.held else return
  cards = session.current.yard.tracks[run.track]

  <g class="dragged" pointer-events="none" transform="translate({point.x} {point.y}) scale(0.7)">
    for i, carried in cards[cards.size - run.count..] key i {
      spot = Spot { bearing: plan.bearing_of(run.track), distance: -F64(i) * card_pitch }
      <CardArt shown={carried} spot={spot}/>
    }
  </g>
}
