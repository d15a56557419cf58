// On a screen that's taller than it's wide, the roundhouse is drawn on its side.
import page
import ./plan { Point, reach, reach_behind }

var is_tall = window_is_tall()

// How many degrees clockwise the whole drawing is turned.
pub live tilt = if @is_tall { 90.0 } else { 0.0 }

// The part of the drawing that has to be in sight.
live frame = if @is_tall {
  page.Rect { x: -reach_behind, y: -reach, width: reach + reach_behind, height: 2.0 * reach }
} else {
  page.Rect { x: -reach, y: -reach, width: 2.0 * reach, height: reach + reach_behind }
}

pub live view_box = "{@frame.x} {@frame.y} {@frame.width} {@frame.height}"

// The point of the ground plan that's at a place in the window, when the board fills `box`.
pub fn on_plan(x: F64, y: F64, box: page.Rect) -> Point {
  scale = min(box.width / @frame.width, box.height / @frame.height)
  across = (x - box.x - box.width / 2.0) / scale + @frame.x + @frame.width / 2.0
  down = (y - box.y - box.height / 2.0) / scale + @frame.y + @frame.height / 2.0
  if @is_tall { Point { x: down, y: -across } } else { Point { x: across, y: down } }
}

// The style sheet changes its layout at the same shape.
fn window_is_tall() -> Bool {
  (width, height) = Window.size()
  width <= height
}

task follow_window {
  loop {
    await Window.wait_for(["resize"])
    @is_tall = window_is_tall()
  }
}

// Keeps lettering level, inside something that has been turned to this bearing.
pub view Level(bearing: F64, children: view()) {
  <g transform="rotate({(-bearing - @tilt).to_fixed(1)})">children()</g>
}
