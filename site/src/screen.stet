// On a screen that's taller than it's wide, the roundhouse is drawn on its side.
import ./plan { reach, reach_behind }

var is_tall = window_is_tall()

// How many degrees clockwise the whole drawing is turned.
pub live tilt = if @is_tall { 90.0 } else { 0.0 }

pub live view_box = if @is_tall {
  "{-reach_behind} {-reach} {reach + reach_behind} {2.0 * reach}"
} else {
  "{-reach} {-reach} {2.0 * reach} {reach + reach_behind}"
}

// The style sheet changes its layout at the same shape.
fn window_is_tall() -> Bool {
  (width, height) = Window.size()
  width <= height
}

task follow_window {
  loop {
    await Window.wait_for(["resize"])
    @is_tall = window_is_tall()
  }
}

// Keeps lettering level, inside something that has been turned to this bearing.
pub view Level(bearing: F64, children: view()) {
  <g transform="rotate({(-bearing - @tilt).to_fixed(1)})">children()</g>
}
