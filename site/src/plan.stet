// The ground plan of the roundhouse. The turntable's pivot is at the origin, and the tracks fan out
// above it. A bearing is in degrees, clockwise from straight up.
import math { pi }
import ./yard { Track, table_capacity, track_capacity, track_count }

pub const card_pitch = 72.0
pub const pit_radius: F64 = card_pitch * F64(table_capacity) / 2.0 + 6.0
pub const wall_radius = 602.0
pub const track_spread = 25.0
pub const arrival_bearing = -113.0

// How far the picture reaches from the pivot: toward the fan, and on the other side.
pub const reach = 648.0
pub const reach_behind = 248.0

pub data Point { x: F64, y: F64 }

// A place on a line that runs through the pivot. A negative distance is on the far side.
pub data Spot { bearing: F64, distance: F64 }

pub fn Spot.point(self) -> Point {
  angle = @bearing * pi / 180.0
  Point { x: @distance * angle.sin(), y: -@distance * angle.cos() }
}

// For something that's drawn at the origin with its outer end up.
pub fn Spot.transform(self) -> Text {
  "rotate({@bearing.to_fixed(1)}) translate(0 {(-@distance).to_fixed(1)})"
}

// The point, as it's written in an SVG path.
pub fn at(bearing: F64, distance: F64) -> Text {
  point = Spot { bearing, distance }.point()
  "{point.x.to_fixed(1)} {point.y.to_fixed(1)}"
}

pub fn bearing_of(track: Track) -> F64 { (F64(track) - F64(track_count - 1) / 2.0) * track_spread }

// The track whose share of the floor has this point. A little past the wall still counts.
pub fn track_at(point: Point) -> Track? {
  distance = (point.x * point.x + point.y * point.y).sqrt()
  if distance < pit_radius or distance > reach { return none }
  bearing = point.x.atan2(-point.y) * 180.0 / pi
  Track.of(try (bearing / track_spread + F64(track_count) / 2.0).floor().to_int())
}

// Where a card stands on a track. Place 0 is at the door.
pub fn berth(track: Track, place: Int) -> Spot {
  distance = pit_radius + 10.0 + (F64(track_capacity - place) - 0.5) * card_pitch
  Spot { bearing: bearing_of(track), distance }
}

// Where a card waits on the arrival line. Place 0 is next to come in.
pub fn queue(place: Int) -> Spot {
  Spot { bearing: arrival_bearing, distance: pit_radius + 66.0 + F64(place) * card_pitch }
}

// An SVG path along a circle round the pivot, clockwise.
pub fn arc(from: F64, to: F64, radius: F64) -> Text {
  "M {at(from, radius)} A {radius} {radius} 0 {if to - from > 180.0 { 1 } else { 0 }} 1 {at(to, radius)}"
}

// An SVG path round the part of the floor that's between two bearings and two distances.
pub fn band(from: F64, to: F64, near: F64, far: F64) -> Text {
  "{arc(from, to, far)} L {at(to, near)} L {at(from, near)} Z"
}
