// An arrow that shows a move on the board.
import ./plan { Spot, at, berth, card_pitch }
import ./yard { Move, Yard }

// Its head stops short of a dotted card, which would hide it.
pub view Route(move: Move, shed: Yard, is_target_booked: Bool) {
  from = berth(move.from, shed.tracks[move.from].size - 1)
  to = berth(move.to, shed.tracks[move.to].size + (if is_target_booked { 1 } else { 0 }))
  (start, end) = (from.distance - card_pitch / 2.0, to.distance - 10.0)
  bend = min(plan.pit_radius, end)
  line = "M {at(from.bearing, start)} L {at(from.bearing, bend)} Q 0 0 {at(to.bearing, bend)} L {at(to.bearing, end)}"

  <g class="route">
    <path class="casing" d={line}/>
    <path class="dots" d={line}/>
    <path
      class="head"
      d="M -20 6 L 0 -26 L 20 6 Z"
      transform={Spot { ..to, distance: end }.transform()}
    />
  </g>
}
