// Draws a card. Its pointed end shows which way it faces, and its picture stays level.
import math { pi }
import ./card { Card, Livery }
import ./plan { Spot }
import ./screen { Level }

const outline = "M -32 29 V -19 Q -32 -22 -29 -24 L -3 -37 Q 0 -38.5 3 -37 L 29 -24 Q 32 -22 32 -19 V 29 Q 32 34 27 34 H -27 Q -32 34 -32 29 Z"
const nose = "M -32 -16 V -19 Q -32 -22 -29 -24 L -3 -37 Q 0 -38.5 3 -37 L 29 -24 Q 32 -22 32 -19 V -16 L 0 -29 Z"

// This is an arrowhead, set back from the tip so that two of them nose to nose stay apart.
const headlamp = "M -27 -14.5 V -20 L 0 -33 L 27 -20 V -14.5 L 0 -25 Z"

pub view CardArt(shown: Card, spot: Spot, size: F64 = 1.0, ...g) {
  live half_turn = if shown.facing == :outward { 0.0 } else { 180.0 }
  live heading = spot.bearing + @half_turn
  live faces_left = ((@heading + screen.tilt) * pi / 180.0).sin() < 0.0

  <g
    role="presentation"
    class="piece livery-{shown.livery.name}"
    class.locomotive={shown.kind is :locomotive(_)}
    transform="{spot.transform()} scale({size})"
    ...
  >
    <g transform="rotate({@half_turn})">
      <path class="face" d={outline}/>
      if shown.kind is :locomotive(_) {
        <path class="headlamp" d={headlamp}/>
      } else {
        <path class="nose" d={nose}/>
      }
      <g transform="translate(0 3) scale(0.94)">
        <Level bearing={@heading}>
          match shown.kind {
            :locomotive(load) => <Locomotive
              livery={shown.livery}
              load={load}
              faces_left={@faces_left}
            />
            :wagon(number) => <Wagon livery={shown.livery} number={number}/>
          }
        </Level>
      </g>
    </g>
  </g>
}

view Wagon(livery: Livery, number: Int) {
  <circle class="wheel" cx="-12" cy="18" r="5.5"/>
  <circle class="wheel" cx="12" cy="18" r="5.5"/>
  <path class="van" d="M -22 15 V -15 Q 0 -25 22 -15 V 15 Z"/>
  <path class="frame" d="M -25 15 H 25"/>
  <text class="numeral" x="-8" y="9">"{number}"</text>
  <text class="suit" x="11" y="6">{livery.suit}</text>
}

view Locomotive(livery: Livery, load: Int, faces_left: Bool) {
  <g transform="translate(6 -3.5) scale(0.6)">
    <g class="engine" transform="translate(0 -9) scale({if faces_left { -1 } else { 1 }} 1)">
      <path d="M -23 -14 H -5 V -11 H -7 V -6 H -1 V -8 Q 2 -13 5 -8 V -6 H 11 L 9 -15 H 18 L 16 -6 Q 21 -6 21 -1 V 3 L 26 10 H 18 V 6 H -21 V -11 H -23 Z"/>
      <rect class="window" x="-17.5" y="-10" width="7" height="6" rx="1"/>
      <circle cx="-12" cy="6" r="6.5"/>
      <circle cx="2" cy="7.5" r="5"/>
      <circle cx="12.5" cy="8.5" r="4"/>
    </g>
  </g>
  <text class="suit" x="-16" y="-2">{livery.suit}</text>
  <text class="load" x="-2" y="22">"1–" <tspan>"{load}"</tspan></text>
}
