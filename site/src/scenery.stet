// The parts of the picture that aren't cards: the grounds, the shed, the rails and the turntable.
import ./plan {
  Spot, arc, arrival_bearing, band, bearing_of, pit_radius, track_spread, wall_radius,
}
import ./yard { track_count }

const shed_edge: F64 = track_spread * F64(track_count) / 2.0

// The lines run on well past the picture's edge, to fill a window of any shape.
const line_end = 1500.0

const trees = [
  (-600.0, -420.0, 46.0), (-640.0, -250.0, 26.0), (-500.0, -570.0, 36.0), (-560.0, -610.0, 52.0),
  (-320.0, -640.0, 28.0), (590.0, -400.0, 34.0), (636.0, -370.0, 24.0), (580.0, -570.0, 54.0),
  (330.0, -615.0, 30.0), (610.0, 200.0, 38.0), (560.0, 222.0, 26.0), (-205.0, 215.0, 24.0),
]

pub view Grounds() {
  <defs>
    <radialGradient id="lamplight" gradientUnits="userSpaceOnUse" cx="0" cy="0" r={wall_radius}>
      <stop offset="0.2" stop-color="#5d5044"/>
      <stop offset="0.7" stop-color="#4a4038"/>
      <stop offset="1" stop-color="#332c29"/>
    </radialGradient>
    <radialGradient id="glow">
      <stop offset="0" stop-color="#ffcf7d" stop-opacity="0.42"/>
      <stop offset="1" stop-color="#ffcf7d" stop-opacity="0"/>
    </radialGradient>
  </defs>
  <circle r={line_end} fill="transparent"/>
  for i, (x, y, size) in trees key i { <Tree x={x} y={y} size={size}/> }
  <CoalStage/>
  <path class="floor" d={band(-shed_edge, shed_edge, 0.0, wall_radius)}/>
  <circle class="apron" r={pit_radius + 16.0}/>
  for gap in 1..track_count { <Pillar bearing={bearing_of(gap) - track_spread / 2.0}/> }
  <path class="wall" d={arc(-shed_edge, shed_edge, wall_radius + 10.0)}/>
  <path class="mortar" d={arc(-shed_edge, shed_edge, wall_radius + 5.0)}/>
  <path class="mortar" stroke-dashoffset="12" d={arc(-shed_edge, shed_edge, wall_radius + 15.0)}/>
  <g transform="rotate({arrival_bearing})"><Rails from={pit_radius} to={line_end}/></g>
  for track in 0..track_count {
    <g transform="rotate({bearing_of(track)})">
      <rect class="doorway" x="-40" y={-wall_radius - 24.0} width="80" height="30"/>
      <Rails from={pit_radius} to={line_end}/>
    </g>
  }
}

// A straight line of rails, going up from one distance to another.
view Rails(from: F64, to: F64) {
  <path class="ballast" d="M 0 {-from} V {-to}"/>
  <path class="sleepers" d="M 0 {-from} V {-to}"/>
  <path class="rails" d="M -13 {-from} V {-to} M 13 {-from} V {-to}"/>
}

view Pillar(bearing: F64) {
  <g transform={Spot { bearing, distance: 440.0 }.transform()}>
    <circle r="120" fill="url(#glow)"/>
    <path class="beam" d="M 0 -162 V 190"/>
    <circle class="lantern" r="7"/>
  </g>
}

view Tree(x: F64, y: F64, size: F64) {
  <g class="tree" transform="translate({x} {y}) rotate({x + y}) scale({size / 10.0})">
    <circle cx="-4" cy="3" r="7"/>
    <circle cx="4" cy="3" r="6.5"/>
    <circle cy="-4" r="7"/>
    <circle class="crown" r="5.5"/>
  </g>
}

view CoalStage() {
  <g transform="translate(330 150) rotate(10)">
    <rect class="bunker" x="-70" y="-32" width="140" height="64" rx="4"/>
    for lump in 0..27 {
      <circle
        class="coal"
        cx={lump % 9 * 13 - 54 + lump % 4}
        cy={lump / 9 * 17 - 19 + lump % 5}
        r={7 + lump % 4}
      />
    }
    <circle class="tank" cx="130" r="38"/>
    <circle class="water" cx="130" r="30"/>
  </g>
}

pub view Turntable(heading: F64) {
  <circle class="pit" r={pit_radius}/>
  <circle class="race" r={pit_radius - 22.0}/>
  <circle class="teeth" r={pit_radius - 32.0}/>
  <g class="bridge" transform="rotate({heading.to_fixed(1)})">
    <rect class="cabin" x="40" y="-128" width="30" height="44" rx="4"/>
    <rect
      class="deck"
      x="-42"
      y={4.0 - pit_radius}
      width="84"
      height={2.0 * pit_radius - 8.0}
      rx="8"
    />
    <Rails from={4.0 - pit_radius} to={pit_radius - 4.0}/>
    <path class="girders" d="M -40 -138 V 138 M 40 -138 V 138"/>
    <path class="rivets" d="M -40 -132 V 138 M 40 -132 V 138"/>
    <circle class="pivot" r="8"/>
  </g>
}
