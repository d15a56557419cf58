// The roundhouse, with the cards on its tracks.
import ./card { Card }
import ./card_art { CardArt }
import ./game { Game }
import ./plan { Spot, bearing_of, berth, wall_radius }
import ./scenery { Grounds, Turntable }
import ./screen { Level }
import ./words
import ./yard { Track, track_capacity, track_count }

pub view Board(shown: Game) {
  <svg id="board" viewBox={screen.view_box} role="group" aria-label="The roundhouse">
    <g transform="rotate({screen.tilt})">
      <Grounds/>
      <Turntable heading={0.0}/>
      for track in 0..track_count { <Stall track={track} cards={shown.yard.tracks[track]}/> }
    </g>
  </svg>
}

// One track and its share of the floor.
view Stall(track: Track, cards: [Card]) {
  <g
    id="track-{track + 1}"
    class="stall"
    role="group"
    aria-label={words.track_contents(track, cards)}
  >
    <NumberPlate track={track}/>
    for place in cards.size..track_capacity {
      <rect
        class="berth"
        x="-30"
        y="-32"
        width="60"
        height="64"
        rx="6"
        transform={berth(track, place).transform()}
      />
    }
    for place, standing in cards key place {
      <CardArt shown={standing} spot={berth(track, place)}/>
    }
  </g>
}

view NumberPlate(track: Track) {
  spot = Spot { bearing: bearing_of(track) - 6.2, distance: wall_radius + 10.0 }

  <g class="plate" transform={spot.transform()}>
    <circle r="22"/>
    <Level bearing={spot.bearing}><text y="9">"{track + 1}"</text></Level>
  </g>
}
