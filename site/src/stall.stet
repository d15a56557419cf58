// One track and its share of the floor, which is what the player clicks on.
import ./arrivals { Booked }
import ./card { Card, end_for_end }
import ./card_art { CardArt }
import ./controls
import ./gesture
import ./hand
import ./plan { Spot, bearing_of, berth, pit_radius, track_spread, wall_radius }
import ./screen { Level }
import ./session
import ./suggestion
import ./words
import ./yard { Track, table_capacity, track_capacity }

pub view Stall(track: Track, cards: [Card], booked: Card?) {
  live held_count = if hand.held is some(run) and run.track == track { run.count } else { 0 }
  live suggested_count = if suggestion.step is some(:transfer(move)) and move.from == track {
    move.count
  } else {
    0
  }

  live lacks_room =
    hand.held is some(run) and run.track != track and cards.size + run.count > track_capacity
  live landing = landing_on(track)

  <g
    id="track-{track + 1}"
    class="stall"
    class.lacks-room={@lacks_room}
    role="button"
    tabindex="0"
    aria-label={words.track_contents(track, cards)}
    on.click={gesture.click(:track(track), event)}
    on.keydown.enter.prevent={controls.choose_track(track)}
    on.keydown.space.prevent={controls.choose_track(track)}
    on.pointerdown={gesture.begin(:track(track), event)}
    on.pointerenter={hand.aim_at(track)}
    on.pointerleave={hand.aim_at(none)}
    on.focus={hand.aim_at(track)}
    on.blur={if hand.aim == track { hand.aim_at(none) }}
  >
    <Bay track={track} taken={cards.size}/>
    for place, standing in cards key place {
      count = cards.size - place
      <CardArt
        shown={standing}
        spot={berth(track, place)}
        class="standing"
        data-place={place + 1}
        class.in-reach={count <= table_capacity and (hand.held is none or @held_count > 0)}
        class.suggested={count <= @suggested_count}
        class.held={count <= @held_count}
        on.pointerdown={gesture.begin(:card(track, place), event)}
        on.click={gesture.click(:card(track, place), event)}
      />
    }
    for i, landed in @landing key i {
      <CardArt shown={landed} spot={berth(track, cards.size + i)} class="preview"/>
    }
    if booked is some(coming) {
      <Booked shown={coming} track={track} place={cards.size + @landing.size}/>
    }
  </g>
}

// The held cards as they would land, if they're aimed at this track and it has room.
fn landing_on(track: Track) -> List<Card> {
  move = hand.aimed_move else return []
  if move.to != track or session.current.yard.refusal(move) is not none { return [] }
  source = session.current.yard.tracks[move.from]
  end_for_end(source[source.size - move.count..])
}

// The floor, the free places and the track's number.
view Bay(track: Track, taken: Int) {
  bearing = bearing_of(track)
  plate = Spot {
    bearing: bearing + (if bearing < 0.0 { -6.2 } else { 6.2 }),
    distance: wall_radius + 10.0,
  }

  half = track_spread / 2.0

  <path class="bay" d={plan.band(bearing - half, bearing + half, pit_radius, wall_radius)}/>
  for place in taken..track_capacity {
    <g transform={berth(track, place).transform()}>
      <rect class="berth" x="-30" y="-32" width="60" height="64" rx="6"/>
    </g>
  }
  if taken == 0 {
    <path class="way-out" d="M -14 8 L 0 -8 L 14 8" transform={berth(track, 0).transform()}/>
  }
  <g class="plate" transform={plate.transform()}>
    <circle r="22"/>
    <Level bearing={plate.bearing}><text y="9">"{track + 1}"</text></Level>
  </g>
}
