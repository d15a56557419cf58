// The next batch of cards, both where it waits and where it will land.
import ./card { Card }
import ./card_art { CardArt }
import ./game { Booking, batch_size }
import ./plan { berth, queue }
import ./screen { Level }
import ./words
import ./yard { Track, track_capacity }

// These have still to cross the turntable, so each faces the other way from how it will land.
pub view ArrivalLine(batch: [Booking], is_suggested: Bool) {
  <g id="arrivals" role="img" aria-label={words.batch_contents(batch)}>
    for place, booking in batch key place {
      spot = queue(batch_size - batch.size + place)
      <g class="tag" transform="{spot.transform()} translate(-56 0)">
        <path d="M 0 0 H 30"/>
        <circle r="17"/>
        <Level bearing={spot.bearing}><text y="7">"{booking.track + 1}"</text></Level>
      </g>
      <CardArt
        shown={booking.card.turned()}
        spot={spot}
        class="queued"
        class.suggested={is_suggested}
      />
    }
  </g>
}

// A small copy of a booked card, in the place that it would take. On a full track, that's over the
// edge of the pit.
pub view Booked(shown: Card, track: Track, place: Int) {
  spot = berth(track, place)

  <g class="booked" class.blocked={place >= track_capacity}>
    <circle r="32" transform={spot.transform()}/>
    <CardArt shown={shown} spot={spot} size={0.68} class="due"/>
  </g>
}
